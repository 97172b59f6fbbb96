//! Surveys that check most of the photos, where rule 6 in NOTES.md has its exception. They're too
//! large to repeat in Stet's own tests.

mod common;

use common::simulation::{foxes_in, plan_of, Network};
use stet_photocheck::{Part, Plan};

/// How the fox count did over many seeds.
#[derive(Debug)]
struct Outcome {
    /// These two are in percent.
    lean: f64,
    holding_truth: usize,
    /// The most photos by which an interval was wider than its standard error calls for.
    extra_width: f64,
}

fn count_foxes(network: &Network, plan: Plan, seeds: u64) -> Outcome {
    let truth = network.foxes() as f64;
    let counts = network.repeat(plan, seeds, |survey| foxes_in(&survey, &Part::default()));
    let (mut total, mut holding_truth, mut extra_width) = (0.0, 0, 0.0_f64);
    for count in &counts {
        total += count.value;
        holding_truth += usize::from((count.low..=count.high).contains(&truth));

        // A normal interval is 3.92 standard errors wide, and each end has one more photo.
        let ample = 6.0 * count.standard_error.max(1.0) + 2.0;
        extra_width = extra_width.max(count.high - count.low - ample);
    }

    Outcome {
        lean: 100.0 * (total / counts.len() as f64 / truth - 1.0),
        holding_truth: 100 * holding_truth / counts.len(),
        extra_width,
    }
}

#[test]
fn a_common_species_leans_by_under_one_percent_and_its_intervals_allow_for_that() {
    // More groups make the lean stand out more from the luck of the draw.
    for (groups, seeds) in [(100, 300), (500, 100)] {
        let network = Network::new(&[(groups, 45, 5)]);
        let outcome = count_foxes(&network, plan_of(45 * groups, 10), seeds);
        assert!(outcome.lean.abs() < 1.0, "{outcome:?}");
        assert!(outcome.holding_truth >= 95, "{outcome:?}");
        assert!(outcome.extra_width == 0.0, "{outcome:?}");
    }
}

/// This leans by about 7%. A fox in a large pilot earns its group a full check.
#[test]
fn a_species_with_one_photo_in_a_group_leans_by_under_ten_percent() {
    let network = Network::new(&[(20, 99, 1), (100, 100, 0)]);
    let outcome = count_foxes(&network, plan_of(10_440, 50), 300);
    assert!(outcome.lean.abs() < 10.0, "{outcome:?}");
    assert!(outcome.holding_truth >= 95, "{outcome:?}");
    assert!(outcome.extra_width == 0.0, "{outcome:?}");
}

/// Each pilot that finds its fox cedes one photo, which on average loses a ninth of a fox from each
/// group that has one.
#[test]
fn in_groups_of_nine_a_rare_species_leans_by_a_ninth() {
    let network = Network::new(&[(80, 9, 0), (20, 8, 1)]);
    let outcome = count_foxes(&network, plan_of(740, 4), 2000);
    assert!((-12.0..-10.0).contains(&outcome.lean), "{outcome:?}");
    assert!(outcome.holding_truth >= 95, "{outcome:?}");

    // The allowance for the lean is a quarter of a fox for each of at most 20 ceded photos.
    assert!(outcome.extra_width <= 5.0, "{outcome:?}");
}

/// This is the largest lean that's known, and there may be larger ones.
#[test]
fn in_groups_of_eight_a_rare_species_leans_by_twelve_percent() {
    let network = Network::new(&[(80, 8, 0), (20, 7, 1)]);
    let outcome = count_foxes(&network, plan_of(620, 3), 5000);
    let mean_count = 20.0 * (1.0 + outcome.lean / 100.0);
    assert_eq!(format!("{mean_count:.2}"), "17.60");
    assert!(outcome.holding_truth >= 95, "{outcome:?}");
}

/// The count can only be off by a few whole photos, which a normal distribution fits badly.
#[test]
fn with_a_handful_of_photos_unchecked_the_intervals_still_hold_the_truth() {
    let network = Network::new(&[(1, 89, 11)]);
    let outcome = count_foxes(&network, plan_of(95, 5), 5000);
    assert!(outcome.lean.abs() < 1.0, "{outcome:?}");
    assert!(outcome.holding_truth >= 95, "{outcome:?}");
    assert!(outcome.extra_width == 0.0, "{outcome:?}");
}
