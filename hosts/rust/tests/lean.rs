//! Surveys that check most of the photos, where rule 6 in NOTES.md has its exception. They're too
//! large to repeat in Stet's own tests.

use camera_traps::{network::animal, run_survey};
use stet_photocheck::{Estimate, Photo, Plan, Verdict};

/// Groups of one size, whose photos are all labeled deer though some show a fox.
struct Network {
    group_size: u64,
    foxes_by_group: Vec<u64>,
}

/// How the fox count did over many seeds.
#[derive(Debug)]
struct Outcome {
    /// These two are in percent.
    lean: f64,
    holding_truth: usize,
    /// The most photos by which an interval was wider than its standard error calls for.
    extra_width: f64,
}

impl Network {
    fn count_foxes(&self, plan: &Plan) -> Estimate {
        let photos = (0..self.group_size * self.foxes_by_group.len() as u64).map(|id| Photo {
            id,
            site: format!("site {}", id / self.group_size),
            lighting: "day".into(),
            predicted: animal("deer"),
        });
        let verdict = |id| {
            let is_fox =
                id % self.group_size < self.foxes_by_group[(id / self.group_size) as usize];
            Verdict::Shows(animal(if is_fox { "fox" } else { "deer" }))
        };
        run_survey(photos, plan, verdict).unwrap().species["fox"].corrected
    }

    fn repeat(&self, budget: usize, pilot: usize, seeds: usize) -> Outcome {
        let truth = self.foxes_by_group.iter().sum::<u64>() as f64;
        let (mut total, mut holding_truth, mut extra_width) = (0.0, 0, 0.0_f64);
        for seed in 0..seeds as u64 {
            let count = self.count_foxes(&Plan {
                budget,
                pilot_per_group: pilot,
                minimum_per_group: pilot + 1,
                seed,
                check_in_full: Vec::new(),
            });
            total += count.value;
            holding_truth += usize::from((count.low..=count.high).contains(&truth));

            // A normal interval is 3.92 standard errors wide, and each end has one more photo.
            let ample = 6.0 * count.standard_error.max(1.0) + 2.0;
            extra_width = extra_width.max(count.high - count.low - ample);
        }

        Outcome {
            lean: 100.0 * (total / seeds as f64 / truth - 1.0),
            holding_truth: 100 * holding_truth / seeds,
            extra_width,
        }
    }
}

#[test]
fn a_common_species_leans_by_under_one_percent_and_its_intervals_allow_for_that() {
    // More groups make the lean stand out more from the luck of the draw.
    for (groups, seeds) in [(100, 300), (500, 100)] {
        let network = Network {
            group_size: 50,
            foxes_by_group: vec![5; groups],
        };
        let outcome = network.repeat(45 * groups, 10, seeds);
        assert!(outcome.lean.abs() < 1.0, "{outcome:?}");
        assert!(outcome.holding_truth >= 95, "{outcome:?}");
        assert!(outcome.extra_width == 0.0, "{outcome:?}");
    }
}

/// This leans by about 7%. A fox in a large pilot earns its group a full check.
#[test]
fn a_species_with_one_photo_in_a_group_leans_by_under_ten_percent() {
    let network = Network {
        group_size: 100,
        foxes_by_group: [vec![1; 20], vec![0; 100]].concat(),
    };
    let outcome = network.repeat(10_440, 50, 300);
    assert!(outcome.lean.abs() < 10.0, "{outcome:?}");
    assert!(outcome.holding_truth >= 95, "{outcome:?}");
    assert!(outcome.extra_width == 0.0, "{outcome:?}");
}

/// This is the largest lean that a search found. Each pilot that finds its fox cedes one photo,
/// which on average loses a ninth of a fox from each group that has one.
#[test]
fn in_groups_of_nine_a_rare_species_leans_by_a_ninth() {
    let network = Network {
        group_size: 9,
        foxes_by_group: [vec![0; 80], vec![1; 20]].concat(),
    };
    let outcome = network.repeat(740, 4, 2000);
    assert!((-12.0..-10.0).contains(&outcome.lean), "{outcome:?}");
    assert!(outcome.holding_truth >= 95, "{outcome:?}");

    // The allowance for the lean is a quarter of a fox for each of at most 20 ceded photos.
    assert!(outcome.extra_width <= 5.0, "{outcome:?}");
}

/// The count can only be off by a few whole photos, which a normal distribution fits badly.
#[test]
fn with_a_handful_of_photos_unchecked_the_intervals_still_hold_the_truth() {
    let network = Network {
        group_size: 100,
        foxes_by_group: vec![11],
    };
    let outcome = network.repeat(95, 5, 5000);
    assert!(outcome.lean.abs() < 1.0, "{outcome:?}");
    assert!(outcome.holding_truth >= 95, "{outcome:?}");
    assert!(outcome.extra_width == 0.0, "{outcome:?}");
}
