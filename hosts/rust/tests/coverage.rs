//! Repeats large surveys with many seeds, and compares their estimates with the truth.
//! They're too large to repeat in Stet's own tests.

mod common;

use camera_traps::network::animal;
use common::simulation::{foxes_in, plan_of, shows, sites, Network};
use stet_photocheck::{Estimate, Part, Plan, Verdict};

/// At least 95% of the intervals hold the truth, and the standard error is about the real error.
#[track_caller]
fn assert_calibrated(estimates: impl IntoIterator<Item = Estimate>, truth: f64) {
    assert_calibrated_up_to(1.3, estimates, truth);
}

/// The same, where the standard error may be up to `most` times the real error.
#[track_caller]
fn assert_calibrated_up_to(most: f64, estimates: impl IntoIterator<Item = Estimate>, truth: f64) {
    let (mut runs, mut holding, mut reported, mut real) = (0, 0, 0.0, 0.0);
    for estimate in estimates {
        runs += 1;
        holding += usize::from((estimate.low..=estimate.high).contains(&truth));
        reported += estimate.standard_error.powi(2);
        real += (estimate.value - truth).powi(2);
    }

    let ratio = (reported / real).sqrt();
    assert!(
        100 * holding >= 95 * runs && (0.95..=most).contains(&ratio),
        "{holding} of {runs} held {truth}, with a standard error of {ratio:.2} times the real error"
    );
}

/// With a pilot of 5, a group gets a second check in the follow-up only if its pilot found the fox.
#[test]
fn five_hundred_small_groups_give_true_intervals_and_standard_errors() {
    let network = Network::new(&[(500, 6, 1)]);
    let (first, second) = (sites(0..250), sites(250..500));
    for pilot_per_group in [5, 4] {
        let plan = Plan {
            pilot_per_group,
            ..plan_of(3350, 5)
        };
        let runs = network.repeat(plan, 2000, |survey| {
            let whole = survey.report().unwrap();
            let difference = survey.compare(&first, 1, &second, 1, &animal("fox"));
            [
                whole.species["fox"].corrected,
                whole.accuracy.unwrap(),
                foxes_in(&survey, &first),
                difference.unwrap(),
            ]
        });

        for (at, truth) in [500.0, 6.0 / 7.0, 250.0, 0.0].into_iter().enumerate() {
            assert_calibrated(runs.iter().map(|run| run[at]), truth);
        }
        if pilot_per_group == 5 {
            assert_eq!(runs[3][0].value, 484.0);
        }
    }
}

#[test]
fn a_few_checks_in_each_of_many_large_groups_give_true_intervals_and_standard_errors() {
    let network = Network::new(&[(1500, 850, 150)]);
    let counts = network.repeat(plan_of(5000, 2), 2000, |survey| {
        foxes_in(&survey, &Part::default())
    });

    assert_eq!(counts[3].value, 217_510.0);
    assert_calibrated(counts, 225_000.0);
}

/// Nearly every mixed group is checked in full, and its pilot cedes photos to make room.
#[test]
fn many_pilots_that_cede_photos_still_give_true_intervals() {
    let network = Network::new(&[(300, 57, 0), (300, 37, 43)]);
    let counts = network.repeat(plan_of(35_400, 20), 400, |survey| {
        foxes_in(&survey, &Part::default())
    });

    // One survey can't tell a real lean from one that's only luck, so it has to allow for both.
    assert_calibrated_up_to(1.6, counts, 12_900.0);
}

/// These foxes lean by a ninth, which is three times the luck of the draw. The two halves that have
/// them lean alike, so their difference doesn't.
#[test]
fn a_standard_error_is_about_the_real_error_where_counts_lean() {
    let network = Network::new(&[(800, 9, 0), (200, 8, 1)]);
    let (first, second) = (sites(800..900), sites(900..1000));
    let runs = network.repeat(plan_of(7400, 4), 2000, |survey| {
        let whole = survey.report().unwrap();
        let difference = survey.compare(&first, 1, &second, 1, &animal("fox"));
        [
            whole.species["fox"].corrected,
            whole.accuracy.unwrap(),
            difference.unwrap(),
        ]
    });

    for (at, truth) in [200.0, 8800.0 / 9000.0, 0.0].into_iter().enumerate() {
        assert_calibrated(runs.iter().map(|run| run[at]), truth);
    }
}

#[test]
fn an_accuracy_beside_a_fogged_camera_has_a_true_interval() {
    for (listed, readable, right) in [("lynx", "fox", 2000.0), ("fox", "deer", 130.0)] {
        let mut network = Network::new(&[]);
        network.add(0, "lynx", 2000, shows(listed));
        network.add(0, "deer", 130, shows(readable));
        network.add(0, "deer", 1870, Verdict::Unreadable);
        let plan = Plan {
            check_in_full: vec![animal("lynx")],
            ..plan_of(2100, 50)
        };
        let shares = network.repeat(plan, 4000, |survey| {
            survey.report().unwrap().accuracy.unwrap()
        });

        let widths: f64 = shares.iter().map(|share| share.high - share.low).sum();
        assert!(widths / 4000.0 < 0.15, "{}", widths / 4000.0);
        assert_calibrated(shares, right / 2130.0);
    }
}
