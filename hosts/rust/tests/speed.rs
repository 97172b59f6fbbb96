//! Large surveys, where time that grows with one size times another would come to minutes.

mod common;

use camera_traps::{finish_survey, network::animal};
use common::catalog_of;
use std::time::{Duration, Instant};
use stet_photocheck::{Attribute, Part, Photo, Plan, Survey, Verdict};

#[test]
fn a_million_checks_in_twenty_thousand_groups_take_seconds() {
    let species = |id: u64| animal(&format!("species {}", id % 50));
    let catalog = catalog_of((0..1_200_000).map(|id| Photo {
        id,
        site: format!("site {}", id / 50 % 400),
        lighting: "day".into(),
        predicted: species(id),
    }));

    let plan = Plan {
        budget: 1_000_000,
        pilot_per_group: 2,
        minimum_per_group: 3,
        seed: 1,
        check_in_full: Vec::new(),
    };
    let start = Instant::now();
    let mut survey = Survey::new(&catalog, &plan).unwrap();
    while let Some(requested) = survey.next_round().unwrap() {
        for id in requested {
            survey.record(id, &Verdict::Shows(species(id))).unwrap();
        }
    }

    let resumed = Survey::resume(&catalog, &plan, &survey.save().unwrap()).unwrap();
    let report = resumed.report().unwrap();
    assert_eq!(
        (report.groups.len(), report.draws.len()),
        (20_000, 1_000_000)
    );

    // This is many times what it needs, to allow for a slow or busy machine.
    let elapsed = start.elapsed();
    assert!(elapsed < Duration::from_secs(45), "it took {elapsed:?}");
}

#[test]
fn a_hundred_thousand_listed_labels_take_seconds() {
    let species = |number: u64| animal(&format!("species {number}"));
    let photos = (0..1_000_000).map(|id| Photo {
        id,
        site: "ridge".into(),
        lighting: "day".into(),
        predicted: species(id / 5),
    });
    let plan = Plan {
        budget: 700_000,
        pilot_per_group: 1,
        minimum_per_group: 2,
        seed: 1,
        check_in_full: (0..100_000).map(species).collect(),
    };

    let start = Instant::now();
    let survey = finish_survey(photos, &plan, |_| Verdict::Unreadable).unwrap();
    let draws = survey.draws().unwrap();
    let listed = draws.iter().filter(|draw| draw.photo < 500_000);
    assert_eq!(listed.count(), 500_000);

    let elapsed = start.elapsed();
    assert!(elapsed < Duration::from_secs(30), "it took {elapsed:?}");
}

#[test]
fn splitting_a_thousand_sites_takes_no_longer_than_five_whole_reports() {
    let species = |number: u64| animal(&format!("species {}", number % 10));
    let photos = (0..2_000_000).map(|id| Photo {
        id,
        site: format!("site {}", id / 2000),
        lighting: ["day", "night"][id as usize / 1000 % 2].into(),
        predicted: species(id / 100),
    });
    let plan = Plan {
        budget: 100_000,
        pilot_per_group: 2,
        minimum_per_group: 4,
        seed: 1,
        check_in_full: Vec::new(),
    };
    let verdict = |id| Verdict::Shows(species(id / 100 + u64::from(id % 7 == 0)));
    let survey = finish_survey(photos, &plan, verdict).unwrap();

    let whole = survey.report().unwrap();
    let sites = survey.split(&Part::default(), Attribute::Site).unwrap();
    assert_eq!((whole.groups.len(), whole.species.len()), (20_000, 10));
    assert_eq!(sites.len(), 1000);
    assert!(sites.iter().all(|site| site.report.photos == 2000));
    for (name, total) in &whole.species {
        let rows = || sites.iter().map(|site| &site.report.species[name]);
        let corrected: f64 = rows().map(|row| row.corrected.value).sum();
        assert!((corrected - total.corrected.value).abs() < 1e-6);
        assert_eq!(
            rows().map(|row| row.predicted).sum::<usize>(),
            total.predicted
        );
        assert_eq!(
            rows().map(|row| row.confirmed).sum::<usize>(),
            total.confirmed
        );
    }

    // The limit also holds if the caller lists every site.
    let listed = Part {
        sites: Some(sites.iter().map(|site| site.name.to_string()).collect()),
        ..Part::default()
    };
    let report_time = fastest(|| survey.report().unwrap());
    for part in [Part::default(), listed] {
        let split_time = fastest(|| survey.split(&part, Attribute::Site).unwrap());
        assert!(
            split_time <= 5 * report_time,
            "it took {split_time:?}, against {report_time:?}"
        );
    }
}

/// Returns the shortest time of several calls, since a busy machine can only slow one down.
fn fastest<T>(call: impl Fn() -> T) -> Duration {
    let time = |_| {
        let start = Instant::now();
        call();
        start.elapsed()
    };
    (0..5).map(time).min().unwrap()
}
