//! Large surveys, where time that grows with one size times another would come to minutes.

use camera_traps::network::animal;
use std::time::{Duration, Instant};
use stet_photocheck::{Catalog, Photo, Plan, Survey, Verdict};

#[test]
fn a_million_checks_in_twenty_thousand_groups_take_seconds() {
    let species = |id: u64| animal(&format!("species {}", id % 50));
    let mut catalog = Catalog::new().unwrap();
    for id in 0..1_200_000 {
        let photo = Photo {
            id,
            site: format!("site {}", id / 50 % 400),
            lighting: "day".into(),
            predicted: species(id),
        };
        catalog.add(&photo).unwrap();
    }

    let plan = Plan {
        budget: 1_000_000,
        pilot_per_group: 2,
        minimum_per_group: 3,
        seed: 1,
    };
    let start = Instant::now();
    let mut survey = Survey::new(&catalog, &plan).unwrap();
    while let Some(requested) = survey.next_round().unwrap() {
        for id in requested {
            survey.record(id, &Verdict::Shows(species(id))).unwrap();
        }
    }

    let resumed = Survey::resume(&catalog, &plan, &survey.draws().unwrap()).unwrap();
    let report = resumed.report().unwrap();
    assert_eq!(
        (report.groups.len(), report.draws.len()),
        (20_000, 1_000_000)
    );

    // This is many times what it needs, to allow for a slow or busy machine.
    let elapsed = start.elapsed();
    assert!(elapsed < Duration::from_secs(45), "it took {elapsed:?}");
}
