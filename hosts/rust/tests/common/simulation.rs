//! Networks whose true verdicts are known, to survey with many seeds.

use camera_traps::network::animal;
use std::{ops::Range, thread};
use stet_photocheck::{Catalog, Estimate, Part, Photo, Plan, Survey, Verdict};

/// A photo's id is the position of its verdict in `truth`.
pub struct Network {
    catalog: Catalog,
    truth: Vec<Verdict>,
}

impl Network {
    /// The photos are all labeled deer. Each entry is so many sites, named "000000" and up, each
    /// with so many photos of deer and then so many of foxes.
    pub fn new(kinds: &[(usize, usize, usize)]) -> Network {
        let mut network = Network {
            catalog: Catalog::new().unwrap(),
            truth: Vec::new(),
        };
        let sites = kinds.iter().flat_map(|kind| vec![kind; kind.0]);
        for (site, &(_, deer, foxes)) in sites.enumerate() {
            network.add(site, "deer", deer, shows("deer"));
            network.add(site, "deer", foxes, shows("fox"));
        }

        network
    }

    pub fn add(&mut self, site: usize, predicted: &str, photos: usize, verdict: Verdict) {
        for _ in 0..photos {
            let photo = Photo {
                id: self.truth.len() as u64,
                site: site_name(site),
                lighting: "day".into(),
                predicted: animal(predicted),
            };
            self.catalog.add(&photo).unwrap();
            self.truth.push(verdict.clone());
        }
    }

    pub fn foxes(&self) -> usize {
        let fox = shows("fox");
        self.truth.iter().filter(|&verdict| *verdict == fox).count()
    }

    fn finish(&self, plan: &Plan) -> Survey {
        let mut survey = Survey::new(&self.catalog, plan).unwrap();
        while let Some(requested) = survey.next_round().unwrap() {
            for id in requested {
                survey.record(id, &self.truth[id as usize]).unwrap();
            }
        }

        survey
    }

    /// Returns what `read` finds in the survey of each seed, in order.
    pub fn repeat<T: Send>(
        &self,
        plan: Plan,
        seeds: u64,
        read: impl Fn(Survey) -> T + Sync,
    ) -> Vec<T> {
        let run = |seed| {
            read(self.finish(&Plan {
                seed,
                ..plan.clone()
            }))
        };
        let run_quarter = |quarter: u64| -> Vec<T> {
            let (first, end) = (seeds * quarter / 4, seeds * (quarter + 1) / 4);
            (first..end).map(run).collect()
        };
        thread::scope(|scope| {
            let quarters = [0, 1, 2, 3].map(|quarter| scope.spawn(move || run_quarter(quarter)));
            let found = quarters.map(|quarter| quarter.join().unwrap());
            found.into_iter().flatten().collect()
        })
    }
}

pub fn shows(species: &str) -> Verdict {
    Verdict::Shows(animal(species))
}

fn site_name(site: usize) -> String {
    format!("{site:06}")
}

pub fn sites(range: Range<usize>) -> Part {
    Part {
        sites: Some(range.map(site_name).collect()),
        ..Part::default()
    }
}

pub fn plan_of(budget: usize, pilot: usize) -> Plan {
    Plan {
        budget,
        pilot_per_group: pilot,
        minimum_per_group: pilot + 1,
        seed: 0,
        check_in_full: Vec::new(),
    }
}

pub fn foxes_in(survey: &Survey, part: &Part) -> Estimate {
    survey.report_on(part).unwrap().species["fox"].corrected
}
