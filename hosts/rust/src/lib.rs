//! A small caller of photocheck, with a made-up camera network to try it on.

pub mod network;

use std::error::Error;
use stet_photocheck::{Catalog, Photo, Plan, Report, Survey, Verdict};

/// Runs a whole survey, and returns its report.
pub fn run_survey(
    photos: impl IntoIterator<Item = Photo>,
    plan: &Plan,
    ask_volunteer: impl FnMut(u64) -> Verdict,
) -> Result<Report, Box<dyn Error>> {
    Ok(finish_survey(photos, plan, ask_volunteer)?.report()?)
}

/// Runs a whole survey, and calls `ask_volunteer` for each photo that the library requests.
pub fn finish_survey(
    photos: impl IntoIterator<Item = Photo>,
    plan: &Plan,
    mut ask_volunteer: impl FnMut(u64) -> Verdict,
) -> Result<Survey, Box<dyn Error>> {
    let mut catalog = Catalog::new()?;
    for photo in photos {
        catalog.add(&photo)?;
    }

    let mut survey = Survey::new(&catalog, plan)?;
    while let Some(requested) = survey.next_round()? {
        for id in requested {
            survey.record(id, &ask_volunteer(id))?;
        }
    }

    Ok(survey)
}

// This has `cargo test` run the main example in README.md.
#[cfg(doctest)]
#[doc = include_str!("../../../README.md")]
struct Readme;
