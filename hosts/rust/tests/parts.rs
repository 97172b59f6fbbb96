mod common;

use camera_traps::{finish_survey, network, network::animal};
use common::{catalog_of, photos, PLAN};
use std::{fmt::Debug, thread};
use stet_photocheck::stet::Error;
use stet_photocheck::{
    Attribute, BadComparison, BadPart, Label, Name, Part, Survey, SurveyCompareFailure,
};

fn finished() -> Survey {
    finish_survey(photos(), &PLAN, network::verdict).unwrap()
}

fn sites(names: &[&str]) -> Part {
    Part {
        sites: Some(names.iter().map(|name| name.to_string()).collect()),
        ..Part::default()
    }
}

fn refusal<T: Debug, F: Debug>(result: Result<T, Error<F>>) -> F {
    match result {
        Err(Error::Failed(reason)) => reason,
        other => panic!("it wasn't refused: {other:?}"),
    }
}

#[test]
fn a_caller_can_tell_each_refusal_apart_and_the_survey_stays_usable() {
    use SurveyCompareFailure as Failure;

    let survey = finished();
    let before = survey.report().unwrap();
    let other = sites(&["site 02"]);
    let compare = |first: &[&str], effort, species| {
        refusal(survey.compare(&sites(first), effort, &other, 1, &animal(species)))
    };

    let shared = survey.report_on(&other).unwrap().photos;
    for (actual, expected, message) in [
        (
            compare(&[], 1, "fox"),
            Failure::BadPart(BadPart::EmptyList(Attribute::Site)),
            "the list of sites is empty",
        ),
        (
            compare(&["Site 01"], 1, "fox"),
            Failure::BadPart(BadPart::UnknownName(Name::Site("Site 01".into()))),
            "no photo has the site \"Site 01\"",
        ),
        (
            compare(&["site 01", "site 02"], 1, "fox"),
            Failure::BadComparison(BadComparison::SharedPhotos(shared)),
            &format!(
                "the parts share {},{:03} photos",
                shared / 1000,
                shared % 1000
            ),
        ),
        (
            compare(&["site 01"], 0, "fox"),
            Failure::BadComparison(BadComparison::ZeroEffort),
            "an effort can't be 0",
        ),
        (
            compare(&["site 01"], 1, "wolf"),
            Failure::BadComparison(BadComparison::UnknownSpecies("wolf".into())),
            "the species \"wolf\" was neither predicted nor seen",
        ),
    ] {
        assert_eq!(actual, expected);
        assert_eq!(actual.to_string(), message);
    }

    assert_eq!(survey.report().unwrap(), before);
}

#[test]
fn an_unfinished_survey_is_refused_before_an_empty_list_or_an_effort_of_zero() {
    let survey = Survey::new(&catalog_of(photos()), &PLAN).unwrap();

    let reason = refusal(survey.compare(&sites(&[]), 0, &sites(&[]), 0, &Label::NoAnimal));
    assert!(matches!(reason, SurveyCompareFailure::Unfinished(left) if left.checks_left == 3000));
}

#[test]
fn ecologists_who_ask_at_the_same_time_each_get_their_own_site() {
    let survey = &finished();
    thread::scope(|scope| {
        for site in survey.split(&Part::default(), Attribute::Site).unwrap() {
            scope.spawn(move || {
                let alone = survey.report_on(&sites(&[&site.name.to_string()]));
                assert_eq!(alone.unwrap(), site.report);
            });
        }
    });
}
