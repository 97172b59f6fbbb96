mod common;

use camera_traps::{network, run_survey};
use common::{catalog_of, photos, PLAN};
use std::{collections::HashSet, sync::Mutex, thread};
use stet_photocheck::stet::{Error, ErrorKind};
use stet_photocheck::{
    BadVerdict, Catalog, Label, Mismatch, Photo, Plan, Refusal, SavedSurvey, Survey,
    SurveyResumeFailure, Verdict,
};

#[test]
fn volunteers_are_asked_for_exactly_the_budget_and_never_twice() {
    let mut asked = HashSet::new();
    let report = run_survey(photos(), &PLAN, |id| {
        assert!(asked.insert(id), "photo {id} was requested twice");
        network::verdict(id)
    })
    .unwrap();

    assert_eq!((asked.len(), report.draws.len()), (3000, 3000));
    let mut checks = vec![0; report.groups.len()];
    for draw in &report.draws {
        let (photo, key) = (network::photo(draw.photo), &report.groups[draw.group].key);
        assert!(asked.contains(&draw.photo));
        assert_eq!(draw.verdict, Some(network::verdict(draw.photo)));
        assert_eq!((&photo.site, &photo.lighting), (&key.site, &key.lighting));
        assert_eq!(photo.predicted, key.predicted);
        checks[draw.group] += 1;
    }

    for (group, checks) in report.groups.iter().zip(checks) {
        assert_eq!(checks, group.pilot_checks + group.follow_up_checks);
        assert!(checks >= group.photos.min(6));
    }
}

#[test]
fn a_refusal_names_the_smallest_budget_that_works() {
    let catalog = catalog_of(photos());
    let start = |budget| Survey::new(&catalog, &Plan { budget, ..PLAN });

    let Err(Error::Failed(Refusal::BudgetTooSmall { needed })) = start(100) else {
        panic!("100 checks can't cover the groups");
    };
    assert!(start(needed).is_ok());
    assert!(matches!(
        start(needed - 1),
        Err(Error::Failed(Refusal::BudgetTooSmall { .. }))
    ));
}

#[test]
fn every_photo_labeled_lynx_among_five_million_is_checked_if_lynx_is_listed() {
    let lynx = network::animal("lynx");
    let plan = Plan {
        budget: 28_000,
        check_in_full: vec![lynx.clone()],
        ..PLAN
    };
    let photos = (0..5_000_000).map(network::photo);
    let report = run_survey(photos.clone(), &plan, network::verdict).unwrap();

    let answered = report.draws.iter().filter(|draw| draw.verdict.is_some());
    let answered: HashSet<u64> = answered.map(|draw| draw.photo).collect();
    let listed: Vec<Photo> = photos.filter(|photo| photo.predicted == lynx).collect();
    assert_eq!((answered.len(), listed.len()), (28_000, 22_963));
    assert!(listed.iter().all(|photo| answered.contains(&photo.id)));
}

#[test]
fn a_refusal_gives_the_listed_label_that_no_photo_has() {
    let catalog = catalog_of(photos());
    let start = |species| {
        let check_in_full = vec![network::animal("lynx"), network::animal(species)];
        Survey::new(
            &catalog,
            &Plan {
                check_in_full,
                ..PLAN
            },
        )
    };

    let Err(Error::Failed(refusal)) = start("Lynx") else {
        panic!("names match exactly");
    };
    assert_eq!(refusal, Refusal::UnknownLabel(network::animal("Lynx")));
    assert_eq!(
        refusal.to_string(),
        "no photo has the predicted label \"Lynx\""
    );
    assert!(matches!(start(" "), Err(Error::Call(e)) if e.kind == ErrorKind::InvalidArgument));
}

#[test]
fn bad_arguments_are_rejected_and_cost_no_verdicts() {
    let catalog = catalog_of(photos());
    for pilot_per_group in [0, PLAN.minimum_per_group] {
        let result = Survey::new(
            &catalog,
            &Plan {
                pilot_per_group,
                ..PLAN
            },
        );
        assert!(matches!(result, Err(Error::Call(e)) if e.kind == ErrorKind::InvalidArgument));
    }

    let mut survey = Survey::new(&catalog, &PLAN).unwrap();
    let pilot = survey.next_round().unwrap().unwrap();
    survey.record(pilot[0], &Verdict::Unreadable).unwrap();
    let before = survey.draws().unwrap();

    let result = survey.record(pilot[1], &Verdict::Shows(Label::Animal(" ".into())));
    assert!(matches!(result, Err(Error::Call(e)) if e.kind == ErrorKind::InvalidArgument));
    let result = survey.record(u64::MAX, &Verdict::Unreadable);
    assert!(matches!(
        result,
        Err(Error::Failed(BadVerdict::NotRequested(u64::MAX)))
    ));
    assert_eq!(survey.draws().unwrap(), before);
}

#[test]
fn volunteers_who_answer_at_the_same_time_get_one_verdict_in_for_each_photo() {
    let survey = Mutex::new(Survey::new(&catalog_of(photos()), &PLAN).unwrap());
    let next_round = || survey.lock().unwrap().next_round().unwrap();
    let accepted = Mutex::new(0);

    while let Some(requested) = next_round() {
        let answer_all = || {
            for &id in &requested {
                let result = survey.lock().unwrap().record(id, &network::verdict(id));
                match result {
                    Ok(()) => *accepted.lock().unwrap() += 1,
                    Err(Error::Failed(BadVerdict::AlreadyAnswered(_))) => {}
                    Err(error) => panic!("{error}"),
                }
            }
        };
        thread::scope(|scope| {
            for _ in 0..4 {
                scope.spawn(answer_all);
            }
        });
    }

    assert_eq!(accepted.into_inner().unwrap(), PLAN.budget);
    let report = survey.into_inner().unwrap().report().unwrap();
    assert_eq!(
        report,
        run_survey(photos(), &PLAN, network::verdict).unwrap()
    );
}

#[test]
fn a_restart_carries_on_with_the_photos_that_have_no_verdict() {
    let mut survey = Survey::new(&catalog_of(photos()), &PLAN).unwrap();
    for id in survey.next_round().unwrap().unwrap().into_iter().take(100) {
        survey.record(id, &network::verdict(id)).unwrap();
    }
    let saved = survey.save().unwrap();

    let mut survey = Survey::resume(&catalog_of(photos().rev()), &PLAN, &saved).unwrap();
    for draw in saved.draws.iter().filter(|draw| draw.verdict.is_none()) {
        survey
            .record(draw.photo, &network::verdict(draw.photo))
            .unwrap();
    }
    for id in survey.next_round().unwrap().unwrap() {
        survey.record(id, &network::verdict(id)).unwrap();
    }

    let uninterrupted = run_survey(photos(), &PLAN, network::verdict).unwrap();
    assert_eq!(survey.report().unwrap(), uninterrupted);
}

#[test]
fn a_caller_can_tell_why_a_survey_among_five_million_photos_does_not_resume() {
    use SurveyResumeFailure as Failure;

    let mut catalog = catalog_of((0..5_000_000).map(network::photo));
    let mut survey = Survey::new(&catalog, &PLAN).unwrap();
    survey.next_round().unwrap();
    let saved = survey.save().unwrap();
    let resumed = Survey::resume(&catalog, &PLAN, &saved).unwrap();
    assert_eq!(resumed.save().unwrap(), saved);

    // Each slip is added to the ones before it, and is the one that's given.
    let damaged = SavedSurvey {
        draws: saved.draws[1..].to_vec(),
        ..saved
    };
    let refusal = |catalog: &Catalog, budget| match Survey::resume(
        catalog,
        &Plan { budget, ..PLAN },
        &damaged,
    ) {
        Err(Error::Failed(reason)) => (reason.to_string(), reason),
        _ => panic!("it wasn't refused"),
    };
    assert_eq!(
        refusal(&catalog, 3000).1,
        Failure::Mismatch(Mismatch::OtherDraws)
    );
    assert_eq!(
        refusal(&catalog, 3001),
        (
            "the survey was saved with another plan".into(),
            Failure::Mismatch(Mismatch::OtherPlan)
        )
    );

    catalog.add(&network::photo(5_000_000)).unwrap();
    assert_eq!(
        refusal(&catalog, 3001),
        (
            "the survey was saved with other photos".into(),
            Failure::Mismatch(Mismatch::OtherPhotos)
        )
    );
    assert!(matches!(
        refusal(&catalog, 1).1,
        Failure::Refusal(Refusal::BudgetTooSmall { .. })
    ));
}
