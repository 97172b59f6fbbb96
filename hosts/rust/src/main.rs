//! Surveys the made-up network, and prints the corrected counts beside the true ones: for the
//! whole network, and then by day and by night.

use camera_traps::{finish_survey, network};
use std::{collections::HashMap, env, error::Error, process::ExitCode};
use stet_photocheck::{Attribute, Estimate, Label, LabelCount, Part, PartReport, Plan, Verdict};

fn main() -> ExitCode {
    let arguments: Vec<String> = env::args().skip(1).collect();
    match run(&arguments) {
        Ok(()) => ExitCode::SUCCESS,
        Err(error) => {
            eprintln!("{error}");
            ExitCode::FAILURE
        }
    }
}

fn run(arguments: &[String]) -> Result<(), Box<dyn Error>> {
    let [photos, budget] = arguments else {
        return Err("usage: camera_traps PHOTOS BUDGET".into());
    };
    let photos: u64 = photos.parse()?;
    let plan = Plan {
        budget: budget.parse()?,
        pilot_per_group: 4,
        minimum_per_group: 6,
        seed: 1,
        check_in_full: Vec::new(),
    };

    let survey = finish_survey((0..photos).map(network::photo), &plan, network::verdict)?;

    // A real network wouldn't know these.
    let mut truth: HashMap<&str, HashMap<Verdict, usize>> = HashMap::new();
    for id in 0..photos {
        let counts = truth.entry(network::lighting(id)).or_default();
        *counts.entry(network::verdict(id)).or_default() += 1;
    }

    let everything = Part::default();
    let (whole, groups) = (
        survey.report_on(&everything)?,
        survey.report()?.groups.len(),
    );
    println!(
        "{} checks of {} photos in {groups} groups",
        whole.checks, whole.photos
    );
    print_report(&whole, |verdict| {
        truth
            .values()
            .filter_map(|counts| counts.get(&verdict))
            .sum()
    });

    for part in survey.split(&everything, Attribute::Lighting)? {
        let (lighting, report) = (part.name.to_string(), part.report);
        println!(
            "\n{lighting}: {} checks of {} photos",
            report.checks, report.photos
        );
        print_report(&report, |verdict| {
            *truth[lighting.as_str()].get(&verdict).unwrap_or(&0)
        });
    }

    Ok(())
}

fn print_report(report: &PartReport, true_count: impl Fn(Verdict) -> usize) {
    println!("labels that are right: {}\n", percent(report.accuracy));
    println!("            predicted  corrected        95% interval     truth  label is right");

    let print_label = |name: &str, label: Label, count: &LabelCount| {
        println!(
            "{name:<11} {:>9} {} {:>9}  {}",
            count.predicted,
            columns(count.corrected),
            true_count(Verdict::Shows(label)),
            percent(count.accuracy),
        );
    };
    for (name, count) in &report.species {
        print_label(name, network::animal(name), count);
    }
    print_label("no animal", Label::NoAnimal, &report.no_animal);

    let unreadable = columns(report.unreadable.corrected);
    println!(
        "{:<21} {unreadable} {:>9}",
        "unreadable",
        true_count(Verdict::Unreadable)
    );
}

fn columns(count: Estimate) -> String {
    let interval = format!("{:.0} to {:.0}", count.low, count.high);
    format!("{:>10.0} {interval:>19}", count.value)
}

fn percent(share: Option<Estimate>) -> String {
    let Some(share) = share else {
        return "unknown".into();
    };
    let [value, low, high] = [share.value, share.low, share.high].map(|part| part * 100.0);
    format!("{value:.1}% ({low:.1} to {high:.1})")
}
