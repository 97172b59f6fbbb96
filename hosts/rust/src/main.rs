//! Surveys the made-up network, and prints the corrected counts beside the true ones.

use camera_traps::{network, run_survey};
use std::{collections::HashMap, env, error::Error, process::ExitCode};
use stet_photocheck::{Estimate, Label, LabelCount, Plan, Report, Verdict};

fn main() -> ExitCode {
    let arguments: Vec<String> = env::args().skip(1).collect();
    match run(&arguments) {
        Ok(()) => ExitCode::SUCCESS,
        Err(error) => {
            eprintln!("{error}");
            ExitCode::FAILURE
        }
    }
}

fn run(arguments: &[String]) -> Result<(), Box<dyn Error>> {
    let [photos, budget] = arguments else {
        return Err("usage: camera_traps PHOTOS BUDGET".into());
    };
    let photos: u64 = photos.parse()?;
    let plan = Plan {
        budget: budget.parse()?,
        pilot_per_group: 4,
        minimum_per_group: 6,
        seed: 1,
    };

    let report = run_survey((0..photos).map(network::photo), &plan, network::verdict)?;

    // A real network wouldn't know these.
    let mut truth = HashMap::new();
    for id in 0..photos {
        *truth.entry(network::verdict(id)).or_insert(0) += 1;
    }

    print_report(&report, |verdict| *truth.get(&verdict).unwrap_or(&0));
    Ok(())
}

fn print_report(report: &Report, true_count: impl Fn(Verdict) -> usize) {
    let (groups, checks) = (report.groups.len(), report.draws.len());
    println!(
        "{checks} checks of {} photos in {groups} groups",
        report.photos
    );
    println!("labels that are right: {}\n", percent(report.accuracy));
    println!("            predicted  corrected        95% interval     truth  label is right");

    let print_label = |name: &str, label: Label, count: &LabelCount| {
        println!(
            "{name:<11} {:>9} {} {:>9}  {}",
            count.predicted,
            columns(count.corrected),
            true_count(Verdict::Shows(label)),
            percent(count.accuracy),
        );
    };
    for (name, count) in &report.species {
        print_label(name, network::animal(name), count);
    }
    print_label("no animal", Label::NoAnimal, &report.no_animal);

    let unreadable = columns(report.unreadable.corrected);
    println!(
        "{:<21} {unreadable} {:>9}",
        "unreadable",
        true_count(Verdict::Unreadable)
    );
}

fn columns(count: Estimate) -> String {
    let interval = format!("{:.0} to {:.0}", count.low, count.high);
    format!("{:>10.0} {interval:>19}", count.value)
}

fn percent(share: Option<Estimate>) -> String {
    let Some(share) = share else {
        return "unknown".into();
    };
    let [value, low, high] = [share.value, share.low, share.high].map(|part| part * 100.0);
    format!("{value:.1}% ({low:.1} to {high:.1})")
}
