// Repeats a survey with many seeds, and compares its estimates with the truth.

import ./estimate { Estimate }
import ./network { Network, deer, empty, lynx, plan_of, unreadable }
import ./parts { Part }

// Many groups with a few mistakes in each, where pooling the rounds would overrate the labels. Two
// thirds of the lynx are among the photos that were labeled empty, where most surveys miss them.
fn twenty_sites() -> Network {
  var network = Network {}
  for site in 0..20 {
    network.add("{site}", :animal("deer"), [(180, deer), (16, empty), (4, unreadable)])
    network.add("{site}", :no_animal, [(360, empty), (27, deer), (1, lynx), (12, unreadable)])
  }

  network.add("den", :animal("lynx"), [(10, lynx)])
  network
}

fn known(accuracy: Estimate?) -> Estimate { accuracy else panic("most photos are readable") }

fn expect_calibrated(estimates: [Estimate], truth: F64) {
  runs = F64(estimates.size)
  var mean = 0.0, squared_error = 0.0, reported_variance = 0.0
  for estimate in estimates {
    mean += estimate.value / runs
    squared_error += (estimate.value - truth).powi(2) / runs
    reported_variance += estimate.standard_error.powi(2) / runs
  }

  // The mean is within what chance allows, and the standard errors are as large as the real errors.
  expect (mean - truth).abs() < 4.0 * (squared_error / runs).sqrt()
  expect 0.9 < (reported_variance / squared_error).sqrt() < 1.1
  expect_covered(estimates, truth)
}

fn expect_covered(estimates: [Estimate], truth: F64) {
  covering = estimates.count(estimate => estimate.low <= truth <= estimate.high)
  expect covering * 100 >= 95 * estimates.size
}

test "estimates are unbiased, and at least 95% of their intervals hold the truth" {
  network = twenty_sites()
  (pilot, minimum) = each((1, 2), (2, 3), (4, 6))
  reports = List.filled_by(1000, seed => network.survey(plan_of(400, pilot, minimum, u64(seed))))

  expect_calibrated(reports.map(report => known(report.accuracy)), 10_810.0 / 11_690.0)
  expect_calibrated(reports.map(report => known(report.species["deer"].accuracy)), 180.0 / 196.0)
  expect_calibrated(reports.map(report => known(report.no_animal.accuracy)), 360.0 / 388.0)
  expect_calibrated(reports.map(report => report.species["deer"].corrected), 4140.0)
  expect_calibrated(reports.map(report => report.species["lynx"].corrected), 30.0)
  expect_calibrated(reports.map(report => report.no_animal.corrected), 7520.0)
  expect_calibrated(reports.map(report => report.unreadable.corrected), 320.0)
}

test "estimates stay unbiased and their intervals hold the truth when a label is listed" {
  // The listed photos take half of the budget, and a few lynx have other labels.
  var network = twenty_sites()
  for site in 0..10 {
    network.add("{site}", :animal("lynx"), [(24, lynx), (12, deer), (3, empty), (1, unreadable)])
  }

  reports = List.filled_by(1000, seed => {
    network.survey(plan_of(810, 2, 3, u64(seed), check_in_full: [:animal("lynx")]))
  })

  expect_calibrated(reports.map(report => known(report.accuracy)), 11_050.0 / 12_080.0)
  expect_calibrated(reports.map(report => report.species["deer"].corrected), 4260.0)
  expect_calibrated(reports.map(report => report.species["lynx"].corrected), 270.0)
  expect_calibrated(reports.map(report => report.no_animal.corrected), 7550.0)
  expect_calibrated(reports.map(report => report.unreadable.corrected), 330.0)
}

test "a common species' interval isn't much wider than its standard error calls for" {
  network = twenty_sites()
  count = network.survey(plan_of(2000, 10, 12, u64(each(0..10)))).species["deer"].corrected

  // A normal interval is 3.92 standard errors wide.
  expect 3.92 < (count.high - count.low) / count.standard_error < 4.6
}

test "an accuracy's interval isn't much wider than its standard error calls for" {
  report = twenty_sites().survey(plan_of(2000, 10, 12, u64(each(0..10))))
  for (accuracy, readable) in [
    (report.accuracy, 11_690.0),
    (report.species["deer"].accuracy, 3920.0),
    (report.no_animal.accuracy, 7760.0),
  ] {
    (share, one_photo) = (known(accuracy), 1.0 / readable)
    expect 1.95 < (share.value - one_photo - share.low) / share.standard_error < 2.4
    expect 1.95 < (share.high - one_photo - share.value) / share.standard_error < 2.4
  }
}

test "intervals hold the truth when mistakes are so rare that the checks often all agree" {
  var network = Network {}
  mistakes = each(10, 30, 60)
  network.add("ridge", :animal("deer"), [(2000 - mistakes, deer), (mistakes, empty)])
  reports = List.filled_by(300, seed => network.survey(plan_of(80, 10, 11, u64(seed))))
  truth = F64(2000 - mistakes)

  expect reports.count(report => report.no_animal.confirmed == 0) > 15
  expect_covered(reports.map(report => report.species["deer"].corrected), truth)
  expect_covered(reports.map(report => known(report.accuracy)), truth / 2000.0)
}

test "intervals hold the truth when four photos of an evenly mixed group are left unchecked" {
  var network = Network {}
  network.add("ridge", :animal("deer"), [(100, deer), (100, lynx)])
  reports = List.filled_by(300, seed => network.survey(plan_of(196, 1, 2, u64(seed))))

  expect_covered(reports.map(report => report.species["lynx"].corrected), 100.0)
  expect_covered(reports.map(report => known(report.accuracy)), 0.5)
}

fn mean_of(estimates: [Estimate], figure: fn(Estimate) -> F64) -> F64 {
  var total = 0.0
  for estimate in estimates { total += figure(estimate) }
  total / F64(estimates.size)
}

test "two sites' counts and their difference are unbiased, and their intervals hold the truth" {
  var network = Network {}
  network.add("east", :animal("deer"), [(9000, deer), (1000, empty)])
  network.add("west", :animal("deer"), [(4000, deer), (6000, empty)])
  (east, west) = (Part { sites: ["east"] }, Part { sites: ["west"] })

  var at_east = List<Estimate>(), at_west = List<Estimate>(), differences = List<Estimate>()
  for seed in 0..2000 {
    survey = network.finish(plan_of(400, 10, 20, u64(seed)))
    at_east.push(survey.report_on(east).species["deer"].corrected)
    at_west.push(survey.report_on(west).species["deer"].corrected)
    differences.push(survey.compare(east, 100, west, 100, :animal("deer")))
  }

  for (estimates, truth) in [(at_east, 9000.0), (at_west, 4000.0), (differences, 50.0)] {
    expect (mean_of(estimates, estimate => estimate.value) / truth - 1.0).abs() < 0.01
    expect_calibrated(estimates, truth)
  }

  expect mean_of(differences, difference => difference.high - difference.low) < 22.0
}

test "small parts and their differences hold the truth, whether few photos are checked or most" {
  // One camera takes grass for deer, and the other misses some. Lynx are rare at both.
  var network = Network {}
  network.add("meadow", :animal("deer"), [(60, deer), (86, empty), (4, unreadable)])
  network.add("meadow", :no_animal, [(145, empty), (4, deer), (1, lynx)])
  network.add("wood", :animal("deer"), [(96, deer), (2, empty), (2, lynx)])
  network.add("wood", :no_animal, [(170, empty), (24, deer), (1, lynx), (5, unreadable)])
  network.add("den", :animal("lynx"), [(3, lynx)])
  (meadow, wood) = (Part { sites: ["meadow"] }, Part { sites: ["wood"] })

  budget = each(19, 100, 500, 590)
  surveys = List.filled_by(500, seed => network.finish(plan_of(budget, 3, 4, u64(seed))))
  reports = surveys.map(survey => survey.report_on(meadow))
  expect_covered(reports.map(report => known(report.accuracy)), 205.0 / 296.0)

  for (name, at_meadow, at_wood) in [("deer", 64.0, 120.0), ("lynx", 1.0, 3.0)] {
    expect_covered(reports.map(report => report.species[name].corrected), at_meadow)
    differences = surveys.map(survey => survey.compare(meadow, 2, wood, 5, :animal(name)))
    expect_covered(differences, at_meadow / 2.0 - at_wood / 5.0)
  }
}
