import ./model { photos_behind }
import ./network { Network, deer, lynx, plan_of }
import ./report { Report }

test "the pilot's verdicts don't change how many photos it stands for" {
  var network = Network {}
  network.add("clear", :animal("deer"), [(100, deer)])
  network.add("murky", :animal("deer"), [(50, deer), (50, lynx)])
  reports = List.filled_by(20, seed => network.survey(plan_of(40, 4, 5, u64(seed))))

  // By size alone each group would get 20 checks, of which the pilot is a fifth.
  expect reports.all(report => report.groups.map(group => group.pilot_covers) == [20, 20])
  expect Set.of(reports.map(report => report.groups[0].follow_up_checks)).size > 1
}

test "where pilots cede photos, an interval also covers the estimate that has no bias" {
  var network = Network {}
  for site in 0..40 {
    network.add("{site}", :animal("deer"), [(45, deer), (5, lynx)])
  }

  report = network.survey(plan_of(1800, 10, 11, u64(each(0..5))))

  // By size alone each group would get 45 checks, so its pilot is due 11 of its 50 photos.
  groups = report.groups.map(group => GroupReport { ..group, pilot_covers: 11 })
  expect groups != report.groups
  for (name, verdict) in [("deer", deer), ("lynx", lynx)] {
    unbiased = photos_behind(Report { ..report, groups }, draw => draw.verdict == verdict)
    count = report.species[name].corrected

    // Past both estimates it reaches one photo, 1.96 standard errors without their lean, and a
    // little more for what was missed.
    deviation = (count.standard_error.powi(2) - (count.value - unbiased).powi(2)).sqrt()
    expect 1.95 < (count.high - 1.0 - max(unbiased, count.value)) / deviation < 2.2
    expect 1.95 < (min(unbiased, count.value) - 1.0 - count.low) / deviation < 2.2
  }
}
