import ./batches { Batches, Recipe }
import ./model { exactly, expect_ratio, photos_behind }
import ./network { Network, deer, empty, lynx, plan_of, unreadable }

// 60 photos. No lynx was predicted, and the boar that were predicted aren't there.
fn mixed_network(blurred: Verdict = unreadable) -> Network {
  var network = Network {}
  network.add("ridge", :animal("deer"), [(12, deer), (3, lynx), (1, empty), (4, blurred)])
  network.add("ridge", :no_animal, [(22, empty), (10, deer), (6, blurred)])
  network.add("river", :animal("boar"), [(2, deer)])
  network
}

test "checking every photo gives the true counts" (seed: u64) {
  report = mixed_network().survey(plan_of(60, 2, 3, seed))

  expect report.photos == 60 and report.accuracy == exactly(34.0 / 50.0)
  expect report.species.keys() == ["boar", "deer", "lynx"]
  expect report.species["boar"]
    == LabelCount { predicted: 2, confirmed: 0, corrected: exactly(0.0), accuracy: exactly(0.0) }
  expect report.species["deer"] == LabelCount {
    predicted: 20,
    confirmed: 24,
    corrected: exactly(24.0),
    accuracy: exactly(0.75),
  }

  expect report.species["lynx"]
    == LabelCount { predicted: 0, confirmed: 3, corrected: exactly(3.0), accuracy: none }
  expect report.no_animal.corrected == exactly(23.0)
  expect report.no_animal.accuracy == exactly(22.0 / 32.0)
  expect report.unreadable == UnreadableCount { confirmed: 10, corrected: exactly(10.0) }
  expect report.groups.map(group => (group.photos, group.pilot_checks, group.follow_up_checks))
    == [(38, 2, 36), (20, 2, 18), (2, 2, 0)]
}

test "unreadable photos say nothing about whether there was an animal" {
  var network = Network {}
  network.add("fogged", :no_animal, [(500, unreadable)])
  report = network.survey(plan_of(20, 5, 6))

  expect report.unreadable.confirmed == 20 and report.unreadable.corrected.value == 500.0
  expect report.no_animal.confirmed == 0 and report.no_animal.corrected.value == 0.0
  expect report.accuracy is none and report.no_animal.accuracy is none
}

test "the last unchecked photo could be anything" {
  var network = Network {}
  network.add("ridge", :animal("deer"), [(100, deer)])
  report = network.survey(plan_of(99, 5, 6))

  expect report.species["deer"].corrected == Estimate { ..exactly(100.0), low: 99.0 }
  expect report.no_animal.corrected == Estimate { ..exactly(0.0), high: 1.0 }
  expect report.unreadable.corrected == Estimate { ..exactly(0.0), high: 1.0 }
  expect report.accuracy == Estimate { ..exactly(1.0), low: 0.99 }
}

test "with one photo unchecked, the intervals hold the truth whatever it shows" {
  var network = Network {}
  wrong = each(1..24)
  network.add("ridge", :animal("deer"), [(24 - wrong, deer), (wrong, lynx)])
  for seed in 0..40 {
    report = network.survey(plan_of(23, 5, 6, u64(seed)))
    count = report.species["deer"].corrected
    accuracy = report.accuracy else panic("they're all readable")
    expect count.low <= F64(24 - wrong) <= count.high
    expect accuracy.low <= F64(24 - wrong) / 24.0 <= accuracy.high
  }
}

type Budget = Int where 8 <= it <= 60

test "the counts are the same if the unreadable photos turn out to be foxes" (
  budget: Budget,
  seed: u64,
) {
  plan = plan_of(budget, 2, 3, seed)
  report = mixed_network().survey(plan)
  with_foxes = mixed_network(blurred: :shows(:animal("fox"))).survey(plan)

  expect report.no_animal.corrected == with_foxes.no_animal.corrected
  for name, count in report.species { expect count.corrected == with_foxes.species[name].corrected }
  if with_foxes.species.get("fox") is some(foxes) {
    expect report.unreadable.corrected == foxes.corrected
  }
}

test "the counts add up to the photos, and the checks to the budget" (budget: Budget, seed: u64) {
  report = mixed_network().survey(plan_of(budget, each(1, 2), 3, seed))

  var photos = report.no_animal.corrected.value + report.unreadable.corrected.value
  for _, count in report.species {
    photos += count.corrected.value
    expect F64(count.confirmed) <= count.corrected.low <= count.corrected.value
    expect (count.corrected.low == count.corrected.high) == (budget == 60)
    expect (count.corrected.low.ceil() < count.corrected.high.floor()) == (budget < 60)
  }

  expect (photos - 60.0).abs() < 1e-9
  expect report.groups.sum(group => group.pilot_checks + group.follow_up_checks) == budget
}

test "a label's photos and accuracy come from all of its groups, each by its size" (seed: u64) {
  // Each group's verdicts are all alike, so the answers don't depend on the draw.
  var network = Network {}
  network.add("bog", :animal("deer"), [(50, lynx)])
  network.add("bog", :no_animal, [(100, empty)])
  network.add("ridge", :animal("deer"), [(350, deer)])
  network.add("ridge", :no_animal, [(300, deer)])
  network.add("river", :animal("deer"), [(100, unreadable)])
  report = network.survey(plan_of(30, 4, 6, seed))

  expect report.species["deer"].predicted == 500 and report.no_animal.predicted == 400
  expect report.species["deer"].accuracy?.value == 350.0 / 400.0
  expect report.no_animal.accuracy?.value == 100.0 / 400.0
  expect report.accuracy?.value == 450.0 / 800.0
}

test "every number in a report agrees with a plain model" (batches: Batches, seed: u64) {
  recipe = Recipe { scale: 4 }
  network = recipe.network(batches)
  predicted = network.photos.map(photo => photo.predicted)
  report = network.survey(network.plan_checking(each(0, 1, 3, 4), 2, 3, seed))

  readable = photos_behind(report, draw => draw.verdict != unreadable)
  right = photos_behind(report, draw => draw.verdict == :shows(predicted[Int(draw.photo)]))
  expect report.photos == predicted.size
  expect_ratio(report.accuracy, right, readable)
  expect (report.unreadable.corrected.value + readable - F64(predicted.size)).abs() < 1e-9

  for label in recipe.labels {
    row: LabelCount? = match label {
      :no_animal => report.no_animal
      :animal(name) => report.species.get(name)
    }

    confirmed = report.draws.count(draw => network.truth[Int(draw.photo)] == :shows(label))
    expect (row is not none) == (label is :no_animal or predicted.has(label) or confirmed > 0)
    count = row else continue

    shown = photos_behind(report, draw => draw.verdict == :shows(label))
    expect count.predicted == predicted.count(other => other == label)
    expect count.confirmed == confirmed and (count.corrected.value - shown).abs() < 1e-9

    labeled_right = photos_behind(report, draw => {
      predicted[Int(draw.photo)] == label and draw.verdict == :shows(label)
    })

    labeled_readable = photos_behind(report, draw => {
      predicted[Int(draw.photo)] == label and draw.verdict != unreadable
    })

    expect_ratio(count.accuracy, labeled_right, labeled_readable)
  }
}
