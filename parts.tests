import ./estimate { Estimate }
import ./network { Network, deer, empty, fox, lynx, plan_of, unreadable }
import ./photocheck { Survey, Unfinished }
import ./report { LabelCount, UnreadableCount }

const ridge = Part { sites: ["ridge"] }
const marsh = Part { sites: ["marsh"] }
const pond = Part { sites: ["pond"] }
const night = Part { lightings: ["night"] }

// 403 photos. Only the pond's differ within a group, and it's always checked in full, so the counts
// don't depend on the seed.
fn three_sites() -> Network {
  var network = Network {}
  network.add("ridge", :animal("deer"), [(100, deer)])
  network.add("ridge", :animal("deer"), [(60, fox)], lighting: "night")
  network.add("marsh", :no_animal, [(200, empty)])
  network.add("marsh", :animal("deer"), [(40, unreadable)], lighting: "night")
  network.add("pond", :animal("lynx"), [(2, lynx), (1, fox)])
  network
}

fn finished(seed: u64 = 1, budget: Size = 60) -> Survey {
  three_sites().finish(plan_of(budget, 3, 5, seed))
}

// The same survey, with only its pilot answered. That includes all of the pond's photos.
fn piloted() -> Survey {
  network = three_sites()
  var survey = Survey.new(network.catalog, plan_of(60, 3, 5))
  pilot = survey.next_round() else panic("there's a pilot")
  for photo in pilot { survey.record(photo, network.truth[Int(photo)]) }
  survey
}

fn exactly(value: F64) -> Estimate {
  Estimate { value, standard_error: 0.0, low: value, high: value }
}

test "a site's figures come from its own photos and checks" (seed: u64) {
  survey = finished(seed)
  (at_marsh, at_ridge) = (survey.report_on(marsh), survey.report_on(ridge))

  expect at_marsh.photos == 240 and at_marsh.accuracy?.value == 1.0
  expect at_marsh.no_animal.corrected.value == 200.0 and at_marsh.unreadable.corrected.value == 40.0
  expect at_marsh.species["deer"].predicted == 40
    and at_marsh.species["deer"].corrected.value == 0.0

  expect at_ridge.photos == 160 and at_ridge.accuracy?.value == 0.625
  expect at_ridge.species["deer"].corrected.value == 100.0
  expect at_ridge.species["fox"].corrected.value == 60.0
  expect survey.report().species["fox"].corrected.value == 61.0
}

test "a species that wasn't seen in a part may still be there" (seed: u64) {
  count = finished(seed).report_on(marsh).species["lynx"].corrected
  expect count.value == 0.0 and count.low == 0.0 and count.high >= 1.0
}

test "a part that was checked in full is exact, though others weren't" (seed: u64) {
  report = finished(seed).report_on(pond)

  expect report.photos == 3 and report.checks == 3 and report.accuracy == exactly(2.0 / 3.0)
  expect report.species["lynx"].corrected == exactly(2.0)
  expect report.species["fox"].corrected == exactly(1.0)
  expect report.species["deer"].corrected == exactly(0.0)
}

test "a part's photos match all of its lists, and a repeated name counts once" (seed: u64) {
  survey = finished(seed)
  report = survey.report_on(Part { ..night, sites: ["ridge", "marsh", "ridge"] })

  expect report.photos == 100 and report.accuracy?.value == 0.0
  expect report.species["fox"].corrected.value == 60.0
  expect report.unreadable.corrected.value == 40.0 and report.no_animal.corrected.value == 0.0

  all_unreadable = survey.report_on(Part { ..night, sites: ["marsh"] })
  expect all_unreadable.photos == 40 and all_unreadable.accuracy is none
}

test "known names that match no photo together give an empty part" (seed: u64) {
  nothing = LabelCount { predicted: 0, confirmed: 0, corrected: exactly(0.0), accuracy: none }
  expect finished(seed).report_on(Part { ..night, sites: ["pond"] }) == PartReport {
    photos: 0,
    checks: 0,
    accuracy: none,
    species: Map.of_pairs([("deer", nothing), ("fox", nothing), ("lynx", nothing)]),
    no_animal: nothing,
    unreadable: UnreadableCount { confirmed: 0, corrected: exactly(0.0) },
  }
}

test "an empty list is refused" {
  survey = finished()
  expect survey.report_on(Part { sites: [] }) fails :empty_list(:site)
  expect survey.report_on(Part { ..ridge, lightings: [] }) fails :empty_list(:lighting)
  expect survey.report_on(Part { ..ridge, predicted: [] }) fails :empty_list(:predicted)
}

test "a name that no photo has is refused, and given back" {
  (part, name) = each(
    (Part { sites: ["Ridge"] }, Name.site("Ridge")),
    (Part { sites: ["ridge", "night"] }, Name.site("night")),
    (Part { lightings: ["dusk"] }, Name.lighting("dusk")),
    (Part { ..ridge, predicted: [:no_animal, :animal("fox")] }, Name.predicted(:animal("fox"))),
  )

  expect finished().report_on(part) fails :unknown_name(name)
}

test "no animal is refused as a predicted label if it was only seen" {
  var network = Network {}
  network.add("ridge", :animal("deer"), [(5, empty)])
  expect network.finish(plan_of(5, 1, 2))
    .report_on(Part { predicted: [:no_animal] }) fails :unknown_name(:predicted(:no_animal))
}

test "an unfinished survey is refused before any other reason" {
  part = each(pond, Part { sites: [] }, Part { sites: ["Ridge"] })
  expect piloted().report_on(part) fails Unfinished { checks_left: 45 }
}
