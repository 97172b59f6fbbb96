import ./batches { Batches, Picks, Recipe }
import ./catalog { Catalog, GroupKey }
import ./model { exactly }
import ./network { Network, deer, empty, fox, lynx, plan_of, with_rare_species, wolf }
import ./parts { Part }
import ./photocheck { Survey }

fn with_budget(budget: Size) -> Plan {
  Plan { budget, pilot_per_group: 3, minimum_per_group: 5, seed: 0 }
}

// Groups of these sizes, whose predicted species are "0", "1" and so on.
fn pools_of(sizes: [Size]) -> List<Pool> {
  List.filled_by(sizes.size, at => {
    key = GroupKey { site: "ridge", lighting: "day", predicted: :animal("{at}") }
    Pool { key, size: sizes[at], undrawn: [] }
  })
}

test "a budget has to cover every minimum, and be no more than the photos" {
  // The small group needs only its 2 photos.
  pools = pools_of([100, 2, 5])
  expect with_budget(0).check(pools) fails :budget_too_small(12)
  expect with_budget(11).check(pools) fails :budget_too_small(12)
  expect with_budget(each(12, 107)).check(pools) succeeds
  expect with_budget(108).check(pools) fails :budget_too_large(107)
  expect with_budget(each(0, 10)).check([]) fails :no_photos
}

test "the follow-up goes by size times variability" {
  plan = with_budget(96)
  expect plan.follow_up_checks(pools_of([1000, 2000]), [0.5, 0.5]) == [30, 60]
  expect plan.follow_up_checks(pools_of([1000, 1000]), [0.8, 0.4]) == [60, 30]
  expect plan.follow_up_checks(pools_of([1000, 2000]), [0.8, 0.4]) == [45, 45]
  expect plan.follow_up_checks(pools_of([40, 200]), [1.0, 0.4]) == [30, 60]
  expect plan.follow_up_checks(pools_of([10_000_000, 20_000_000]), [0.5, 0.5]) == [30, 60]
}

test "beside a huge group, small ones get their minimum or are checked in full" {
  expect with_budget(100).follow_up_checks(pools_of([1_000_000, 50, 4, 2]), [0.5; 4])
    == [86, 2, 1, 0]
}

test "a listed group gets all of its photos, and the others divide what's left" {
  plan = Plan { ..with_budget(146), check_in_full: [:animal("1")] }
  pools = pools_of([1000, 50, 2000])
  expect plan.follow_up_checks(pools, [0.5, each(0.0, 0.5, 1.0), 0.5]) == [30, 47, 60]
}

test "variability grows with disagreement, and is never zero" {
  boar = Verdict.shows(:animal("boar"))

  // With the imagined verdict there are 16 ordered pairs, of which 10, 6 and 4 agree.
  expect variability([deer, deer, deer]) == (6.0 / 16.0).sqrt()
  expect variability([deer, boar, deer]) == (10.0 / 16.0).sqrt()
  expect variability([deer, empty, :unreadable]) == (12.0 / 16.0).sqrt()
}

// The rest of these tests are of whole surveys whose plan lists labels to check in full.

const labeled_lynx = Part { predicted: [:animal("lynx")] }

fn is_labeled_lynx(photo: u64) -> Bool { 1000 <= photo < 1040 or 3040 <= photo < 3062 }

fn listing(listed: [Label], seed: u64 = 1, budget: Size = 300) -> Plan {
  plan_of(budget, 3, 5, seed, check_in_full: listed)
}

test "a listed label has its usual pilot, and the rest of its photos in the follow-up" (seed: u64) {
  network = with_rare_species()
  var survey = Survey.new(network.catalog, listing([:animal("lynx")], seed))
  var unlisted = Survey.new(network.catalog, listing([], seed))
  pilot = survey.next_round() else panic("there's a pilot")
  expect unlisted.next_round() == pilot
  expect pilot.size == 17 and pilot.count(is_labeled_lynx) == 8

  network.answer(edit survey, pilot)
  follow_up = survey.next_round() else panic("there's a follow-up")
  expect follow_up.size == 283 and follow_up.count(is_labeled_lynx) == 54
}

test "the part with a listed label is exact" (seed: u64) {
  report = with_rare_species().finish(listing([:animal("lynx")], seed)).report_on(labeled_lynx)

  expect report.photos == 62 and report.checks == 62 and report.accuracy == exactly(32.0 / 57.0)
  expect report.species["lynx"].corrected == exactly(32.0)
  expect report.species["fox"].corrected == exactly(10.0)
  expect report.no_animal.corrected == exactly(15.0)
  expect report.unreadable.corrected == exactly(5.0)
}

test "splits and comparisons within a listed label are exact" (seed: u64) {
  survey = with_rare_species().finish(listing([:animal("lynx")], seed))
  pieces = survey.split(labeled_lynx, :site)
  expect pieces.map(piece => (piece.name, piece.report.species["lynx"].corrected)) == [
    (:site("marsh"), exactly(5.0)),
    (:site("pond"), exactly(2.0)),
    (:site("ridge"), exactly(25.0)),
  ]

  ridge = Part { ..labeled_lynx, sites: ["ridge"] }
  marsh = Part { ..labeled_lynx, sites: ["marsh"] }
  expect survey.compare(ridge, 10, marsh, 5, :animal("lynx")) == exactly(1.5)
}

test "a listed species may still be among the photos with other labels" (seed: u64) {
  row = with_rare_species().survey(listing([:animal("lynx")], seed)).species["lynx"]
  expect row.accuracy == exactly(32.0 / 57.0)
  expect row.corrected.low == 32.0 and row.corrected.value == 32.0 and row.corrected.high >= 33.0
}

test "the list's order doesn't matter, and a repeated label counts once" (seed: u64) {
  network = with_rare_species()
  survey = network.finish(listing([:animal("lynx"), :animal("wolf"), :animal("lynx")], seed))
  expect survey.report() == network.survey(listing([:animal("wolf"), :animal("lynx")], seed))

  report = survey.report_on(Part { predicted: [:animal("wolf")] })
  expect report.photos == 30 and report.checks == 30 and report.accuracy == exactly(0.8)
  expect report.species["wolf"].corrected == exactly(24.0)
  expect report.species["fox"].corrected == exactly(6.0)
}

test "no animal may be listed" (seed: u64) {
  network = with_rare_species()
  var survey = Survey.new(network.catalog, listing([:no_animal], seed, budget: 2500))
  requested = network.answer_all(edit survey)

  expect requested.size == 2500 and requested.count(photo => 1040 <= photo < 3040) == 2000
  expect survey.report_on(Part { predicted: [:no_animal] }).no_animal.corrected == exactly(2000.0)
}

test "seeing a listed species doesn't make a group a listed one" (seed: u64) {
  var network = Network {}
  network.add("ridge", :animal("deer"), [(100, lynx)])
  network.add("ridge", :animal("lynx"), [(20, deer)])
  network.add("ridge", :animal("wolf"), [(100, wolf)])
  report = network.survey(listing([:animal("lynx")], seed, budget: 60))

  expect report.groups.map(group => group.follow_up_checks) == [17, 17, 17]
}

test "the budget has to cover the listed photos and every other group's minimum" {
  catalog = with_rare_species().catalog
  lynxes = [Label.animal("lynx")]
  expect Survey.new(catalog, listing(lynxes, budget: each(0, 27, 76))) fails :budget_too_small(77)
  expect Survey.new(catalog, listing(lynxes, budget: each(77, 3092))) succeeds
  expect Survey.new(catalog, listing(lynxes, budget: 3093)) fails :budget_too_large(3092)
  expect Survey.new(catalog, listing([:no_animal])) fails :budget_too_small(2022)
}

test "a listed label that no photo has is refused, whatever the budget, and given back" {
  catalog = with_rare_species().catalog
  budget = each(0, 300, 3093)
  expect Survey.new(catalog, listing([:animal("Lynx")], budget: budget)) fails :unknown_label(
    :animal("Lynx")
  )

  // Volunteers would see foxes, but none was predicted.
  plan = listing([:animal("wolf"), :animal("fox")], budget: budget)
  expect Survey.new(catalog, plan) fails :unknown_label(:animal("fox"))
}

test "no animal is refused if it was never predicted" {
  var network = Network {}
  network.add("ridge", :animal("no animal"), [(300, empty)])
  expect Survey.new(network.catalog, listing([:no_animal])) fails :unknown_label(:no_animal)
  expect "{Refusal.unknown_label(:no_animal)}" == `no photo has the predicted label "no animal"`
}

test "of several unknown labels, the same one is given in any order" {
  listed: List<Label> = [:animal("otter"), :animal("deer"), :animal("fox")]
  expect Survey.new(
    with_rare_species().catalog,
    listing(each(listed, listed.reversed())),
  ) fails :unknown_label(:animal("fox"))
}

test "having no photos is refused before any listed label" {
  expect Survey.new(Catalog.new(), listing([:animal("lynx")])) fails :no_photos
}

test "any list and budget are either refused, or get every listed photo a verdict" (
  batches: Batches,
  picks: Picks,
  seed: u64,
) {
  recipe = Recipe { odd: fox }
  (network, listed) = (recipe.network(batches), recipe.labels_of(picks))
  predicted = network.photos.map(photo => photo.predicted)
  unknown = recipe.labels.first_where(label => listed.has(label) and not predicted.has(label))
  var needed = predicted.count(label => listed.has(label))
  for key, photos in network.catalog.members {
    if not listed.has(key.predicted) { needed += min(photos.size, 3) }
  }

  for budget in 0..=predicted.size + 1 {
    plan = plan_of(budget, 2, 3, seed, listed)
    if unknown is some(label) {
      expect Survey.new(network.catalog, plan) fails :unknown_label(label)
    } else if budget < needed {
      expect Survey.new(network.catalog, plan) fails :budget_too_small(needed)
    } else if budget > predicted.size {
      expect Survey.new(network.catalog, plan) fails :budget_too_large(predicted.size)
    } else {
      report = network.survey(plan)
      answered =
        Set.of(report.draws.filter(draw => draw.verdict is not none).map(draw => draw.photo))
      expect report.draws.size == budget and answered.size == budget
      for photo, label in predicted { expect answered.has(u64(photo)) or not listed.has(label) }
      for _, photos in network.catalog.members {
        expect photos.count(photo => answered.has(photo)) >= min(photos.size, 3)
      }
    }
  }
}

type Spare = Int where 0 <= it <= 485

test "the other groups are sampled and weighted as if the listed photos weren't there" (
  spare: Spare,
  seed: u64,
) {
  // Their verdicts are all alike, so their follow-ups don't depend on the draw.
  var others = Network {}
  others.add("marsh", :no_animal, [(300, empty)])
  others.add("pond", :animal("deer"), [(50, fox)])
  others.add("ridge", :animal("deer"), [(150, deer)])
  var network = copy others
  network.add("wood", :animal("lynx"), [(120, lynx), (80, fox)])

  groups = network.survey(listing([:animal("lynx")], seed, budget: 215 + spare)).groups
  expect groups[..3] == others.survey(listing([], seed, budget: 15 + spare)).groups
  expect groups[3].follow_up_checks == 197 and groups[3].pilot_covers == 3
}
