import ./batches { Batches, Recipe }
import ./model { exactly, expect_ratio, photos_behind }
import ./network { Network, deer, empty, fox, lynx, plan_of, three_sites, unreadable }
import ./photocheck { Survey, Unfinished }
import ./report { LabelCount, Report, UnreadableCount }
import ./sampler { Draw, Pool, Verdict }

const ridge = Part { sites: ["ridge"] }
const marsh = Part { sites: ["marsh"] }
const pond = Part { sites: ["pond"] }
const night = Part { lightings: ["night"] }

fn finished(seed: u64 = 1, budget: Size = 60) -> Survey {
  three_sites().finish(plan_of(budget, 3, 5, seed))
}

test "a site's figures come from its own photos and checks" (seed: u64) {
  survey = finished(seed)
  (at_marsh, at_ridge) = (survey.report_on(marsh), survey.report_on(ridge))

  expect at_marsh.photos == 240 and at_marsh.accuracy?.value == 1.0
  expect at_marsh.no_animal.corrected.value == 200.0 and at_marsh.unreadable.corrected.value == 40.0
  expect at_marsh.species["deer"].predicted == 40
    and at_marsh.species["deer"].corrected.value == 0.0

  expect at_ridge.photos == 160 and at_ridge.accuracy?.value == 0.625
  expect at_ridge.species["deer"].corrected.value == 100.0
  expect at_ridge.species["fox"].corrected.value == 60.0
  expect survey.report().species["fox"].corrected.value == 61.0
}

test "a species that wasn't seen in a part may still be there" (seed: u64) {
  count = finished(seed).report_on(marsh).species["lynx"].corrected
  expect count.value == 0.0 and count.low == 0.0 and count.high >= 1.0
}

test "a part that was checked in full is exact, though others weren't" (seed: u64) {
  report = finished(seed).report_on(pond)

  expect report.photos == 3 and report.checks == 3 and report.accuracy == exactly(2.0 / 3.0)
  expect report.species["lynx"].corrected == exactly(2.0)
  expect report.species["fox"].corrected == exactly(1.0)
  expect report.species["deer"].corrected == exactly(0.0)
}

test "a part's photos match all of its lists, and a repeated name counts once" (seed: u64) {
  survey = finished(seed)
  report = survey.report_on(Part { ..night, sites: ["ridge", "marsh", "ridge"] })

  expect report.photos == 100 and report.accuracy?.value == 0.0
  expect report.species["fox"].corrected.value == 60.0
  expect report.unreadable.corrected.value == 40.0 and report.no_animal.corrected.value == 0.0

  all_unreadable = survey.report_on(Part { ..night, sites: ["marsh"] })
  expect all_unreadable.photos == 40 and all_unreadable.accuracy is none
}

test "known names that match no photo together give an empty part" (seed: u64) {
  nothing = LabelCount { predicted: 0, confirmed: 0, corrected: exactly(0.0), accuracy: none }
  expect finished(seed).report_on(Part { ..night, sites: ["pond"] }) == PartReport {
    photos: 0,
    checks: 0,
    accuracy: none,
    species: Map.of_pairs([("deer", nothing), ("fox", nothing), ("lynx", nothing)]),
    no_animal: nothing,
    unreadable: UnreadableCount { confirmed: 0, corrected: exactly(0.0) },
  }
}

test "a split by site gives each site's own report, in order" (seed: u64) {
  survey = finished(seed)
  pieces = survey.split(Part {}, :site)

  expect pieces.map(piece => piece.name) == [:site("marsh"), :site("pond"), :site("ridge")]
  expect pieces.map(piece => piece.report)
    == [marsh, pond, ridge].map(part => survey.report_on(part))
  expect pieces.sum(piece => piece.report.checks) == 60
}

test "a split gives only the names that have photos in the part" (seed: u64) {
  survey = finished(seed)
  expect survey.split(night, :site).map(piece => piece.name) == [:site("marsh"), :site("ridge")]
  expect survey.split(Part { ..night, sites: ["pond"] }, each(Attribute.all)).is_empty()
}

test "a split by label shows what each label is mistaken for" (seed: u64) {
  survey = finished(seed)
  pieces = survey.split(Part {}, :predicted)
  expect pieces.map(piece => piece.name)
    == [:predicted(:no_animal), :predicted(:animal("deer")), :predicted(:animal("lynx"))]

  labeled_deer = pieces[1].report
  expect labeled_deer.photos == 200 and labeled_deer.unreadable.corrected.value == 40.0
  expect labeled_deer.species["deer"].corrected.value == 100.0
  expect labeled_deer.species["fox"].corrected.value == 60.0
  expect labeled_deer.accuracy?.value == 0.625
  expect labeled_deer.accuracy == survey.report().species["deer"].accuracy
}

test "names are in order even if the first site doesn't have the first of them" {
  var network = Network {}
  network.add("bog", :animal("ant"), [(1, deer)], lighting: "night")
  network.add("ridge", :animal("Yak"), [(1, deer)], lighting: "day")
  network.add("river", :no_animal, [(1, deer)], lighting: "")
  survey = network.finish(plan_of(3, 1, 2))

  expect survey.split(Part {}, :lighting).map(piece => piece.name)
    == [:lighting(""), :lighting("day"), :lighting("night")]
  expect survey.split(Part {}, :predicted).map(piece => piece.name)
    == [:predicted(:no_animal), :predicted(:animal("Yak")), :predicted(:animal("ant"))]
}

test "a comparison is of counts per unit of effort, and swapping the parts mirrors it" (seed: u64) {
  survey = finished(seed)
  foxes = survey.compare(ridge, 30, pond, 2, :animal("fox"))

  expect foxes.value == 1.5 and foxes.low < 1.5 < foxes.high
  expect survey.compare(pond, 2, ridge, 30, :animal("fox")) == mirrored(foxes)
}

fn mirrored(difference: Estimate) -> Estimate {
  Estimate { ..difference, value: -difference.value, low: -difference.high, high: -difference.low }
}

test "a species that neither part saw may still be commoner in either" (seed: u64) {
  lynxes = finished(seed).compare(ridge, 1, marsh, 1, :animal("lynx"))
  expect lynxes.value == 0.0 and lynxes.low <= -1.0 and lynxes.high >= 1.0
}

test "a comparison of parts that were checked in full is exact" (seed: u64) {
  survey = finished(seed, budget: 403)
  expect survey.compare(ridge, 30, pond, 2, :animal("fox")) == exactly(1.5)
  expect survey.compare(ridge, 1, marsh, 1, :animal("lynx")) == exactly(0.0)
}

test "unreadable photos don't count as no animal in a comparison" (seed: u64) {
  expect finished(seed).compare(marsh, 1, ridge, 1, :no_animal).value == 200.0
}

test "a comparison leaves out unreadable photos, and each part's report gives them" {
  // Half of the readable photos show deer, by day and by night.
  var network = Network {}
  network.add("ridge", :animal("deer"), [(49, deer), (49, empty), (2, unreadable)], "day")
  network.add("ridge", :animal("deer"), [(40, deer), (40, empty), (20, unreadable)], "night")
  (survey, day) = (network.finish(plan_of(200, 10, 20)), Part { lightings: ["day"] })

  expect survey.compare(day, 1, night, 1, :animal("deer")) == exactly(9.0)
  expect survey.report_on(day).unreadable.corrected == exactly(2.0)
  expect survey.report_on(night).unreadable.corrected == exactly(20.0)
}

test "parts whose lists overlap can be compared if no photo is in both" (seed: u64) {
  survey = finished(seed)
  nothing = Part { ..night, sites: ["pond"] }
  expect survey.compare(pond, 1, night, 1, :animal("fox")).value == -59.0
  expect survey.compare(nothing, 1, nothing, 1, :animal("fox")) == exactly(0.0)
}

test "shared photos, no effort and an unknown species are each refused" {
  survey = finished()
  expect survey.compare(ridge, 1, night, 1, :animal("fox")) fails :shared_photos(60)
  expect survey.compare(Part {}, 1, pond, 1, :no_animal) fails :shared_photos(3)
  expect survey.compare(ridge, 0, pond, 1, :animal("fox")) fails :zero_effort
  expect survey.compare(ridge, 1, pond, 0, :animal("fox")) fails :zero_effort
  expect survey.compare(ridge, 1, pond, 1, :animal("wolf")) fails :unknown_species("wolf")
}

test "an empty list is refused" {
  survey = finished()
  expect survey.report_on(Part { sites: [] }) fails :empty_list(:site)
  expect survey.report_on(Part { ..ridge, lightings: [] }) fails :empty_list(:lighting)
  expect survey.report_on(Part { ..ridge, predicted: [] }) fails :empty_list(:predicted)
  expect survey.split(Part { sites: [] }, :lighting) fails :empty_list(:site)
  expect survey.compare(Part { sites: [] }, 1, pond, 1, :no_animal) fails :empty_list(:site)
  expect survey.compare(pond, 1, Part { sites: [] }, 1, :no_animal) fails :empty_list(:site)
}

test "a name that no photo has is refused, and given back" {
  (part, name) = each(
    (Part { sites: ["Ridge"] }, Name.site("Ridge")),
    (Part { sites: ["ridge", "night"] }, Name.site("night")),
    (Part { lightings: ["dusk"] }, Name.lighting("dusk")),
    (Part { ..ridge, predicted: [:no_animal, :animal("fox")] }, Name.predicted(:animal("fox"))),
  )

  expect finished().report_on(part) fails :unknown_name(name)
  expect finished().split(part, :site) fails :unknown_name(name)
  expect finished().compare(part, 1, pond, 1, :no_animal) fails :unknown_name(name)
  expect finished().compare(pond, 1, part, 1, :no_animal) fails :unknown_name(name)
}

test "no animal is refused as a predicted label if it was only seen" {
  var network = Network {}
  network.add("ridge", :animal("deer"), [(5, empty)])
  expect network.finish(plan_of(5, 1, 2))
    .report_on(Part { predicted: [:no_animal] }) fails :unknown_name(:predicted(:no_animal))
}

test "a label reads the same as a name and in a refusal" {
  (label, wording) = each((Label.no_animal, "no animal"), (Label.animal("fox"), "fox"))
  expect Name.predicted(label).text() == wording
  expect BadPart.unknown_name(:predicted(label)).text()
    == "no photo has the predicted label \"{wording}\""
}

test "an unfinished survey is refused before any other reason" {
  // The pilot includes all of the pond's photos.
  survey = three_sites().after_pilot(plan_of(60, 3, 5))
  part = each(pond, Part { sites: [] }, Part { sites: ["Ridge"] })
  expect survey.report_on(part) fails Unfinished { checks_left: 45 }
  expect survey.split(part, :site) fails Unfinished { checks_left: 45 }
  expect survey.compare(part, 1, ridge, 1, :animal("fox")) fails Unfinished { checks_left: 45 }
  expect survey.compare(part, 0, pond, 1, :animal("wolf")) fails Unfinished { checks_left: 45 }
}

type Quarters = Int where 0 <= it <= 4

// Surveys the batches, and checks so many quarters of the photos that the minimums leave.
fn survey_of(
  batches: Batches,
  quarters: Quarters,
  seed: u64,
  blur: Verdict = unreadable,
) -> Survey {
  network = Recipe { scale: 6, blur }.network(batches)
  network.finish(network.plan_checking(quarters, 2, 3, seed))
}

// A part that lists the names of some of the report's groups, or has no list where none is chosen.
fn part_of(whole: Report, choices: (u8, u8, u8)) -> Part {
  keys = whole.groups.map(group => group.key)
  Part {
    sites: some_of(keys.map(key => key.site), choices.0),
    lightings: some_of(keys.map(key => key.lighting), choices.1),
    predicted: some_of(keys.map(key => key.predicted), choices.2),
  }
}

fn some_of<T: Copy + Owned>(names: [T], bits: u8) -> List<T>? {
  var chosen = List<T>()
  for at, name in names {
    if (bits >> at) & 1 == 1 { chosen.push(name) }
  }

  if chosen.is_empty() { none } else { chosen }
}

fn is_in(part: Part, key: GroupKey) -> Bool {
  (part.sites else [key.site]).has(key.site)
    and (part.lightings else [key.lighting]).has(key.lighting)
    and (part.predicted else [key.predicted]).has(key.predicted)
}

fn rows_of(report: PartReport) -> List<(Label, LabelCount)> {
  [(Label.no_animal, report.no_animal)]
    + report.species.map((name, row) => (Label.animal(name), row))
}

test "the part that is everything has exactly the whole report's figures" (
  batches: Batches,
  quarters: Quarters,
  seed: u64,
) {
  survey = survey_of(batches, quarters, seed)
  whole = survey.report()
  expect survey.report_on(each(Part {}, part_of(whole, (255, 255, 255)))) == PartReport {
    photos: whole.photos,
    checks: whole.draws.size,
    accuracy: whole.accuracy,
    species: whole.species,
    no_animal: whole.no_animal,
    unreadable: whole.unreadable,
  }
}

fn expect_count(count: Estimate, value: F64, confirmed: Int, unchecked: Int) {
  expect (count.value - value).abs() < 1e-9
  expect F64(confirmed) <= count.low <= count.value <= count.high <= F64(confirmed + unchecked)
  expect (count.low.ceil() < count.high.floor()) == (unchecked > 0)
}

test "every number in a part's report agrees with a plain model" (
  batches: Batches,
  quarters: Quarters,
  seed: u64,
  choices: (u8, u8, u8),
) {
  survey = survey_of(batches, quarters, seed)
  whole = survey.report()
  part = part_of(whole, choices)
  report = survey.report_on(part)

  // The model sees nothing of the record but the part's own draws.
  groups = whole.groups.filter(group => is_in(part, group.key))
  own = Report { ..whole, draws: whole.draws.filter(draw => is_in(part, key_of(whole, draw))) }
  unchecked = report.photos - report.checks
  expect report.photos == groups.sum(group => group.photos) and report.checks == own.draws.size
  expect report.species.keys() == whole.species.keys()

  readable = photos_behind(own, draw => draw.verdict != unreadable)
  right = photos_behind(own, draw => draw.verdict == :shows(key_of(whole, draw).predicted))
  expect_ratio(report.accuracy, right, readable)

  blurred = report.unreadable
  expect blurred.confirmed == own.draws.count(draw => draw.verdict == unreadable)
  expect_count(blurred.corrected, F64(report.photos) - readable, blurred.confirmed, unchecked)

  for (label, row) in rows_of(report) {
    labeled = groups.filter(group => group.key.predicted == label)
    expect row.predicted == labeled.sum(group => group.photos)
    expect row.confirmed == own.draws.count(draw => draw.verdict == :shows(label))

    shown = photos_behind(own, draw => draw.verdict == :shows(label))
    expect_count(row.corrected, shown, row.confirmed, unchecked)

    with_label = Report {
      ..own,
      draws: own.draws.filter(draw => key_of(whole, draw).predicted == label),
    }

    expect_ratio(
      row.accuracy,
      photos_behind(with_label, draw => draw.verdict == :shows(label)),
      photos_behind(with_label, draw => draw.verdict != unreadable),
    )
  }
}

fn key_of(whole: Report, draw: Draw) -> GroupKey { whole.groups[draw.group].key }

test "a part's counts are the same if its unreadable photos turn out to be foxes" (
  batches: Batches,
  quarters: Quarters,
  seed: u64,
  choices: (u8, u8, u8),
) {
  survey = survey_of(batches, quarters, seed)
  part = part_of(survey.report(), choices)
  report = survey.report_on(part)
  with_foxes = survey_of(batches, quarters, seed, blur: fox).report_on(part)

  expect report.no_animal.corrected == with_foxes.no_animal.corrected
  for name, row in report.species { expect row.corrected == with_foxes.species[name].corrected }
  if with_foxes.species.get("fox") is some(foxes) {
    expect report.unreadable.corrected == foxes.corrected
  }
}

fn narrowed(part: Part, name: Name) -> Part {
  match name {
    :site(site) => Part { ..part, sites: [site] }
    :lighting(lighting) => Part { ..part, lightings: [lighting] }
    :predicted(label) => Part { ..part, predicted: [label] }
  }
}

fn expect_adds_up(pieces: [PartReport], whole: PartReport) {
  expect pieces.sum(piece => piece.photos) == whole.photos
  expect pieces.sum(piece => piece.checks) == whole.checks
  expect pieces.sum(piece => piece.unreadable.confirmed) == whole.unreadable.confirmed
  expect_total(pieces.map(piece => piece.unreadable.corrected), whole.unreadable.corrected)

  for at, (_, total) in rows_of(whole) {
    rows = pieces.map(piece => rows_of(piece)[at].1)
    expect rows.sum(row => row.predicted) == total.predicted
    expect rows.sum(row => row.confirmed) == total.confirmed
    expect_total(rows.map(row => row.corrected), total.corrected)
  }
}

fn expect_total(counts: [Estimate], total: Estimate) {
  var sum = 0.0
  for count in counts { sum += count.value }
  expect (sum - total.value).abs() < 1e-9
}

test "a split's parts are what asking for each would give, and add up to the part" (
  batches: Batches,
  quarters: Quarters,
  seed: u64,
  choices: (u8, u8, u8),
  attribute: Attribute,
) {
  survey = survey_of(batches, quarters, seed)
  part = part_of(survey.report(), choices)
  pieces = survey.split(part, attribute)

  for piece in pieces {
    expect piece.report.photos > 0 and piece.report == survey.report_on(narrowed(part, piece.name))
  }

  expect_adds_up(pieces.map(piece => piece.report), survey.report_on(part))
}

test "parts add up to the whole, even if each site is divided in its own way" (
  batches: Batches,
  quarters: Quarters,
  seed: u64,
  attributes: [Attribute; 3],
) {
  survey = survey_of(batches, quarters, seed)
  var pieces = List<PartReport>()
  for at, site in survey.split(Part {}, :site) {
    pieces += survey.split(narrowed(Part {}, site.name), attributes[at]).map(piece => piece.report)
  }

  expect_adds_up(pieces, survey.report_on(Part {}))
}

type Effort = u64 where it > 0

// Returns how much higher a part's count is than if its pilots had ceded no photos.
fn lean_of(survey: Survey, part: Part, label: Label) -> F64 {
  whole = survey.report()
  own = whole.groups.filter(group => is_in(part, group.key))
  if own.all(group => group.pilot_checks + group.follow_up_checks == group.photos) { return 0.0 }

  pools = whole.groups.map(group => Pool { key: group.key, size: group.photos, undrawn: [] })
  by_size_alone = survey.save().plan.follow_up_checks(pools, List.filled(pools.size, 1.0))

  var lean = 0.0
  for at, group in whole.groups {
    due = group.photos * group.pilot_checks / (group.pilot_checks + by_size_alone[at])
    if due == group.pilot_covers or not is_in(part, group.key) { continue }

    hits = whole.draws.filter(draw => draw.group == at and draw.verdict == :shows(label))
    in_pilot = F64(hits.count(draw => draw.round is :pilot)) / F64(group.pilot_checks)
    later = F64(hits.count(draw => draw.round is :follow_up)) / F64(group.follow_up_checks)
    lean += F64(due - group.pilot_covers) * (later - in_pilot)
  }

  lean
}

// Compares each part of a split with the next, for every label.
fn expect_comparisons_agree(survey: Survey, attribute: Attribute, efforts: (Effort, Effort)) {
  pieces = survey.split(Part {}, attribute)
  (first_effort, second_effort) = (F64(efforts.0), F64(efforts.1))
  for at in 1..pieces.size {
    (one, other) = (pieces[at - 1], pieces[at])
    (first, second) = (narrowed(Part {}, one.name), narrowed(Part {}, other.name))
    unchecked = [one.report, other.report].map(report => report.photos - report.checks)
    for row, (label, first_row) in rows_of(one.report) {
      second_row = rows_of(other.report)[row].1
      (plus, minus) = (first_row.corrected, second_row.corrected)
      difference = survey.compare(first, efforts.0, second, efforts.1, label)

      expect difference.value == plus.value / first_effort - minus.value / second_effort
      expect difference.low <= difference.value <= difference.high
      expect (difference.low == difference.high) == (unchecked.sum() == 0)
      expect survey.compare(second, efforts.1, first, efforts.0, label) == mirrored(difference)

      // The parts' errors add as squares, except that their leans cancel as far as they're alike.
      as_squares = (plus.standard_error / first_effort).hypot(minus.standard_error / second_effort)
      first_lean = lean_of(survey, first, label) / first_effort
      second_lean = lean_of(survey, second, label) / second_effort
      if first_lean == 0.0 and second_lean == 0.0 {
        expect difference.standard_error == as_squares
      } else {
        squared = as_squares.powi(2) - 2.0 * first_lean * second_lean
        expect (difference.standard_error.powi(2) - squared).abs() <= 1e-12 * as_squares.powi(2)
      }

      least = F64(first_row.confirmed) / first_effort
        - F64(second_row.confirmed + unchecked[1]) / second_effort
      most = F64(first_row.confirmed + unchecked[0]) / first_effort
        - F64(second_row.confirmed) / second_effort

      // An interval passes its limits only where rounding would have closed it.
      is_pried_open = difference.low.nextafter(F64.infinity()) == difference.value
        and difference.high.nextafter(-F64.infinity()) == difference.value
      expect is_pried_open or (least <= difference.low and difference.high <= most)
    }
  }
}

test "a comparison agrees with its parts' reports, for any efforts" (
  batches: Batches,
  quarters: Quarters,
  seed: u64,
  attribute: Attribute,
  efforts: (Effort, Effort),
) {
  expect_comparisons_agree(survey_of(batches, quarters, seed), attribute, efforts)
}

test "two parts' leans cancel in the standard error of their difference" {
  // Each of the last 20 sites has one fox.
  sites = List.filled_by(100, site => site.zero_pad(6))
  var network = Network {}
  for at, site in sites {
    network.add(site, :animal("deer"), [(7, deer), (1, if at < 80 { deer } else { fox })])
  }

  survey = network.finish(plan_of(620, 3, 4, seed: 1))
  (first, second) = (Part { sites: copy sites[80..90] }, Part { sites: copy sites[90..] })
  foxes = [
    survey.report_on(first).species["fox"].corrected,
    survey.report_on(second).species["fox"].corrected,
    survey.compare(first, 1, second, 1, :animal("fox")),
  ]

  expect foxes.map(estimate => estimate.value.to_fixed(4)) == ["6.6667", "8.0000", "-1.3333"]
  expect foxes.map(estimate => estimate.standard_error.to_fixed(4))
    == ["1.9777", "2.1499", "2.2311"]
  for part in [first, second] {
    expect (lean_of(survey, part, :animal("fox")) + 4.0 / 3.0).abs() < 1e-9
  }

  // Generated networks seldom have two parts that lean.
  expect_comparisons_agree(survey, :site, (2, 3))
}
