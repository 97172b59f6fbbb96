import ./batches { Batch, Batches, Picks, Recipe }
import ./catalog { Catalog, Label, Photo, PhotoId }
import ./network {
  Network, all_deer, catalog_of, checksum_of, clear_and_murky, deer, empty, lynx, plan_of,
  three_sites, with_rare_species,
}
import ./parts { Attribute, Part }
import ./photocheck { RecordMismatch, Survey }
import ./plan { Plan, Refusal }
import ./sampler { Round }

fn deer_photo(id: Int) -> Photo {
  Photo { id: u64(id), site: "ridge", lighting: "day", predicted: :animal("deer") }
}

const deer_plan = plan_of(100, 10, 20, seed: 1)

test "a survey that's resumed after every verdict ends as if it had never stopped" (seed: u64) {
  network = clear_and_murky()
  plan = plan_of(12, 3, 4, seed)
  var survey = Survey.resume(network.catalog, plan, Survey.new(network.catalog, plan).save())
  var requested = List<PhotoId>()
  while survey.next_round() is some(photos) {
    requested.extend(photos)
    for photo in photos {
      survey = Survey.resume(network.catalog, plan, survey.save())
      survey.record(photo, network.truth[Int(photo)])
    }

    reversed = SavedSurvey { ..survey.save(), draws: survey.draws().reversed() }
    survey = Survey.resume(network.catalog, plan, reversed)
  }

  expect requested.size == 12 and Set.of(requested).size == 12
  expect survey.report() == network.survey(plan)
}

test "a survey that's saved halfway through its follow-up resumes with the same list" (seed: u64) {
  network = with_rare_species()
  plan = plan_of(300, 3, 5, seed, check_in_full: [:animal("lynx")])
  var survey = network.after_pilot(plan)
  follow_up = survey.next_round() else panic("there's a follow-up")
  half = follow_up.size / 2
  network.answer(edit survey, follow_up[..half])

  (saved, unlisted) = (survey.save(), Plan { ..plan, check_in_full: [] })
  expect Survey.resume(network.catalog, unlisted, saved) fails :other_plan
  expect Survey.resume_old_record(network.catalog, unlisted, saved.draws) fails RecordMismatch {}

  var resumed = Survey.resume(network.catalog, plan, saved)
  network.answer(edit resumed, follow_up[half..])
  expect resumed.report() == network.survey(plan)
}

test "verdicts may be filled in to the saved draws" {
  network = all_deer(3000)
  var survey = Survey.new(network.catalog, deer_plan)
  _ = survey.next_round()
  var saved = survey.save()
  expect saved.draws.size == 10
  for edit draw in saved.draws { draw.verdict = deer }

  var resumed = Survey.resume(network.catalog, deer_plan, saved)
  follow_up = resumed.next_round() else panic("there's a follow-up")
  expect follow_up.size == 90
  network.answer(edit resumed, follow_up)
  expect resumed.report() == network.survey(deer_plan)
}

test "a survey that was saved and resumed gives the same parts" (seed: u64) {
  (network, plan) = (three_sites(), plan_of(60, 3, 5, seed))
  survey = network.finish(plan)
  resumed = Survey.resume(network.catalog, plan, survey.save())

  night = Part { lightings: ["night"] }
  site_lists: List<List<Text>> = [["ridge", "marsh", "ridge"], ["marsh"], ["pond"]]
  for sites in site_lists {
    expect resumed.report_on(Part { ..night, sites }) == survey.report_on(Part { ..night, sites })
  }

  for part in [Part {}, night, Part { ..night, sites: ["pond"] }] {
    for attribute in Attribute.all {
      expect resumed.split(part, attribute) == survey.split(part, attribute)
    }
  }
}

test "a survey is refused with other photos, and resumes with its own in any order" {
  (network, plan) = (all_deer(1000), deer_plan)
  photos = network.photos
  saved = each(network.after_pilot(plan).save(), network.finish(plan).save())

  report = network.survey(plan)
  unseen = photos.find_last_where(photo => report.draws.all(draw => draw.photo != photo.id))
    else panic("most photos aren't requested")
  without_one = photos[..unseen] + photos[unseen + 1..]
  elk = Label.animal("elk")
  others = each(
    photos.map(photo => Photo { ..photo, predicted: elk }),
    photos.map(photo => Photo { ..photo, site: "marsh" }),
    photos.map(photo => Photo { ..photo, lighting: "night" }),
    photos + [deer_photo(1000)],
    without_one,
    without_one + [Photo { ..photos[unseen], predicted: elk }],
  )

  expect Survey.resume(catalog_of(others), plan, saved) fails :other_photos

  var resumed = Survey.resume(catalog_of(photos.reversed()), plan, saved)
  _ = network.answer_all(edit resumed)
  expect resumed.report() == report
}

fn with_rare_lynx() -> Network {
  var network = Network {}
  network.add("ridge", :no_animal, [(100_000, empty)])
  network.add("ridge", :animal("lynx"), [(300, lynx)])
  network
}

const lynx_plan = plan_of(2000, 10, 20, seed: 1, check_in_full: [:animal("lynx")])

test "a survey is refused with another plan, and resumes with a label listed twice" {
  network = with_rare_lynx()
  saved = network.after_pilot(lynx_plan).save()
  unlisted = Plan { ..lynx_plan, check_in_full: [] }
  for other in [
    unlisted,
    Plan { ..lynx_plan, budget: 2400 },
    Plan { ..lynx_plan, pilot_per_group: 11 },
    Plan { ..lynx_plan, minimum_per_group: 25 },
    Plan { ..lynx_plan, seed: 2 },
  ] {
    expect Survey.resume(network.catalog, other, saved) fails :other_plan
  }

  var grown = copy network
  grown.add("ridge", :no_animal, [(1, empty)])
  expect Survey.resume(grown.catalog, unlisted, saved) fails :other_photos

  twice = Plan { ..lynx_plan, check_in_full: [:animal("lynx"), :animal("lynx")] }
  var resumed = Survey.resume(network.catalog, twice, saved)
  _ = network.answer_all(edit resumed)
  expect resumed.draws().count(draw => draw.photo >= 100_000 and draw.verdict == lynx) == 300
}

test "a plan that couldn't start a survey is refused for that, and not as another plan" {
  catalog = with_rare_species().catalog
  saved = Survey.new(catalog, plan_of(300, 3, 5)).save()
  plan = Plan { ..saved.plan, check_in_full: [:animal("wolf"), :animal("fox")] }
  expect Survey.resume(catalog, plan, saved) fails :unknown_label(:animal("fox"))
  expect Survey.resume_old_record(catalog, plan, []) fails :unknown_label(:animal("fox"))
}

test "a survey that has lost a draw is refused for its draws" {
  network = with_rare_lynx()
  var saved = network.finish(lynx_plan).save()
  _ = saved.draws.remove(1000)
  expect Survey.resume(network.catalog, lynx_plan, saved) fails :other_draws
}

test "draws that are refused say why" {
  (network, plan) = (all_deer(3), plan_of(3, 1, 2))
  var saved = network.finish(plan).save()
  _ = saved.draws.pop()

  expect Survey.resume(network.catalog, plan, saved) fails Mismatch(mismatch)
    and mismatch.text() == "the saved draws aren't the ones that these photos and this plan lead to"
  expect Survey.resume_old_record(network.catalog, plan, saved.draws) fails RecordMismatch(reason)
    and reason.text() == "the saved draws don't come from this catalog and plan"
}

test "a survey that has lost its whole follow-up resumes, and requests those photos again" {
  network = all_deer(3000)
  var survey = network.after_pilot(deer_plan)
  follow_up = network.answer_all(edit survey)
  var saved = survey.save()
  saved.draws.retain(draw => draw.round is :pilot)

  var resumed = Survey.resume(network.catalog, deer_plan, saved)
  expect follow_up.size == 90 and resumed.next_round() == follow_up
}

test "a record that's damaged, or from another survey, is refused" {
  network = clear_and_murky()
  plan = plan_of(12, 3, 4)
  saved = network.survey(plan).draws
  damaged = each(
    saved[1..] + [],
    saved[..11] + [],
    saved + [saved[11]],
    [Draw { ..saved[0], verdict: none }] + saved[1..],
    [Draw { ..saved[0], group: 1 }] + saved[1..],
    saved[..11] + [Draw { ..saved[11], photo: 5000 }],
    saved[..10] + [Draw { ..saved[10], verdict: none }, Draw { ..saved[10], verdict: none }],
    network.survey(plan_of(12, 3, 4, seed: 2)).draws,
    network.survey(plan_of(13, 3, 4)).draws,
  )

  with_damage = SavedSurvey { ..network.finish(plan).save(), draws: damaged }
  expect Survey.resume(network.catalog, plan, with_damage) fails :other_draws
  expect Survey.resume_old_record(network.catalog, plan, damaged) fails RecordMismatch {}
}

test "an old record resumes, wherever it was saved" (seed: u64) {
  network = clear_and_murky()
  plan = plan_of(12, 3, 4, seed)
  var survey = Survey.resume_old_record(network.catalog, plan, [])
  while survey.next_round() is some(photos) {
    for photo in photos {
      survey = Survey.resume_old_record(network.catalog, plan, survey.draws().reversed())
      survey.record(photo, network.truth[Int(photo)])
    }
  }

  expect survey.save() == network.finish(plan).save()
}

test "an old record resumes with the draws and counts that it had" {
  network = with_rare_lynx()
  draws = network.finish(lynx_plan).draws()

  // This is from the record of the last version that saved only the draws.
  expect checksum_of(draws) == 127_417_898_555

  report = Survey.resume_old_record(network.catalog, lynx_plan, draws).report()
  expect report.draws == draws and report.no_animal.corrected.value == 100_000.0
  expect report.species["lynx"].corrected.value == 300.0
}

// The record comes from the last version that couldn't list labels.
test "a record from before labels could be listed resumes with nothing listed" {
  // Each group's pilot and follow-up.
  rounds: List<(List<u64>, List<u64>)> = [
    ([2445, 2080, 2187], [1828, 2335, 1510, 1532, 2709, 1805, 1974, 1206, 1077, 2022, 2302]),
    ([3047, 3053, 3042], [3045, 3059]),
    ([3060, 3061], []),
    ([3088, 3077, 3091], [3075, 3089]),
    ([957, 931, 667], [949, 417, 213, 630, 892, 996]),
    ([1023, 1034, 1003], [1033, 1008]),
  ]

  network = with_rare_species()
  var saved = List<Draw>()
  for group, (pilot, follow_up) in rounds {
    for photo in pilot + follow_up {
      round = if pilot.has(photo) { Round.pilot } else { Round.follow_up }
      saved.push(Draw { photo, group, round, verdict: network.truth[Int(photo)] })
    }
  }

  plan = plan_of(40, 3, 5, seed: 1)
  expect Survey.resume_old_record(network.catalog, plan, saved).report() == network.survey(plan)
}

// These names run together in the same ways, and one species reads like no animal.
const confusing = Recipe {
  sites: ["", "a", "aa"],
  lightings: ["", "a", "aa"],
  labels: [:no_animal, :animal("a"), :animal("no animal")],
}

fn Batch.photo(self, id: u64) -> Photo { Photo { ..confusing.network([self]).photos[0], id } }

// Returns a survey that has taken so many steps, each of which is a request or a verdict.
fn after_steps(catalog: Catalog, plan: Plan, steps: Int) -> Survey {
  var survey = Survey.new(catalog, plan), waiting = List<u64>()
  for _ in 0..steps {
    if waiting.pop() is some(photo) {
      survey.record(photo, if photo % 3 == 0 { deer } else { :unreadable })
    } else {
      waiting = survey.next_round() else break
    }
  }

  survey
}

// This is enough to finish checking half of the largest network.
type Steps = Int where 1 <= it <= 55

test "wherever a survey is saved, it resumes with its own photos and no others" (
  batches: Batches,
  steps: Steps,
  seed: u64,
  change: (u8, u8, Batch, u64),
) {
  network = confusing.network(batches)
  (photos, plan) = (network.photos, network.plan_checking(2, 1, 2, seed))
  saved = after_steps(network.catalog, plan, steps).save()

  (one, other) = (photos[Int(change.0) % photos.size], photos[Int(change.1) % photos.size])
  (batch, new_id) = (change.2, max(change.3, u64(photos.size)))
  rest = photos.filter(photo => photo != one)
  given = each(
    photos.reversed(),
    rest,
    photos + [batch.photo(new_id)],
    rest + [Photo { ..one, id: new_id }],
    rest + [batch.photo(one.id)],
    // A whole group gets other names.
    photos.map(photo => if Photo { ..photo, id: one.id } == one {
      batch.photo(photo.id)
    } else {
      photo
    }),
    // Two photos change places.
    rest.map(photo => if photo == other { Photo { ..other, id: one.id } } else { photo })
      + [Photo { ..one, id: other.id }],
  )

  catalog = catalog_of(given)
  _ = Survey.new(catalog, plan) catch refusal {
    expect Survey.resume(catalog, plan, saved) fails Refusal(given_back) and given_back == refusal
    return
  }

  if Set.of(given) == Set.of(photos) {
    expect Survey.resume(catalog, plan, saved).save() == saved
  } else {
    expect Survey.resume(catalog, plan, saved) fails :other_photos
  }
}

test "names that run together are told apart" {
  photo = Photo { id: 1, site: "ab", lighting: "c", predicted: :animal("de") }
  plan = plan_of(1, 1, 2)
  saved = after_steps(catalog_of([photo]), plan, 1).save()
  other = each(
    Photo { ..photo, site: "a", lighting: "bc" },
    Photo { ..photo, lighting: "cd", predicted: :animal("e") },
    Photo { ..photo, lighting: "cde", predicted: :no_animal },
  )

  expect Survey.resume(catalog_of([other]), plan, saved) fails :other_photos
}

test "a fingerprint stays what callers have stored" {
  photos = List.filled_by(3, deer_photo) + [Photo { ..deer_photo(9), predicted: :no_animal }]
  expect Survey.new(catalog_of(photos), plan_of(4, 1, 2)).save().fingerprint
    == 4_357_838_118_085_068_987
}

// A group's ids are hashed 1,024 at a time, so this test and the next take three batches.
test "a large group's fingerprint stays what callers have stored" {
  expect Survey.new(all_deer(3000).catalog, deer_plan).save().fingerprint
    == 10_935_955_719_606_707_525
}

test "another id at the end of a large group is refused, though an old record can't tell" {
  network = all_deer(3000)
  saved = network.after_pilot(deer_plan).save()
  expect saved.draws.all(draw => draw.photo != 2999)

  other = catalog_of(network.photos[..2999] + [deer_photo(3000)])
  expect Survey.resume(other, deer_plan, saved) fails :other_photos
  expect Survey.resume_old_record(other, deer_plan, saved.draws).draws() == saved.draws
}

test "wherever a survey is saved, it resumes with its own plan and no other" (
  batches: Batches,
  steps: Steps,
  seeds: (u64, u64),
  picks: (Picks, Picks),
) {
  // Every label has a photo, and the budget has room for a list.
  var catalog = confusing.network(batches).catalog
  for at, predicted in confusing.labels { catalog.add(Photo { ..deer_photo(100 + at), predicted }) }
  for id in 200..210 { catalog.add(deer_photo(id)) }
  (listed, other_list) = (confusing.labels_of(picks.0), confusing.labels_of(picks.1))
  plan = plan_of(catalog.ids.size - 2, 1, 3, seeds.0, listed)
  survey = after_steps(catalog, plan, steps)

  (given, is_same) = each(
    (Plan { ..plan, check_in_full: listed.reversed() + listed }, true),
    (Plan { ..plan, check_in_full: other_list }, Set.of(other_list) == Set.of(listed)),
    (Plan { ..plan, budget: plan.budget + 1 }, false),
    (Plan { ..plan, pilot_per_group: 2 }, false),
    (Plan { ..plan, minimum_per_group: 2 }, false),
    (Plan { ..plan, seed: seeds.1 }, seeds.0 == seeds.1),
  )

  if is_same {
    expect Survey.resume(catalog, given, survey.save()).draws() == survey.draws()
  } else {
    expect Survey.resume(catalog, given, survey.save()) fails :other_plan
  }
}
