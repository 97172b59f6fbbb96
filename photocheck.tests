import ./catalog { DuplicatePhoto }
import ./network {
  Network, all_deer, checksum_of, clear_and_murky, deer, empty, lynx, plan_of, unreadable,
  with_rare_species,
}

test "the follow-up spends more where the pilot disagreed" {
  network = clear_and_murky()
  var survey = Survey.new(network.catalog, plan_of(240, 20, 25))
  requested = network.answer_all(edit survey)

  // The groups' variabilities are 0.30 and about 0.85, so the first gets about 52 of the other 200.
  expect requested.size == 240
  expect requested[..40].count(photo => photo < 1000) == 20
  expect 50 <= requested[40..].count(photo => photo < 1000) <= 55
}

test "every one of a pilot's verdicts has a say in the follow-up" {
  var survey = Survey.new(clear_and_murky().catalog, plan_of(96, 3, 4))
  pilot = survey.next_round() else panic("there's a pilot")
  odd = pilot[each(0..6)]
  for photo in pilot {
    survey.record(photo, if photo == odd { lynx } else { deer })
  }

  follow_up = survey.next_round() else panic("there's a follow-up")

  // The variabilities are 0.79 with the odd verdict and 0.61 without, which divide 90 as 51 to 39.
  expect follow_up.count(photo => photo / 1000 == odd / 1000) == 51
}

test "a round waits for every verdict of the one before" {
  var survey = Survey.new(clear_and_murky().catalog, plan_of(10, 2, 3))
  pilot = survey.next_round() else panic("there's a pilot")
  expect survey.next_round() fails Unanswered { photos: 4 }

  for photo in pilot[1..] { survey.record(photo, deer) }
  expect survey.next_round() fails Unanswered { photos: 1 }

  survey.record(pilot[0], unreadable)
  expect survey.next_round() is some(follow_up) and follow_up.size == 6
  expect survey.next_round() fails Unanswered { photos: 6 }
}

test "a survey that's over requests nothing more" {
  network = clear_and_murky()
  var survey = Survey.new(network.catalog, plan_of(10, 2, 3))
  _ = network.answer_all(edit survey)
  expect survey.next_round() is none and survey.draws().size == 10
}

test "a seed repeats its draws, and another seed makes others" {
  network = clear_and_murky()
  requests = [u64(7), 7, 8].map(seed => {
    var survey = Survey.new(network.catalog, plan_of(20, 2, 3, seed))
    network.answer_all(edit survey)
  })

  expect requests[0] == requests[1] and requests[0] != requests[2]
}

test "every bit of a seed counts" {
  network = clear_and_murky()
  seed = u64(1) << each(0..64)
  expect network.survey(plan_of(6, 2, 3, seed)).draws != network.survey(plan_of(6, 2, 3, 0)).draws
}

fn figures(estimate: Estimate) -> List<F64> {
  [estimate.value, estimate.standard_error, estimate.low, estimate.high]
}

// The draws and values must never change (rule 10). Standard errors and intervals may, and other
// surveys' have, so those are pinned only to catch a change that wasn't meant.
test "one survey with nothing listed keeps its draws and figures" {
  report = with_rare_species().survey(plan_of(300, 3, 5, seed: 1))

  expect checksum_of(report.draws) == 55_515_774
  expect report.groups.map(group => (group.follow_up_checks, group.pilot_covers))
    == [(181, 32), (2, 12), (0, 2), (4, 15), (91, 31), (5, 17)]

  expect figures(report.species["lynx"].corrected)
    == [35.733333333333334, 7.24101646029076, 9.0, 79.38383809331516]
  expect figures(report.no_animal.corrected)
    == [2016.0, 3.2539568672798427, 1976.0284299400282, 2055.131822117354]
  expect report.accuracy.map(accuracy => figures(accuracy))
    == [0.9882708063820612, 0.0027099439084392863, 0.9737007037351697, 0.9969430841573805]
}

test "an empty catalog is refused" {
  expect Survey.new(Catalog.new(), plan_of(0, 1, 2)) fails :no_photos
}

type Few = Int where 0 <= it <= 4
type Mixes = List<(Few, Few, Few)> where 1 <= it.size <= 4

test "every budget is either spent by the rules or refused" (mixes: Mixes, pilot: Few, seed: u64) {
  minimum = pilot + 3
  var network = Network {}, group_of = List<Int>(), minimums = List<Int>()
  for group, (right, wrong, blurred) in mixes {
    size = 1 + right + wrong + blurred
    network.add("{group}", :no_animal, [(1 + right, empty), (wrong, lynx), (blurred, unreadable)])
    group_of.grow_by(size, group)
    minimums.push(min(size, minimum))
  }

  for budget in 0..=group_of.size + 1 {
    plan = plan_of(budget, pilot + 1, minimum, seed)
    if budget < minimums.sum() {
      expect Survey.new(network.catalog, plan) fails :budget_too_small(minimums.sum())
    } else if budget > group_of.size {
      expect Survey.new(network.catalog, plan) fails :budget_too_large(group_of.size)
    } else {
      var survey = Survey.new(network.catalog, plan)
      requested = network.answer_all(edit survey)
      expect requested.size == budget and Set.of(requested).size == budget
      expect survey.draws().map(draw => draw.photo).sorted() == requested.sorted()

      for group, least in minimums {
        expect requested.count(photo => group_of[Int(photo)] == group) >= least
      }

      for draw in survey.draws() {
        expect draw.group == group_of[Int(draw.photo)]
        expect draw.verdict == network.truth[Int(draw.photo)]
      }
    }
  }
}

test "there's no report until the last verdict is in" {
  var survey = Survey.new(clear_and_murky().catalog, plan_of(10, 2, 3))
  var checks_left = 10
  while survey.next_round() is some(photos) {
    for photo in photos {
      expect survey.report() fails Unfinished { checks_left }
      survey.record(photo, deer)
      checks_left -= 1
    }
  }

  expect checks_left == 0 and survey.report().draws == survey.draws()
}

test "a photo or a budget that's refused says why" {
  var catalog = all_deer(3).catalog
  expect catalog.add(all_deer(3).photos[2]) fails DuplicatePhoto(duplicate)
    and duplicate.text() == "photo 2 is already in the catalog"
  expect Survey.new(catalog, plan_of(1, 1, 2)) fails Refusal(too_small)
    and too_small.text() == "it takes 2 checks to give every group its minimum"
  expect Survey.new(catalog, plan_of(4, 1, 2)) fails Refusal(too_large)
    and too_large.text() == "the budget is more than the 3 photos that there are"
}

test "a round, a report or a verdict that's refused says why" {
  (network, plan) = (all_deer(3), plan_of(3, 1, 2))
  var survey = Survey.new(network.catalog, plan)
  _ = survey.next_round()
  expect survey.next_round() fails Unanswered(unanswered)
    and unanswered.text() == "still waiting for 1 verdict"
  expect survey.report() fails Unfinished(unfinished)
    and unfinished.text() == "the survey has 3 checks to go"
  expect survey.record(9, deer) fails BadVerdict(not_requested)
    and not_requested.text() == "photo 9 wasn't requested"

  survey = network.finish(plan)
  expect survey.record(0, deer) fails BadVerdict(repeated)
    and repeated.text() == "photo 0 already has a verdict"
}
