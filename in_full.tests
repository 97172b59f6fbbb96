// Surveys whose plan lists labels to check in full.

import ./estimate { Estimate }
import ./network { Network, deer, empty, fox, lynx, plan_of, unreadable }
import ./photocheck { Survey }
import ./sampler { Draw, Round, Verdict }

const wolf = Verdict.shows(:animal("wolf"))

// 3,092 photos, of which 62 are labeled lynx and 30 wolf.
fn with_rare_species() -> Network {
  var network = Network {}
  network.add("ridge", :animal("deer"), [(1000, deer)])
  network.add("ridge", :animal("lynx"), [(25, lynx), (10, fox), (5, unreadable)], "night")
  network.add("marsh", :no_animal, [(2000, empty)])
  network.add("marsh", :animal("lynx"), [(5, lynx), (15, empty)], "night")
  network.add("pond", :animal("lynx"), [(2, lynx)])
  network.add("pond", :animal("wolf"), [(24, wolf), (6, fox)], "night")
  network
}

fn figures(estimate: Estimate) -> List<F64> {
  [estimate.value, estimate.standard_error, estimate.low, estimate.high]
}

// The numbers in this test and the next come from the last version that couldn't list labels.
test "with nothing listed, the draws and the figures are what they always were" {
  report = with_rare_species().survey(plan_of(300, 3, 5, seed: 1))

  var checksum = 0
  for at, draw in report.draws { checksum += (at + 1) * Int(draw.photo) }
  expect checksum == 55_515_774
  expect report.groups.map(group => (group.follow_up_checks, group.pilot_covers))
    == [(181, 32), (2, 12), (0, 2), (4, 15), (91, 31), (5, 17)]

  expect figures(report.species["lynx"].corrected)
    == [35.733333333333334, 7.24101646029076, 9.0, 79.38383809331516]
  expect figures(report.no_animal.corrected)
    == [2016.0, 3.2539568672798427, 1976.0284299400282, 2055.131822117354]
  expect report.accuracy.map(accuracy => figures(accuracy))
    == [0.9882708063820612, 0.0027099439084392863, 0.9737007037351697, 0.9969430841573805]
}

test "a record from before labels could be listed resumes with nothing listed" {
  // Each group's pilot and follow-up.
  rounds: List<(List<u64>, List<u64>)> = [
    ([2445, 2080, 2187], [1828, 2335, 1510, 1532, 2709, 1805, 1974, 1206, 1077, 2022, 2302]),
    ([3047, 3053, 3042], [3045, 3059]),
    ([3060, 3061], []),
    ([3088, 3077, 3091], [3075, 3089]),
    ([957, 931, 667], [949, 417, 213, 630, 892, 996]),
    ([1023, 1034, 1003], [1033, 1008]),
  ]

  network = with_rare_species()
  var saved = List<Draw>()
  for group, (pilot, follow_up) in rounds {
    for photo in pilot + follow_up {
      round = if pilot.has(photo) { Round.pilot } else { Round.follow_up }
      saved.push(Draw { photo, group, round, verdict: network.truth[Int(photo)] })
    }
  }

  plan = plan_of(40, 3, 5, seed: 1)
  expect Survey.resume(network.catalog, plan, saved).report() == network.survey(plan)
}
