// Compares standard errors with the real errors, exactly, for every small group and every way in
// which its pilot could decide the size of its follow-up.
//
// Each network here has one copy of a group for each order in which its photos could be drawn. So
// its figures are those of a survey of very many such groups, with no luck in them.

import ./catalog { GroupKey }
import ./network { deer, empty, fox, unreadable }
import ./plan { variability }
import ./report { GroupReport }
import ./sampler { Verdict }
import ./summary { summarize_part }
import ./weighting { Sample }

// The photos are labeled deer, so two of these are wrong in different ways.
const verdicts: List<Verdict> = [deer, fox, empty, unreadable]

// Returns every group of this size, each as all the orders that its verdicts could come in.
fn groups_of(size: Size) -> List<List<List<Verdict>>> {
  orders = List.filled_by(1 << (2 * size), code => {
    List.filled_by(size, at => verdicts[(code >> (2 * at)) & 3])
  })

  orders.group_by(order => verdicts.map(verdict => order.count(other => other == verdict))).values()
}

// A pilot that's more variable than `cutoff` earns a follow-up of `more` checks, and any other gets
// `fewer`. Whatever the other groups' pilots show, a group's follow-up goes by such cutoffs.
data Design { pilot: Size, fewer: Size, more: Size, cutoff: F64 }

fn designs_for(orders: [List<Verdict>], pilot: Size) -> List<Design> {
  rest = orders[0].size - pilot
  var cutoffs = orders.map(order => variability(order[..pilot])).sorted_by(cutoff => cutoff)
  cutoffs.dedup()

  var designs = List<Design>()
  for cutoff in cutoffs {
    for fewer in 1..=rest {
      for more in fewer..=rest { designs.push(Design { pilot, fewer, more, cutoff }) }
    }
  }

  designs
}

// The pilot is due so many photos, and cedes those that the follow-up needs.
fn Design.sample(self, order: [Verdict], due: Size) -> Sample {
  (pilot, rest) = (order[..@pilot], order[@pilot..])
  checks = if variability(pilot) > @cutoff { @more } else { @fewer }
  group = GroupReport {
    key: GroupKey { site: "ridge", lighting: "day", predicted: :animal("deer") },
    photos: order.size,
    pilot_checks: @pilot,
    follow_up_checks: checks,
    pilot_covers: min(due, order.size - checks),
  }

  Sample.new(group, pilot, rest[..checks], ceded: due - group.pilot_covers)
}

fn total_of(photos: [Verdict], score: fn(Verdict) -> F64) -> F64 {
  var total = 0.0
  for verdict in photos { total += score(verdict) }
  total
}

// Returns what a sample makes of its group's total score, if its pilot stands for `covers` photos.
fn scaled_up(sample: Sample, covers: Int, score: fn(Verdict) -> F64) -> F64 {
  Sample { group, pilot, follow_up, .. } = sample
  F64(covers) * total_of(pilot, score) / F64(pilot.size)
    + F64(group.photos - covers) * total_of(follow_up, score) / F64(follow_up.size)
}

// Returns the mean and the variance of a sum, which has as many terms as there are possible ones.
fn moments_of_sum(possible: [F64]) -> (F64, F64) {
  var mean = 0.0, variance = 0.0
  for term in possible { mean += term }
  for term in possible { variance += (term - mean / F64(possible.size)).powi(2) }
  (mean, variance)
}

// Returns the root mean square error of the total score of as many groups as there are samples.
fn real_error(samples: [Sample], photos: [Verdict], score: fn(Verdict) -> F64) -> F64 {
  (bias, variance) = moments_of_sum(samples.map(sample => {
    scaled_up(sample, sample.group.pilot_covers, score) - total_of(photos, score)
  }))

  variance.sqrt().hypot(bias)
}

fn is_fox(verdict: Verdict) -> F64 {
  if verdict == fox { 1.0 } else { 0.0 }
}

// An accuracy's error is that of the total of these scores, over the readable photos.
fn accuracy_score(verdict: Verdict, accuracy: F64) -> F64 {
  if verdict == unreadable { 0.0 } else if verdict == deer { 1.0 - accuracy } else { -accuracy }
}

test "a standard error is never below the real error, however the pilot sizes the follow-up" {
  size = each(3..=6)
  pilot = each(1..size - 1)
  for orders in groups_of(size) {
    photos = orders[0]
    readable = F64(orders.size * photos.count(verdict => verdict != unreadable))
    for design in designs_for(orders, pilot) {
      samples = orders.map(order => design.sample(order, due: size - design.more))
      report = summarize_part(samples, ["fox"])

      excess = report.species["fox"].corrected.standard_error - real_error(samples, photos, is_fox)
      expect excess > -1e-6

      // It has reason to be larger only if the pilot decides whether a single check follows.
      if design.fewer == design.more or design.fewer > 1 { expect excess < 1e-6 }

      accuracy = report.accuracy else continue
      real = real_error(samples, photos, verdict => accuracy_score(verdict, accuracy.value))
      expect accuracy.standard_error * readable - real > -1e-6
    }
  }
}

test "standard errors and intervals allow for the real error, whatever the pilots cede" {
  size = each(4..=6)
  pilot = each(1..size - 2)
  for orders in groups_of(size) {
    photos = orders[0]
    for design in designs_for(orders, pilot) {
      for due in size - design.more + 1..=size - design.fewer {
        samples = orders.map(order => design.sample(order, due))
        report = summarize_part(samples, ["fox"])
        (count, seen) = (report.species["fox"].corrected, report.species["fox"].confirmed)
        truth = F64(orders.size) * total_of(photos, is_fox)
        expect count.standard_error >= 0.95 * real_error(samples, photos, is_fox)

        // An interval is stretched to the estimate that has no lean, and so shares its luck.
        (_, variance) = moments_of_sum(samples.map(sample => scaled_up(sample, due, is_fox)))
        luck = 1.96 * variance.sqrt()
        expect count.low <= max(truth - luck, F64(seen))
        expect count.high >= min(truth + luck, F64(seen + report.photos - report.checks))
      }
    }
  }
}
