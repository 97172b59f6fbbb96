// Proves that the exact numbers that are added up from the samples are those of the survey's groups
// and its record of draws: first for the whole report, and then for a part. None of this is built.

import ./catalog { Label, Species }
import ./parts { Part }
import ./report { LabelCount, PartReport }
import ./sampler { Draw, Pool, Verdict }
import ./summary { is_label_total_of, is_total_of }
import ./weighting {
  Sample, are_of_pools, confirmed_in, has_species, have_verdicts_of, predicted_in,
}

// True if a group was labeled as the species, or a volunteer saw it.
pub spec fn was_predicted_or_seen(name: Species, pools: [Pool], draws: [Draw]) -> Bool {
  pools.any(pool => pool.key.predicted == :animal(name))
    or draws.any(draw => draw.verdict == :shows(:animal(name)))
}

pub proof fn species_match_record(samples: [Sample], pools: [Pool], draws: [Draw]) {
  require are_of_pools(samples, pools), have_verdicts_of(samples, draws)
  claim every name: Species {
    has_species(samples, name) == was_predicted_or_seen(name, pools, draws)
  } by {
    confirmed_in_record(samples, draws, :shows(:animal(name)))
  }
}

pub proof fn confirmed_in_record(samples: [Sample], draws: [Draw], verdict: Verdict) {
  require have_verdicts_of(samples, draws)
  claim confirmed_in(samples, verdict) == draws.count(draw => draw.verdict == verdict)

  count_by_group(
    samples,
    sample => sample.confirms(verdict),
    draws,
    draw => draw.verdict == verdict,
  )
}

pub proof fn count_is_of_record(count: LabelCount, label: Label, samples: [Sample], draws: [Draw]) {
  require have_verdicts_of(samples, draws), is_label_total_of(count, label, samples)
  claim count.is_of(label, samples.map(sample => sample.group), draws)

  confirmed_in_record(samples, draws, :shows(label))
}

// Counting some of the draws group by group is the same as counting them in the whole record.
proof fn count_by_group(
  samples: [Sample],
  count: fn(Sample) -> Int,
  draws: [Draw],
  is_counted: fn(Draw) -> Bool,
) {
  require every draw in draws { draw.group < samples.size }
  require every at, sample in samples {
    count(sample) == draws.count(draw => draw.group == at and is_counted(draw))
  }

  claim samples.sum(count) == draws.count(is_counted)

  prove every done in 0..=samples.size {
    samples[..done].sum(count) == draws.count(draw => draw.group < done and is_counted(draw))
  }
}

// True if the exact numbers are those of the part's own groups, and of the draws from them.
pub spec fn has_totals_of(found: PartReport, part: Part, pools: [Pool], draws: [Draw]) -> Bool {
  found.photos == photos(part, pools)
    and found.checks == checks(part, pools, draws)
    and found.unreadable.confirmed == confirmed(part, :unreadable, pools, draws)
    and found.no_animal.predicted == predicted(part, :no_animal, pools)
    and found.no_animal.confirmed == confirmed(part, :shows(:no_animal), pools, draws)
    and every name, count in found.species {
      count.predicted == predicted(part, :animal(name), pools)
        and count.confirmed == confirmed(part, :shows(:animal(name)), pools, draws)
    }
}

spec fn photos(part: Part, pools: [Pool]) -> Int {
  pools.sum(pool => if part.has(pool.key) { pool.size } else { 0 })
}

spec fn predicted(part: Part, label: Label, pools: [Pool]) -> Int {
  pools.sum(pool => if part.has(pool.key) and pool.key.predicted == label { pool.size } else { 0 })
}

spec fn checks(part: Part, pools: [Pool], draws: [Draw]) -> Int {
  draws.count(draw => is_from(draw, part, pools) and draw.verdict is not none)
}

spec fn confirmed(part: Part, verdict: Verdict, pools: [Pool], draws: [Draw]) -> Int {
  draws.count(draw => is_from(draw, part, pools) and draw.verdict == verdict)
}

spec fn is_from(draw: Draw, part: Part, pools: [Pool]) -> Bool {
  draw.group < pools.size and part.has(pools[draw.group].key)
}

// The totals of a part's samples are those of the record.
pub proof fn totals_match_record(
  found: PartReport,
  part: Part,
  samples: [Sample],
  pools: [Pool],
  draws: [Draw],
) {
  require are_of_pools(samples, pools), have_verdicts_of(samples, draws)
  require is_total_of(found, part.own(samples))
  claim has_totals_of(found, part, pools, draws)

  checks_match(part, samples, pools, draws)
  prove found.photos == photos(part, pools)
  prove every label: Label {
    predicted_in(part.own(samples), label) == predicted(part, label, pools)
  }

  prove every verdict: Verdict {
    confirmed_in(part.own(samples), verdict) == confirmed(part, verdict, pools, draws)
  } by {
    confirmed_match(part, verdict, samples, pools, draws)
  }
}

proof fn checks_match(part: Part, samples: [Sample], pools: [Pool], draws: [Draw]) {
  require are_of_pools(samples, pools), have_verdicts_of(samples, draws)
  claim part.own(samples).sum(sample => sample.checks()) == checks(part, pools, draws)

  count_by_group(
    samples,
    sample => if part.has(sample.group.key) { sample.checks() } else { 0 },
    draws,
    draw => is_from(draw, part, pools) and draw.verdict is not none,
  )
}

proof fn confirmed_match(
  part: Part,
  verdict: Verdict,
  samples: [Sample],
  pools: [Pool],
  draws: [Draw],
) {
  require are_of_pools(samples, pools), have_verdicts_of(samples, draws)
  claim confirmed_in(part.own(samples), verdict) == confirmed(part, verdict, pools, draws)

  count_by_group(
    samples,
    sample => if part.has(sample.group.key) { sample.confirms(verdict) } else { 0 },
    draws,
    draw => is_from(draw, part, pools) and draw.verdict == verdict,
  )
}

// **However the network is divided into parts, their exact numbers add up to the whole's.** The
// right side of each claim is what the whole report is proved to have.
pub proof fn parts_add_up(
  division: [Part],
  pools: [Pool],
  draws: [Draw],
  label: Label,
  verdict: Verdict,
) {
  require every pool in pools { division.count(part => part.has(pool.key)) == 1 }
  require every draw in draws { draw.group < pools.size }
  claim division.sum(part => photos(part, pools)) == pools.sum(pool => pool.size)
  claim division.sum(part => checks(part, pools, draws))
    == draws.count(draw => draw.verdict is not none)
  claim division.sum(part => predicted(part, label, pools))
    == pools.sum(pool => if pool.key.predicted == label { pool.size } else { 0 })
  claim division.sum(part => confirmed(part, verdict, pools, draws))
    == draws.count(draw => draw.verdict == verdict)

  each_once(
    division,
    pools,
    (part, pool) => part.has(pool.key),
    pool => pool.size,
    part => photos(part, pools),
  )
  each_once(
    division,
    pools,
    (part, pool) => part.has(pool.key),
    pool => if pool.key.predicted == label { pool.size } else { 0 },
    part => predicted(part, label, pools),
  )
  each_once(
    division,
    draws,
    (part, draw) => is_from(draw, part, pools),
    draw => if draw.verdict is not none { 1 } else { 0 },
    part => checks(part, pools, draws),
  )
  each_once(
    division,
    draws,
    (part, draw) => is_from(draw, part, pools),
    draw => if draw.verdict == verdict { 1 } else { 0 },
    part => confirmed(part, verdict, pools, draws),
  )
}

// If each item is in just one part, the parts' totals add up to that of all the items.
proof fn each_once<T: Exact>(
  division: [Part],
  items: [T],
  holds: fn(Part, T) -> Bool,
  amount: fn(T) -> Int,
  total: fn(Part) -> Int,
) {
  require every item in items { division.count(part => holds(part, item)) == 1 }
  require every part in division {
    total(part) == items.sum(item => if holds(part, item) { amount(item) } else { 0 })
  }

  claim division.sum(total) == items.sum(amount)

  sum_by_rows_or_columns(
    division,
    items,
    (part, item) => if holds(part, item) { amount(item) } else { 0 },
    total,
    amount,
  )
}
