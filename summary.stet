// Turns a finished survey's verdicts into corrected counts and the labels' accuracy.

import ./catalog { Label, Species }
import ./estimate { Estimate, Stratum, Tally, estimate_count, estimate_share }
import ./plan { Plan }
import ./record_proofs {
  confirmed_in_record, count_is_of_record, species_match_record, was_predicted_or_seen,
}
import ./report { LabelCount, PartReport, Report, UnreadableCount }
import ./sampler { Sampler, Verdict, answered_in }
import ./weighting { Sample, confirmed_in, has_species, predicted_in, samples_of }

// Reports on a sampler that has the verdicts of both rounds of `plan`.
pub fn summarize(plan: Plan, sampler: Sampler) -> Report {
  proved require plan.fits(sampler.pools)
  claim result.draws == sampler.draws.values() and result.groups.size == sampler.pools.size
  claim every at, group in result.groups {
    group.key == sampler.pools[at].key and group.photos == sampler.pools[at].size
  }

  claim result.unreadable.confirmed == result.draws.count(draw => draw.verdict == :unreadable)
  claim result.no_animal.is_of(:no_animal, result.groups, result.draws)
  claim every name, count in result.species {
    count.is_of(:animal(name), result.groups, result.draws)
  }

  claim every at, group in result.groups {
    group.pilot_checks == answered_in(result.draws, at, :pilot)
      and group.follow_up_checks == answered_in(result.draws, at, :follow_up)
  }

  claim result.photos == sampler.pools.sum(pool => pool.size)
  claim every name: Species {
    result.species.has(name) == was_predicted_or_seen(name, sampler.pools, result.draws)
  }

  samples = samples_of(plan, sampler)
  whole = summarize_part(samples, species_in(samples))
  groups = samples.map(sample => sample.group)

  spec draws = sampler.draws.values()
  proof species_match_record(samples, sampler.pools, draws)
  proof confirmed_in_record(samples, draws, :unreadable)
  proof count_is_of_record(whole.no_animal, :no_animal, samples, draws)

  // Each species' row follows from the same lemma as "no animal".
  prove every name, count in whole.species { count.is_of(:animal(name), groups, draws) } by {
    count_is_of_record(count, :animal(name), samples, draws)
  }

  Report {
    photos: whole.photos,
    accuracy: whole.accuracy,
    species: whole.species,
    no_animal: whole.no_animal,
    unreadable: whole.unreadable,
    groups,
    draws: sampler.draws.values(),
  }
}

// Reports on the groups that `samples` are of, with a row for each of `names`.
pub fn summarize_part(samples: [Sample], names: [Species]) -> PartReport {
  claim is_total_of(result, samples)
  claim every name: Species { result.species.has(name) == names.has(name) }

  var species = Map<Species, LabelCount>()
  for name in names { species[name] = count_label(:animal(name), samples) }

  PartReport {
    photos: samples.sum(sample => sample.group.photos),
    checks: samples.sum(sample => sample.pilot.size + sample.follow_up.size),
    accuracy: accuracy_in(samples),
    species,
    no_animal: count_label(:no_animal, samples),
    unreadable: UnreadableCount {
      confirmed: count_confirmed(:unreadable, samples),
      corrected: estimate_verdict(:unreadable, samples),
    },
  }
}

// Returns each species that was predicted or seen, in order.
pub fn species_in(samples: [Sample]) -> List<Species> {
  claim every name: Species { result.has(name) == has_species(samples, name) }

  var names = Set<Species>()
  for at, sample in samples {
    invariant every name: Species { names.has(name) == has_species(samples[..at], name) }

    if sample.group.key.predicted is :animal(name) { names.add(name) }
    verdicts = sample.pilot + sample.follow_up
    spec before = names
    for done, verdict in verdicts {
      invariant every name: Species {
        names.has(name) == (before.has(name) or verdicts[..done].has(:shows(:animal(name))))
      }

      if verdict is :shows(:animal(name)) { names.add(name) }
    }
  }

  names.keys().sorted()
}

fn count_label(label: Label, samples: [Sample]) -> LabelCount {
  claim is_label_total_of(result, label, samples)

  labeled = samples.filter(sample => sample.group.key.predicted == label)
  LabelCount {
    predicted: labeled.sum(sample => sample.group.photos),
    confirmed: count_confirmed(:shows(label), samples),
    corrected: estimate_verdict(:shows(label), samples),
    accuracy: accuracy_in(labeled),
  }
}

// Counts the checks that got this verdict.
fn count_confirmed(wanted: Verdict, samples: [Sample]) -> Size {
  claim result == confirmed_in(samples, wanted)

  samples.sum(sample => {
    tally_verdict(wanted, sample.pilot).hits + tally_verdict(wanted, sample.follow_up).hits
  })
}

// Estimates how many photos would get this verdict.
fn estimate_verdict(wanted: Verdict, samples: [Sample]) -> Estimate {
  estimate_count(strata_of(wanted, samples))
}

// Returns the samples as strata whose hits are the checks that got this verdict.
pub fn strata_of(wanted: Verdict, samples: [Sample]) -> List<Stratum> {
  samples.map(sample => sample.stratum(verdicts => tally_verdict(wanted, verdicts)))
}

fn accuracy_in(samples: [Sample]) -> Estimate? {
  estimate_share(samples.map(sample => {
    sample.stratum(verdicts => tally_accuracy(sample.group.key.predicted, verdicts))
  }))
}

fn tally_verdict(wanted: Verdict, verdicts: [Verdict]) -> Tally {
  // **An unreadable photo doesn't count toward any label,** including "no animal".
  claim if wanted is :shows(_) {
    result.hits + verdicts.count_of(:unreadable) <= verdicts.size
  }

  claim result.hits == verdicts.count_of(wanted) and result.hits + result.misses == verdicts.size

  hits = verdicts.count(verdict => verdict == wanted)
  Tally { hits, misses: verdicts.size - hits }
}

fn tally_accuracy(predicted: Label, verdicts: [Verdict]) -> Tally {
  // **An unreadable photo makes its label neither right nor wrong.**
  claim result.hits == verdicts.count_of(:shows(predicted))
  claim result.misses == verdicts.count(verdict => verdict is :shows(label) and label != predicted)

  hits = verdicts.count(verdict => verdict == :shows(predicted))
  left_out = verdicts.count(verdict => verdict is :unreadable)
  Tally { hits, misses: verdicts.size - hits - left_out, left_out }
}

// True if the exact numbers are the totals of these samples.
pub spec fn is_total_of(found: PartReport, samples: [Sample]) -> Bool {
  found.photos == samples.sum(sample => sample.group.photos)
    and found.checks == samples.sum(sample => sample.checks())
    and found.unreadable.confirmed == confirmed_in(samples, :unreadable)
    and is_label_total_of(found.no_animal, :no_animal, samples)
    and every name, count in found.species { is_label_total_of(count, :animal(name), samples) }
}

pub spec fn is_label_total_of(count: LabelCount, label: Label, samples: [Sample]) -> Bool {
  count.predicted == predicted_in(samples, label)
    and count.confirmed == confirmed_in(samples, :shows(label))
}
