// Gathers each group's verdicts, and decides how many of its photos each round stands for.

import ./catalog { GroupKey, Label, Species }
import ./estimate { Peers, Stratum, Tally, peers_of }
import ./plan { Plan }
import ./report { GroupReport }
import ./sampler { Draw, Pool, Sampler, Verdict, are_verdicts_in }

// A group and its verdicts.
pub type Sample {
  pub readonly group: GroupReport,
  pub readonly pilot: List<Verdict>,
  pub readonly follow_up: List<Verdict>,
  // The photos that the pilot ceded to the follow-up.
  ceded: Size,
  // The peers of a follow-up of one check. They're kept because every species' estimate needs them.
  peers: Peers<List<Verdict>>?,
}

pub fn Sample.new(
  take group: GroupReport,
  take pilot: List<Verdict>,
  take follow_up: List<Verdict>,
  ceded: Size,
) -> Sample {
  peers = peers_of(pilot, follow_up)
  Sample { group, pilot, follow_up, ceded, peers }
}

// Returns every group's sample. A part has to be chosen from these, since how many photos a pilot
// stands for depends on the whole network's plan.
pub fn samples_of(plan: Plan, sampler: Sampler) -> List<Sample> {
  proved require plan.fits(sampler.pools)
  claim are_of_pools(result, sampler.pools) and have_verdicts_of(result, sampler.draws.values())
  claim every sample in result {
    sample.group.pilot_checks == sample.pilot.size
      and sample.group.follow_up_checks == sample.follow_up.size
  }

  spec follow_ups_by_size =
    plan.follow_up_checks(sampler.pools, List.filled(sampler.pools.size, 1.0))
  claim every at, sample in result { sample.cedes_only_for_room(follow_ups_by_size[at]) }

  (pilots, follow_ups) = (sampler.verdicts(:pilot), sampler.verdicts(:follow_up))

  // These are the follow-ups that there would be if all the pilots had looked alike.
  by_size_alone = plan.follow_up_checks(sampler.pools, List.filled(sampler.pools.size, 1.0))

  var samples = List<Sample>()
  for at, pool in sampler.pools {
    (pilot, follow_up) = (pilots[at], follow_ups[at])
    (pilot_covers, ceded) = pilot_share(pool.size, pilot.size, by_size_alone[at], follow_up.size)
    group = GroupReport {
      key: pool.key,
      photos: pool.size,
      pilot_checks: pilot.size,
      follow_up_checks: follow_up.size,
      pilot_covers,
    }

    samples.push(Sample.new(group, pilot, follow_up, ceded))
  }

  samples
}

// Returns how many of a group's photos its pilot stands for, and how many more it cedes.
//
// Its due is its share of the checks that the group would get by size alone, since a share that
// depended on the verdicts would bias the estimates. It gives way only to the follow-up's own
// photos, so a full check gives an exact count.
fn pilot_share(size: Size, pilot: Size, by_size_alone: Size, follow_up: Size) -> (Size, Size) {
  require pilot >= 1, pilot + by_size_alone <= size, pilot + follow_up <= size

  spec covers = result.0
  spec ceded = result.1
  spec both_rounds = pilot + by_size_alone

  // Each round stands for at least its own photos, and the due doesn't depend on the follow-up.
  claim pilot <= covers <= size - follow_up
  claim (covers + ceded) * both_rounds <= size * pilot < (covers + ceded + 1) * both_rounds

  // **The exception to rule 6 is bounded.** A pilot cedes photos only when the follow-up is left
  // standing for just its own, and never more than the checks that the verdicts added.
  claim ceded == 0 or covers + follow_up == size
  claim ceded <= max(follow_up - by_size_alone, 0)

  due = size * pilot / (pilot + by_size_alone)
  room = size - follow_up
  (min(due, room), max(due - room, 0))
}

// Returns the sample as the estimates take it, with each list of verdicts counted by `tally`.
pub fn Sample.stratum(self, tally: fn([Verdict]) -> Tally) -> Stratum {
  Stratum {
    size: @group.photos,
    pilot_covers: @group.pilot_covers,
    pilot: tally(@pilot),
    follow_up: tally(@follow_up),
    ceded: @ceded,
    peers: @peers.map(peers => {
      Peers { commoner: tally(peers.commoner), as_common: tally(peers.as_common) }
    }),
  }
}

// The rest of this file defines the terms that claims use about samples.

// True if the pilot's due comes from the follow-up that its group would get by size alone, and it
// ceded only what the real one needed.
spec fn Sample.cedes_only_for_room(self, by_size_alone: Int) -> Bool {
  (photos, pilot, follow_up) = (@group.photos, @group.pilot_checks, @group.follow_up_checks)
  due = @group.pilot_covers + @ceded
  due * (pilot + by_size_alone) <= photos * pilot < (due + 1) * (pilot + by_size_alone)
    and (@ceded == 0 or @group.pilot_covers + follow_up == photos)
    and @ceded <= max(follow_up - by_size_alone, 0)
}

// True if each sample has the key and size of the pool at its position.
pub spec fn are_of_pools(samples: [Sample], pools: [Pool]) -> Bool {
  samples.size == pools.size and every at, sample in samples {
    sample.group.key == pools[at].key and sample.group.photos == pools[at].size
  }
}

// True if each sample has the verdicts of the draws from the group at its position.
pub spec fn have_verdicts_of(samples: [Sample], draws: [Draw]) -> Bool {
  (every draw in draws { draw.group < samples.size }) and every at, sample in samples {
    are_verdicts_in(draws, at, :pilot, sample.pilot)
      and are_verdicts_in(draws, at, :follow_up, sample.follow_up)
  }
}

// True if the species was predicted or seen.
pub spec fn has_species(samples: [Sample], name: Species) -> Bool {
  samples.any(
    sample => sample.group.key.predicted == :animal(name)
      or sample.pilot.has(:shows(:animal(name)))
      or sample.follow_up.has(:shows(:animal(name)))
  )
}

pub spec fn Sample.checks(self) -> Int { @pilot.size + @follow_up.size }

pub spec fn Sample.confirms(self, verdict: Verdict) -> Int {
  @pilot.count_of(verdict) + @follow_up.count_of(verdict)
}

pub spec fn keys_of(samples: [Sample]) -> [GroupKey] { samples.map(sample => sample.group.key) }

pub spec fn predicted_in(samples: [Sample], label: Label) -> Int {
  samples.sum(sample => if sample.group.key.predicted == label { sample.group.photos } else { 0 })
}

pub spec fn confirmed_in(samples: [Sample], verdict: Verdict) -> Int {
  samples.sum(sample => sample.confirms(verdict))
}
