// Draws photos from their groups without replacement, and keeps the record of draws and verdicts.

import random
import ./catalog { Catalog, GroupKey, Label, PhotoId, counted }

// A volunteer's answer. An unreadable photo has no label, so it can't be mistaken for `no_animal`.
pub type Verdict = shows(Label) | unreadable

pub type Round = pilot | follow_up

// A photo that was requested.
pub data Draw {
  photo: PhotoId,
  // The position of the photo's group in the report's `groups`.
  group: Size,
  round: Round,
  // This is none until a volunteer has answered.
  verdict: Verdict?,
}

pub spec fn Draw.is_in(self, group: Int, round: Round) -> Bool {
  @group == group and @round == round
}

// Why a verdict wasn't recorded.
pub type BadVerdict = not_requested(PhotoId) | already_answered(PhotoId)

BadVerdict is Shown {
  fn text(self) -> Text {
    match self {
      :not_requested(photo) => "photo {photo} wasn't requested"
      :already_answered(photo) => "photo {photo} already has a verdict"
    }
  }
}

// What's left to draw from a group that has `size` photos in all.
pub data Pool { key: GroupKey, size: Size, undrawn: List<PhotoId> }

pub spec fn has_label(pools: [Pool], label: Label) -> Bool {
  pools.any(pool => pool.key.predicted == label)
}

pub type Sampler {
  rng: random.Rng,
  pub readonly pools: List<Pool>,
  // These are in the order that they were drawn.
  pub readonly draws: Map<PhotoId, Draw>,
  // The catalog as it was when the sampler was made.
  pub readonly catalog: ProofOnly<Catalog>,
}
  claim is_consistent(@pools, @draws)
  // The pools are the catalog's groups, and each photo stays with its own.
  claim @pools.all_distinct(pool => pool.key) and @pools.sum(pool => pool.size) == @catalog.ids.size
  claim every key, _ in @catalog.members { @pools.any(pool => pool.key == key) }
  claim every pool in @pools {
    0 < pool.size == @catalog.photos_in(pool.key).size
      and every id in pool.undrawn { @catalog.photos_in(pool.key).has(id) }
  }
  // A photo leaves its pool only for the record.
  claim every pool in @pools {
    every id in @catalog.photos_in(pool.key) { pool.undrawn.has(id) or @draws.has(id) }
  }
  claim every id, draw in @draws {
    draw.group < @pools.size and @catalog.photos_in(@pools[draw.group].key).has(id)
  }

spec fn is_consistent(pools: [Pool], draws: Map<PhotoId, Draw>) -> Bool {
  // A photo is in one place at most, so one that has been drawn can't be drawn again.
  (every id: PhotoId {
    copies_left(pools, id) <= if draws.has(id) { 0 } else { 1 }
  })
    and (every id, draw in draws { draw.photo == id and draw.group < pools.size })
    and (every group, pool in pools { drawn_from(draws, group) + pool.undrawn.size == pool.size })
}

spec fn copies_left(pools: [Pool], id: PhotoId) -> Int {
  pools.sum(pool => pool.undrawn.count_of(id))
}

pub spec fn drawn_from(draws: Map<PhotoId, Draw>, group: Int) -> Int {
  draws.values().count(draw => draw.group == group)
}

pub spec fn piloted(draws: Map<PhotoId, Draw>, group: Int) -> Int {
  draws.values().count(draw => draw.is_in(group, :pilot))
}

pub fn Sampler.new(catalog: Catalog, seed: u64) -> Sampler {
  claim result.draws.size == 0 and identical(result.catalog, catalog)
  claim result.pools.sum(pool => pool.size) == catalog.ids.size
  claim every label: Label { has_label(result.pools, label) == catalog.predicts(label) }
  claim every limit: Size, exempt: List<Label> {
    result.pools.sum(pool => counted(pool.key, pool.size, limit, exempt))
      == catalog.photos_within(limit, exempt)
  }

  pools = catalog.groups().map(group => {
    Pool { key: group.key, size: group.photos.size, undrawn: group.photos }
  })

  Sampler { rng: random.new(seed), pools, draws: Map(), catalog: proof_only(catalog) }
}

// True if the groups are the same, apart from what's left in them.
pub spec fn same_groups(before: [Pool], after: [Pool]) -> Bool {
  after.size == before.size
    and every at, pool in before { after[at].key == pool.key and after[at].size == pool.size }
}

// True if `after` has all of `before`, untouched, and an unanswered draw for each of `photos`, and
// nothing else. None of `photos` was drawn before, and none is listed twice.
pub spec fn adds_draws(
  before: Map<PhotoId, Draw>,
  after: Map<PhotoId, Draw>,
  photos: [PhotoId],
) -> Bool {
  after.size == before.size + photos.size and every id: PhotoId {
    photos.count_of(id) == (if after.has(id) and not before.has(id) { 1 } else { 0 })
      and (if before.has(id) { after.get(id) == before.get(id) })
      and (if after.has(id) and not before.has(id) { after[id].verdict is none })
  }
}

// Draws each group's quota at random, and returns the photos.
pub fn Sampler.draw_round(edit self, round: Round, quotas: [Size]) -> List<PhotoId> {
  proved require quotas.size == @pools.size
  proved require every group, quota in quotas { quota <= @pools[group].undrawn.size }
  claim result.size == quotas.sum() and adds_draws(old @draws, @draws, result)
  claim same_groups(old @pools, @pools) and identical(@catalog, old @catalog)
  claim every group, quota in quotas {
    @pools[group].undrawn.size == (old @pools)[group].undrawn.size - quota
  }

  claim every group, quota in quotas {
    piloted(@draws, group) == piloted(old @draws, group) + if round is :pilot { quota } else { 0 }
  }

  var photos = List<PhotoId>()
  for group, quota in quotas {
    invariant photos.size == quotas[..group].sum() and adds_draws(old @draws, @draws, photos)
    invariant every at, pool in old @pools {
      @pools[at].undrawn.size == pool.undrawn.size - if at < group { quotas[at] } else { 0 }
    }

    invariant every at, _ in quotas {
      piloted(@draws, at)
        == piloted(old @draws, at) + if round is :pilot and at < group { quotas[at] } else { 0 }
    }

    spec pools_before = @pools
    spec draws_before = @draws
    for drawn in 0..quota {
      invariant photos.size == quotas[..group].sum() + drawn
      invariant adds_draws(old @draws, @draws, photos)
      invariant every at, pool in pools_before {
        @pools[at].undrawn.size == pool.undrawn.size - if at == group { drawn } else { 0 }
      }

      invariant every at, _ in quotas {
        piloted(@draws, at)
          == piloted(draws_before, at) + if round is :pilot and at == group { drawn } else { 0 }
      }

      photos.push(@draw_one(round, group))
    }
  }

  // The groups are mixed, so that a tired volunteer's mistakes don't all fall on one of them.
  @rng.shuffle(edit photos)
  photos
}

fn Sampler.draw_one(edit self, round: Round, group: Size) -> PhotoId {
  proved require group < @pools.size and @pools[group].undrawn.size > 0
  claim not (old @draws).has(result) and @draws.size == old @draws.size + 1
  claim @draws.get(result) == Draw { photo: result, group, round, verdict: none }
  claim every other: PhotoId {
    other == result or @draws.get(other) == (old @draws).get(other)
  }

  claim same_groups(old @pools, @pools) and identical(@catalog, old @catalog)
  claim every at, pool in old @pools {
    @pools[at].undrawn.size == pool.undrawn.size - if at == group { 1 } else { 0 }
  }

  claim every at, _ in @pools {
    piloted(@draws, at)
      == piloted(old @draws, at) + if round is :pilot and at == group { 1 } else { 0 }
  }

  at = @rng.below(@pools[group].undrawn.size)
  photo = @pools[group].undrawn.swap_remove(at)
  @draws[photo] = Draw { photo, group, round, verdict: none }
  photo
}

// Keeps the first verdict on a photo that was drawn. Any other is refused, and changes nothing.
pub fn Sampler.record(edit self, photo: PhotoId, verdict: Verdict) fails BadVerdict {
  claim succeeds == ((old @draws).get(photo) is some(draw) and draw.verdict is none)
  claim if succeeds { @draws.get(photo) == Draw { ..(old @draws)[photo], verdict } }
  claim if fails { identical(self, old self) }
  claim every other: PhotoId {
    other == photo or @draws.get(other) == (old @draws).get(other)
  }

  claim identical(@pools, old @pools) and @draws.size == old @draws.size
  claim identical(@catalog, old @catalog)
  claim every at, _ in @pools { piloted(@draws, at) == piloted(old @draws, at) }

  edit draw = @draws.get(photo) else fail :not_requested(photo)
  if draw.verdict is not none { fail :already_answered(photo) }
  draw.verdict = verdict
}

pub spec fn answered_in(draws: [Draw], group: Int, round: Round) -> Int {
  draws.count(draw => draw.is_in(group, round) and draw.verdict is not none)
}

spec fn times_given(draws: [Draw], group: Int, round: Round, verdict: Verdict) -> Int {
  draws.count(draw => draw.is_in(group, round) and draw.verdict == verdict)
}

// True if `verdicts` are just those that one round's draws in one group were given.
pub spec fn are_verdicts_in(draws: [Draw], group: Int, round: Round, verdicts: [Verdict]) -> Bool {
  verdicts.size == answered_in(draws, group, round) and every verdict: Verdict {
    verdicts.count_of(verdict) == times_given(draws, group, round, verdict)
  }
}

// Returns each group's verdicts so far from one round.
pub fn Sampler.verdicts(self, round: Round) -> List<List<Verdict>> {
  claim result.size == @pools.size
  claim every group, verdicts in result { are_verdicts_in(@draws.values(), group, round, verdicts) }

  var by_group = List.filled(@pools.size, List<Verdict>())
  for _, draw in @draws {
    invariant every group, verdicts in by_group {
      verdicts.size + answered_in(_rest.entry_list().map(entry => entry.value), group, round)
        == answered_in(@draws.values(), group, round)
    }

    invariant every group, verdicts in by_group {
      every verdict: Verdict {
        verdicts.count_of(verdict)
            + times_given(_rest.entry_list().map(entry => entry.value), group, round, verdict)
          == times_given(@draws.values(), group, round, verdict)
      }
    }

    if draw.round == round and draw.verdict is some(verdict) { by_group[draw.group].push(verdict) }
  }

  by_group
}
