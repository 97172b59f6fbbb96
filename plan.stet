// How a budget is spent: a pilot of the same size in every group, and then one follow-up round.

import ./allocation { Demand, allocate }
import ./catalog { Label }
import ./sampler { Pool, Verdict, has_label }

// The choices that a survey is made from. A group with fewer photos than the pilot or the minimum
// asks for is checked in full.
pub data Plan {
  // The number of checks to request in all, including the pilot's.
  budget: Size,
  // The checks that each group gets in the pilot. It takes two to see any disagreement.
  pilot_per_group: Size,
  // The fewest checks that a group gets in both rounds together. It has to be more than the pilot,
  // since the estimates need every group to be in the follow-up too.
  minimum_per_group: Size,
  // The same seed, photos and verdicts give the same draws.
  seed: u64,
  // Every photo with one of these predicted labels is checked, out of the same budget: its group's
  // minimum is all of its photos. Their order doesn't matter, and nor do repeats.
  check_in_full: List<Label> = [],
} where 1 <= pilot_per_group < minimum_per_group

// True if the plans differ in no more than the order and repeats of their lists.
pub fn Plan.is_same_as(self, other: Plan) -> Bool {
  claim result
    == (@budget == other.budget
      and @pilot_per_group == other.pilot_per_group
      and @minimum_per_group == other.minimum_per_group
      and @seed == other.seed
      and (every label in @check_in_full { other.check_in_full.has(label) })
      and (every label in other.check_in_full { @check_in_full.has(label) }))

  Plan { ..self, check_in_full: [] } == Plan { ..other, check_in_full: [] }
    and Set.of(@check_in_full) == Set.of(other.check_in_full)
}

// Why a survey wasn't started.
pub type Refusal =
  | no_photos
  // It takes this many checks to give every group its minimum, which for a listed label is all of
  // its photos.
  | budget_too_small(needed: Size)
  // There are only this many photos, and none is requested twice.
  | budget_too_large(photos: Size)
  // The plan lists this label to check in full, and no photo has it.
  | unknown_label(Label)

Refusal is Shown {
  fn text(self) -> Text {
    match self {
      :no_photos => "there are no photos to check"
      :budget_too_small(needed) => "it takes {needed} checks to give every group its minimum"
      :budget_too_large(photos) => "the budget is more than the {photos} photos that there are"
      :unknown_label(label) => label.unknown_message()
    }
  }
}

// The fewest checks that a group may get in both rounds together.
pub spec fn Plan.minimum_of(self, pool: Pool) -> Int {
  if @check_in_full.has(pool.key.predicted) {
    pool.size
  } else {
    min(pool.size, @minimum_per_group)
  }
}

fn Plan.minimums(self, pools: [Pool]) -> List<Size> {
  claim result.size == pools.size and every at, pool in pools { result[at] == @minimum_of(pool) }

  // The list may be long, so it isn't searched for each group.
  listed = Set.of(@check_in_full)
  pools.map(pool => {
    if listed.has(pool.key.predicted) { pool.size } else { min(pool.size, @minimum_per_group) }
  })
}

// True if the whole budget can be spent on these groups, with each getting its minimum.
pub spec fn Plan.fits(self, pools: [Pool]) -> Bool {
  pools.sum(pool => @minimum_of(pool)) <= @budget <= pools.sum(pool => pool.size)
}

pub fn Plan.check(self, pools: [Pool]) fails Refusal {
  spec has_photos = pools.sum(pool => pool.size) > 0
  spec knows_labels = every label in @check_in_full { has_label(pools, label) }

  claim succeeds == (has_photos and knows_labels and @fits(pools))
  claim (fails :no_photos) == not has_photos
  claim (fails :unknown_label(_)) == (has_photos and not knows_labels)
  claim if fails :unknown_label(label) { @check_in_full.has(label) and not has_label(pools, label) }
  claim if fails :budget_too_small(least) { least == pools.sum(pool => @minimum_of(pool)) }

  photos = pools.sum(pool => pool.size)
  if photos == 0 { fail :no_photos }

  // A slip in a name would otherwise leave its photos unchecked. It's refused ahead of the budget,
  // since mending it changes how many checks are needed.
  predicted = Set.of(pools.map(pool => pool.key.predicted))
  unknown = @check_in_full.filter(label => not predicted.has(label))
  if unknown.min_by(label => label.stable_key()) is some(label) { fail :unknown_label(label) }

  needed = @minimums(pools).sum()
  if @budget < needed { fail :budget_too_small(needed) }
  if @budget > photos { fail :budget_too_large(photos) }
}

pub fn Plan.pilot_checks(self, size: Size) -> Size { min(size, @pilot_per_group) }

// A budget that covers the minimums has room, after the pilot, for what any one group still lacks.
pub proof fn pilot_leaves_enough(plan: Plan, pools: [Pool]) {
  claim every pool in pools {
    pools.sum(each => plan.pilot_checks(each.size))
        + plan.minimum_of(pool)
        - plan.pilot_checks(pool.size)
      <= pools.sum(each => plan.minimum_of(each))
  }
}

// Divides the checks that the pilot leaves, in proportion to each group's size times its
// variability.
pub fn Plan.follow_up_checks(self, pools: [Pool], variabilities: [F64]) -> List<Size> {
  require variabilities.size == pools.size
  proved require @fits(pools)
  claim result.size == pools.size
  claim pools.sum(pool => @pilot_checks(pool.size)) + result.sum() == @budget
  claim every at, pool in pools {
    @minimum_of(pool) <= @pilot_checks(pool.size) + result[at] <= pool.size
  }

  minimums = @minimums(pools)
  var demands = List<Demand>()
  for at, pool in pools {
    pilot = @pilot_checks(pool.size)
    demands.push(Demand {
      least: minimums[at] - pilot,
      most: pool.size - pilot,
      weight: F64(pool.size) * variabilities[at],
    })
  }

  allocate(@budget - pools.sum(pool => @pilot_checks(pool.size)), demands)
}

// Returns the standard deviation of a group's verdicts, over all the answers that they could be.
// That's the square root of the chance that two of them differ.
//
// A few verdicts that agree don't show that the rest would, so one more is imagined that differs
// from them all. Otherwise a huge group with a lucky pilot would get no more than its minimum.
pub fn variability(verdicts: [Verdict]) -> F64 {
  total = F64(verdicts.size + 1)
  var agreeing_pairs = 1.0
  for _, alike in verdicts.group_by(verdict => verdict) {
    agreeing_pairs += F64(alike.size).powi(2)
  }

  (1.0 - agreeing_pairs / (total * total)).sqrt()
}
