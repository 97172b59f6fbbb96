// How a budget is spent: a pilot of the same size in every group, and then one follow-up round.

import ./allocation { Demand, allocate }
import ./sampler { Verdict }

// The choices that a survey is made from. A group with fewer photos than the pilot or the minimum
// asks for is checked in full.
pub data Plan {
  // The number of checks to request in all, including the pilot's.
  budget: Size,
  // The checks that each group gets in the pilot. It takes two to see any disagreement.
  pilot_per_group: Size,
  // The fewest checks that a group gets in both rounds together. It has to be more than the pilot,
  // since the estimates need every group to be in the follow-up too.
  minimum_per_group: Size,
  // The same seed, photos and verdicts give the same draws.
  seed: u64,
} where 1 <= pilot_per_group < minimum_per_group

// Why a budget was refused.
pub type Refusal =
  | no_photos
  // It takes this many checks to give every group its minimum.
  | budget_too_small(needed: Size)
  // There are only this many photos, and none is requested twice.
  | budget_too_large(photos: Size)

Refusal is Shown {
  fn text(self) -> Text {
    match self {
      :no_photos => "there are no photos to check"
      :budget_too_small(needed) => "it takes {needed} checks to give every group its minimum"
      :budget_too_large(photos) => "the budget is more than the {photos} photos that there are"
    }
  }
}

// True if the whole budget can be spent on groups of these sizes, with each getting its minimum.
pub spec fn Plan.fits(self, sizes: [Size]) -> Bool {
  sizes.sum(size => min(size, @minimum_per_group)) <= @budget <= sizes.sum()
}

pub fn Plan.check_budget(self, sizes: [Size]) fails Refusal {
  claim succeeds == (sizes.sum() > 0 and @fits(sizes))

  photos = sizes.sum()
  needed = sizes.sum(size => min(size, @minimum_per_group))
  if photos == 0 { fail :no_photos }
  if @budget < needed { fail :budget_too_small(needed) }
  if @budget > photos { fail :budget_too_large(photos) }
}

pub fn Plan.pilot_checks(self, size: Size) -> Size { min(size, @pilot_per_group) }

// A budget that covers the minimums has room, after the pilot, for what any one group still lacks.
pub proof fn pilot_leaves_enough(plan: Plan, sizes: [Size]) {
  claim every size in sizes {
    sizes.sum(each => plan.pilot_checks(each))
        + min(size, plan.minimum_per_group)
        - plan.pilot_checks(size)
      <= sizes.sum(each => min(each, plan.minimum_per_group))
  }
}

// Divides the checks that the pilot leaves, in proportion to each group's size times its
// variability.
pub fn Plan.follow_up_checks(self, sizes: [Size], variabilities: [F64]) -> List<Size> {
  require variabilities.size == sizes.size
  proved require @fits(sizes)
  claim result.size == sizes.size
  claim sizes.sum(size => @pilot_checks(size)) + result.sum() == @budget
  claim every at, size in sizes {
    min(size, @minimum_per_group) <= @pilot_checks(size) + result[at] <= size
  }

  var demands = List<Demand>()
  for at, size in sizes {
    pilot = @pilot_checks(size)
    demands.push(Demand {
      least: min(size, @minimum_per_group) - pilot,
      most: size - pilot,
      weight: F64(size) * variabilities[at],
    })
  }

  allocate(@budget - sizes.sum(size => @pilot_checks(size)), demands)
}

// Returns the standard deviation of a group's verdicts, over all the answers that they could be.
// That's the square root of the chance that two of them differ.
//
// A few verdicts that agree don't show that the rest would, so one more is imagined that differs
// from them all. Otherwise a huge group with a lucky pilot would get no more than its minimum.
pub fn variability(verdicts: [Verdict]) -> F64 {
  total = F64(verdicts.size + 1)
  var agreeing_pairs = 1.0
  for _, alike in verdicts.group_by(verdict => verdict) {
    agreeing_pairs += F64(alike.size).powi(2)
  }

  (1.0 - agreeing_pairs / (total * total)).sqrt()
}
