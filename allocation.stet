// Divides a number of checks among groups, in proportion to their weights and within their limits.

// What one group may be given, and how strong its claim on the checks is.
pub data Demand { least: Size, most: Size, weight: F64 } where least <= most

// Returns each group's number of checks.
//
// After each group has its least, the checks are handed out one at a time, each to the group where
// it removes the most variance. So nothing is rounded, and no other division within the limits has
// a smaller sum of weight² / checks. This is Neyman's allocation, made exact as in Wright (2012).
pub fn allocate(checks: Size, demands: [Demand]) -> List<Size> {
  proved require demands.sum(demand => demand.least) <= checks
  proved require checks <= demands.sum(demand => demand.most)
  claim never panics
  claim result.size == demands.size and result.sum() == checks
  claim every at, demand in demands { demand.least <= result[at] <= demand.most }

  var given = demands.map(demand => demand.least)
  for spent in demands.sum(demand => demand.least)..checks {
    invariant given.size == demands.size and given.sum() == spent

    neediest = find_neediest(demands, given) else panic("there's room for every check")
    given[neediest] += 1
  }

  given
}

// Returns the group that gains most from one more check, or none if they're all full. A tie goes to
// the first.
fn find_neediest(demands: [Demand], given: [Size]) -> Size? {
  require given.size == demands.size
  claim if result is some(at) { at < demands.size and given[at] < demands[at].most }
  claim if result is none { demands.sum(demand => demand.most) <= given.sum() }

  var neediest: Size? = none, best_gain = 0.0
  for at, demand in demands {
    if given[at] >= demand.most { continue }
    gain = variance_removed(demand.weight, given[at])
    if neediest is none or gain > best_gain { (neediest, best_gain) = (at, gain) }
  }

  neediest
}

// A group with n checks adds weight² / n to the variance. This is how much less it adds with n + 1.
fn variance_removed(weight: F64, checks: Size) -> F64 {
  if checks == 0 { return F64.infinity() }
  weight * weight / (F64(checks) * (F64(checks) + 1.0))
}
