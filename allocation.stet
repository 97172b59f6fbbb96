// Divides a number of checks among groups, in proportion to their weights and within their limits.

// What one group may be given, and how strong its claim on the checks is.
pub data Demand { least: Size, most: Size, weight: F64 } where least <= most

// The variance that a group's next check would remove.
data Bid { group: Size, gain: F64 }

// Returns each group's number of checks.
//
// After each group has its least, the checks are handed out one at a time, each to the group where
// it removes the most variance. So nothing is rounded, and no other division within the limits has
// a smaller sum of weight² / checks. This is Neyman's allocation, made exact as in Wright (2012).
pub fn allocate(checks: Size, demands: [Demand]) -> List<Size> {
  proved require demands.sum(demand => demand.least) <= checks
  proved require checks <= demands.sum(demand => demand.most)
  claim never panics
  claim result.size == demands.size and result.sum() == checks
  claim every at, demand in demands { demand.least <= result[at] <= demand.most }

  var given = demands.map(demand => demand.least)
  reserved = demands.sum(demand => demand.least)

  // Each group with room for another check has one bid.
  var bids = Heap<Bid>()
  for group, demand in demands {
    invariant are_bids_of(bids.items(), demands[..group], given)

    if demand.bid(group, demand.least) is some(bid) { bids.push(bid, outbids) }
  }

  for spent in reserved..checks {
    invariant given.size == demands.size and given.sum() == spent
    invariant are_bids_of(bids.items(), demands, given)

    Bid { group, .. } = bids.pop(outbids) else panic("there's room for every check")
    given[group] += 1
    if demands[group].bid(group, given[group]) is some(bid) { bids.push(bid, outbids) }
  }

  given
}

spec fn are_bids_of(bids: [Bid], demands: [Demand], given: [Size]) -> Bool {
  (every bid in bids { bid.group < demands.size }) and every group, demand in demands {
    bids.count(bid => bid.group == group) == if given[group] < demand.most { 1 } else { 0 }
  }
}

// Returns a group's bid for one more check, or none if it's full.
fn Demand.bid(self, group: Size, given: Size) -> Bid? {
  if given >= @most { return none }
  Bid { group, gain: variance_removed(@weight, given) }
}

// A tie goes to the first group.
fn outbids(bid: Bid, other: Bid) -> Bool {
  bid.gain > other.gain or (bid.gain == other.gain and bid.group < other.group)
}

// A group with n checks adds weight² / n to the variance. This is how much less it adds with n + 1.
fn variance_removed(weight: F64, checks: Size) -> F64 {
  if checks == 0 { return F64.infinity() }
  weight * weight / (F64(checks) * (F64(checks) + 1.0))
}
