// Estimates a count, a share or a difference, and its uncertainty, from samples that were drawn in
// two rounds.
//
// The rounds aren't simply pooled. A pilot that found mistakes is diluted by a large follow-up, and
// one that found none isn't, so pooling hides mistakes, and more groups don't average that out.
// Instead each round stands for its own part of the group, whatever the pilot's verdicts were.

// An estimate and its uncertainty.
pub data Estimate {
  value: F64,
  // The typical size of the error, including any lean. This is 0 if the checks in each group all
  // agreed, so go by `low` and `high`, which allow for what the sample may have missed.
  standard_error: F64,
  // The ends of an approximate 95% interval.
  low: F64,
  high: F64,
}

// One round's checks in one group. Hits are what's being counted, and misses are the rest of what
// a share is taken of. Checks that are neither are `left_out`.
pub data Tally { hits: Size, misses: Size, left_out: Size = 0 }

fn Tally.checks(self) -> Int { @hits + @misses + @left_out }

// Errors are worked out by giving each photo a score, and asking how far off the estimate of the
// total score may be. A photo that's left out scores 0.
data Scores { hit: F64, miss: F64 }

// A count is its own total score.
const count_scores = Scores { hit: 1.0, miss: 0.0 }

// These total hits - share × (hits + misses). Dividing that total's error by the hits and misses
// gives the share's.
fn share_scores(share: F64) -> Scores { Scores { hit: 1.0 - share, miss: -share } }

// A follow-up of just one check has no spread of its own, so it's compared with its peers. Those
// are the pilot's checks with another verdict that's commoner than its own in both rounds together,
// or as common. A tally can't say which they are, since it lumps different verdicts together.
pub data Peers<T> { commoner: T, as_common: T }

// Returns none unless the follow-up is just one check.
pub fn peers_of<T: Key + Copy + Owned>(pilot: [T], follow_up: [T]) -> Peers<List<T>>? {
  [lone] = follow_up else return none

  others = pilot.filter(verdict => verdict != lone)
  own = 1 + pilot.size - others.size
  var peers = Peers { commoner: List<T>(), as_common: List<T>() }
  for _, alike in others.group_by(verdict => verdict) {
    if alike.size > own { peers.commoner.extend(alike) }
    if alike.size == own { peers.as_common.extend(alike) }
  }

  peers
}

// Both rounds in a group of `size` photos. The pilot stands for `pilot_covers` of them, and the
// follow-up for the rest. Each round stands for at least its own photos, and only a group that the
// pilot checked in full has no follow-up.
pub data Stratum {
  size: Size,
  pilot_covers: Size,
  pilot: Tally,
  follow_up: Tally,
  // How many more photos the pilot would stand for, if the follow-up had left room.
  ceded: Size = 0,
  // A follow-up of one check must have these, and no other may.
  peers: Peers<Tally>? = none,
}
  where 1 <= pilot.checks() <= pilot_covers <= size - follow_up.checks()
    and (follow_up.checks() >= 1 or pilot.checks() == size)
    and ceded <= follow_up.checks()
    and (peers is not none) == (follow_up.checks() == 1)

// 95% of a normal distribution is within this many standard deviations of its mean.
const z = 1.96

// Estimates how many of all the photos are hits.
pub fn estimate_count(strata: [Stratum]) -> Estimate {
  Count { value, least, most, errors } = count_of(strata)
  Estimate {
    value,
    standard_error: errors.standard_error(),
    low: max(value - errors.below().total(), least),
    high: min(value + errors.above().total(), most),
  }
}

// Estimates hits / (hits + misses) over all the photos. Returns none if no check found either.
pub fn estimate_share(strata: [Stratum]) -> Estimate? {
  totals = add_up(strata)
  whole = totals.hits + totals.misses
  if whole == 0.0 { return none }

  value = totals.hits / whole
  errors = errors_of(strata, share_scores(value))
  largest_whole = totals.seen_hits + totals.seen_misses + totals.unchecked
  least = totals.seen_hits / largest_whole
  most = (totals.seen_hits + totals.unchecked) / largest_whole
  Estimate {
    value,
    standard_error: errors.standard_error() / whole,
    low: max((totals.hits - errors.below().total()) / whole, least),
    high: min((totals.hits + errors.above().total()) / whole, most),
  }
}

// A count per unit of effort, to be compared with another.
pub type Rate {
  value: F64,
  // The two parts of its standard error. They're kept apart because two rates' leans can cancel.
  deviation: F64,
  lean: F64,
  // What it would be if none of the unchecked photos were hits, and if they all were.
  least: F64,
  most: F64,
  below: Reach,
  above: Reach,
}

pub fn estimate_rate(strata: [Stratum], effort: u64) -> Rate {
  require effort > 0

  Count { value, least, most, errors } = count_of(strata)
  units = F64(effort)
  Rate {
    value: value / units,
    deviation: errors.variance.sqrt() / units,
    lean: errors.lean / units,
    least: least / units,
    most: most / units,
    below: errors.below().within(value - least).per(units),
    above: errors.above().within(most - value).per(units),
  }
}

// Estimates the first rate minus the second. They mustn't share a group, since their errors are
// taken to be unrelated.
pub fn estimate_difference(first: Rate, second: Rate) -> Estimate {
  value = first.value - second.value
  var low = max(value - joint_reach(first.below, second.above), first.least - second.most)
  var high = min(value + joint_reach(first.above, second.below), first.most - second.least)

  // If one effort is vastly larger than the other, rounding can lose all of its uncertainty.
  if low == high and (first.least < first.most or second.least < second.most) {
    low = low.nextafter(-F64.infinity())
    high = high.nextafter(F64.infinity())
  }

  standard_error = first.deviation.hypot(second.deviation).hypot(first.lean - second.lean)
  Estimate { value, standard_error, low, high }
}

// Two draws are seldom both unlucky, so their margins add as squares, as in Newcombe's interval.
// The allowances aren't for luck, so they add in full.
fn joint_reach(one: Reach, other: Reach) -> F64 {
  one.margin.hypot(other.margin) + (one.whole_photo + other.whole_photo) + (one.lean + other.lean)
}

// How far an interval reaches to one side of its estimate.
data Reach {
  margin: F64,
  // One more photo is added, because counts are whole numbers. When few photos are left unchecked,
  // the margin could otherwise stop just short of a likely count, or show a count as certain.
  whole_photo: F64 = 1.0,
  // A lean adds up over the groups faster than the margin does, so it needs an allowance of its
  // own.
  lean: F64,
}

fn Reach.total(self) -> F64 { @margin + @whole_photo + @lean }

// Limits the allowances to the room that the checks leave, so that a count adds none to a
// difference on a side where it can't be wrong. Limiting the margin too would give under 95% for
// small parts.
fn Reach.within(self, room: F64) -> Reach {
  Reach { ..self, whole_photo: min(@whole_photo, room), lean: min(@lean, room) }
}

fn Reach.per(self, units: F64) -> Reach {
  Reach { margin: @margin / units, whole_photo: @whole_photo / units, lean: @lean / units }
}

// The estimated hits, and what they would be if none of the unchecked photos were hits, or all
// were.
data Count { value: F64, least: F64, most: F64, errors: Errors }

fn count_of(strata: [Stratum]) -> Count {
  totals = add_up(strata)
  Count {
    value: totals.hits,
    least: totals.seen_hits,
    most: totals.seen_hits + totals.unchecked,
    errors: errors_of(strata, count_scores),
  }
}

data Totals {
  // These are estimates for all the photos.
  hits: F64 = 0.0,
  misses: F64 = 0.0,
  // These are exact, so they limit what the truth can be.
  seen_hits: F64 = 0.0,
  seen_misses: F64 = 0.0,
  unchecked: F64 = 0.0,
}

fn add_up(strata: [Stratum]) -> Totals {
  var totals = Totals {}
  for stratum in strata {
    totals.add(stratum.pilot, stratum.pilot_covers)
    totals.add(stratum.follow_up, stratum.size - stratum.pilot_covers)
  }

  totals
}

// Adds a round that stands for `covered` photos.
fn Totals.add(edit self, tally: Tally, covered: Size) {
  if covered == 0 { return }

  checks = F64(tally.checks())
  unchecked = F64(covered) - checks
  @hits += F64(covered) * F64(tally.hits) / checks
  @misses += F64(covered) * F64(tally.misses) / checks
  @seen_hits += F64(tally.hits)
  @seen_misses += F64(tally.misses)
  @unchecked += unchecked
}

// How far off an estimate of the total score may be. If no pilot had ceded any photos it would have
// no bias, so its error is that other estimate's luck, plus its lean from there.
data Errors {
  // The variance of that other estimate. The ceded one's own is no guide, since it's the pilots
  // that disagree that cede, and so count for less.
  variance: F64 = 0.0,
  // How much higher the estimate is than that other one. On average this is the bias.
  lean: F64 = 0.0,
  steps: Steps = Steps {},
}

fn Errors.standard_error(self) -> F64 { @variance.sqrt().hypot(@lean) }

fn Errors.below(self) -> Reach {
  Reach { margin: margin(@variance, @steps.down), lean: max(@lean, 0.0) }
}

fn Errors.above(self) -> Reach {
  Reach { margin: margin(@variance, @steps.up), lean: max(-@lean, 0.0) }
}

fn errors_of(strata: [Stratum], scores: Scores) -> Errors {
  var errors = Errors {}

  // With every photo checked, the lean cancels the luck exactly.
  if strata.all(stratum => stratum.is_checked_in_full()) { return errors }

  for stratum in strata {
    errors.variance += stratum.variance(scores)
    errors.lean += stratum.lean(scores)
    errors.steps.allow_for(stratum.pilot, stratum.pilot_covers, scores)
    errors.steps.allow_for(stratum.follow_up, stratum.size - stratum.pilot_covers, scores)
  }

  errors
}

// Returns how far the luck of the draw may put the true total score from its estimate.
//
// A sample that happens to find too few of something rare also shows too little variance. So, as in
// Wilson's interval, this uses the variance that there would be at the interval's end, by solving
// margin² = z² (variance + step × margin). A species that was never seen then still gets an upper
// limit, of about four checks' worth of photos.
fn margin(variance: F64, step: F64) -> F64 {
  shift = z * z * step / 2.0
  shift + (z * z * variance + shift * shift).sqrt()
}

// How fast the variance may grow as the truth moves down from the estimate, toward more misses, and
// up, toward more hits. That's about as much as one check moves the estimate. What was overlooked
// could be in any round's photos, so each step is the largest of any round's.
data Steps { down: F64 = 0.0, up: F64 = 0.0 }

// Allows for a round that stands for `covered` photos.
fn Steps.allow_for(edit self, tally: Tally, covered: Size, scores: Scores) {
  if covered == 0 { return }

  Tally { hits, misses, left_out } = tally
  unchecked_per_check = (F64(covered) - F64(tally.checks())) / F64(tally.checks())
  @down = max(@down, unchecked_per_check * step_per_photo(misses, hits, left_out, scores.miss))
  @up = max(@up, unchecked_per_check * step_per_photo(hits, misses, left_out, scores.hit))
}

// Returns the step toward one kind of photo, hits or misses, for each unchecked photo that a check
// stands for. The round `found` so many of that kind, which has this `score`.
//
// Variance is greatest in an even mix, so more of a kind adds to it only while that kind is rare.
// Where it's already most of the checks, more would shrink it, and the sample's own is enough.
fn step_per_photo(found: Size, opposite: Size, left_out: Size, score: F64) -> F64 {
  // A photo that takes the place of one of the opposite kind moves the total by 1.
  if found <= opposite { return 1.0 }

  // If it's rare only beside the left-out photos too, it takes the place of a score of 0.
  if found <= opposite + left_out { return score.abs() }

  0.0
}

fn Stratum.is_checked_in_full(self) -> Bool { @pilot.checks() + @follow_up.checks() == @size }

fn Stratum.lean(self, scores: Scores) -> F64 {
  if @ceded == 0 { return 0.0 }
  F64(@ceded) * (@follow_up.mean(scores) - @pilot.mean(scores))
}

// The first term comes from which photos were in the pilot, and the second from which of the rest
// were in the follow-up. Both shrink to 0 as each round comes to be due just its own photos.
fn Stratum.variance(self, scores: Scores) -> F64 {
  if @is_checked_in_full() and @ceded == 0 { return 0.0 }

  (pilot, due) = (F64(@pilot.checks()), F64(@pilot_covers + @ceded))
  rest = F64(@size) - pilot
  pilot_factor = F64(@size) * (due - pilot).powi(2) / (rest * pilot)
  follow_up_factor = (F64(@size) - due).powi(2) * (1.0 / F64(@follow_up.checks()) - 1.0 / rest)
  pilot_factor * @pilot_spread(scores) + follow_up_factor * @follow_up_spread(scores)
}

// A pilot of one check has no spread of its own, so it uses that of both rounds. That's fair, since
// one verdict has no say in the follow-up's size.
fn Stratum.pilot_spread(self, scores: Scores) -> F64 {
  if @pilot.checks() >= 2 { return @pilot.spread(scores) }

  both = Tally {
    hits: @pilot.hits + @follow_up.hits,
    misses: @pilot.misses + @follow_up.misses,
    left_out: @pilot.left_out + @follow_up.left_out,
  }

  both.spread(scores)
}

// A follow-up of one check mustn't use the spread of both rounds. It's often that small just
// because the pilot agreed, and then the pilot shows too little of how the other photos differ.
//
// A spread is half the mean squared difference between two checks, so the lone check is paired with
// each of the pilot's. The two could as well have been drawn the other way round. Of those two
// draws, the pair counts in full in the one whose pilot agrees more, since that's the one that gets
// the smaller follow-up. On average this is exact if the pilot had no say, and otherwise errs high.
fn Stratum.follow_up_spread(self, scores: Scores) -> F64 {
  peers = @peers else return @follow_up.spread(scores)

  (lone, rest) = (@follow_up.mean(scores), F64(@size - @pilot.checks()))

  // A left-out score lies between a hit's and a miss's, so pairs with it understate their spread.
  for_left_out = F64(peers.commoner.left_out) * lone.powi(2) / (rest - 1.0)
  pairs =
    peers.commoner.squares_from(lone, scores) + peers.as_common.squares_from(lone, scores) / 2.0
  (pairs + for_left_out) / F64(@pilot.checks())
}

// Returns the sample variance of the checks' scores. It adds up squared differences between pairs,
// which rounding can't make negative. A hit and a miss always differ by 1.
fn Tally.spread(self, scores: Scores) -> F64 {
  (hits, misses, checks) = (F64(@hits), F64(@misses), F64(@checks()))
  with_left_out = F64(@left_out) * (hits * scores.hit.powi(2) + misses * scores.miss.powi(2))
  (hits * misses + with_left_out) / (checks * (checks - 1.0))
}

fn Tally.mean(self, scores: Scores) -> F64 {
  (F64(@hits) * scores.hit + F64(@misses) * scores.miss) / F64(@checks())
}

// Returns the sum of the squared differences between the checks' scores and `center`.
fn Tally.squares_from(self, center: F64, scores: Scores) -> F64 {
  F64(@hits) * (scores.hit - center).powi(2)
    + F64(@misses) * (scores.miss - center).powi(2)
    + F64(@left_out) * center.powi(2)
}
