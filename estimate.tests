fn is_near(actual: F64, expected: F64) -> Bool { (actual - expected).abs() < 1e-6 }

fn tally(hits: Size, misses: Size, left_out: Size = 0) -> Tally { Tally { hits, misses, left_out } }

type Check = hit | miss | left_out

fn Tally.list(self) -> List<Check> {
  List.filled(@hits, Check.hit)
    + List.filled(@misses, Check.miss)
    + List.filled(@left_out, Check.left_out)
}

fn tally_of(checks: [Check]) -> Tally {
  counts = Check.all.map(kind => checks.count(check => check == kind))
  tally(counts[0], counts[1], counts[2])
}

// A group whose misses all have the same verdict, which settles any peers.
fn stratum_of(size: Size, pilot_covers: Size, pilot: Tally, follow_up: Tally) -> Stratum {
  if follow_up.checks() != 1 { return Stratum { size, pilot_covers, pilot, follow_up } }

  peers = peers_of(pilot.list(), follow_up.list()).map(found => {
    Peers { commoner: tally_of(found.commoner), as_common: tally_of(found.as_common) }
  })

  Stratum { size, pilot_covers, pilot, follow_up, peers }
}

test "each round is scaled up to the photos that it stands for" {
  strata = [
    Stratum { size: 1000, pilot_covers: 200, pilot: tally(1, 3), follow_up: tally(5, 5) },
    Stratum { size: 3, pilot_covers: 3, pilot: tally(2, 1), follow_up: tally(0, 0) },
  ]

  expect estimate_count(strata).value == 50.0 + 400.0 + 2.0
}

test "a group that was checked in full has no uncertainty" {
  strata = [Stratum { size: 10, pilot_covers: 4, pilot: tally(1, 3), follow_up: tally(2, 2, 2) }]
  expect estimate_count(strata) == Estimate { value: 3.0, standard_error: 0.0, low: 3.0, high: 3.0 }
  expect estimate_share(strata)
    == Estimate { value: 0.375, standard_error: 0.0, low: 0.375, high: 0.375 }
}

test "what was never seen may still be there" {
  count = estimate_count([
    Stratum { size: 100_000, pilot_covers: 10_000, pilot: tally(0, 10), follow_up: tally(0, 90) },
  ])

  // The exact binomial limit for 0 of 100 is 3.62%.
  expect count.value == 0.0 and count.low == 0.0 and 3620.0 < count.high < 3900.0
}

// One group, in which each check stands for `weight` photos.
fn evenly(pilot: Tally, follow_up: Tally, weight: Size = 1000) -> Stratum {
  size = (pilot.checks() + follow_up.checks()) * weight
  stratum_of(size, pilot.checks() * weight, pilot, follow_up)
}

fn share_of(strata: [Stratum]) -> Estimate {
  estimate_share(strata) else panic("some were readable")
}

test "where every check agreed, the low end allows for mistakes that were missed" {
  strata = [evenly(tally(10, 0), tally(90, 0))]
  (count, share) = (estimate_count(strata), share_of(strata))

  // The exact binomial limit for 100 of 100 is 96.38%.
  expect count.value == 100_000.0 and count.high == 100_000.0 and 96_100.0 < count.low < 96_380.0
  expect share.value == 1.0 and share.high == 1.0 and 0.961 < share.low < 0.9638
}

test "a share's interval is close to the exact binomial one" {
  // These are Clopper and Pearson's limits for so many hits in 100.
  (hits, low, high) = each(
    (0, 0.0, 0.0362),
    (10, 0.0490, 0.1762),
    (30, 0.2124, 0.3998),
    (70, 0.6002, 0.7876),
    (90, 0.8238, 0.9510),
  )

  // Checks that are left out make no difference.
  half = tally(hits / 2, 50 - hits / 2, each(0, 50))
  share = share_of([evenly(half, half)])
  expect (share.low - low).abs() < 0.015 and (share.high - high).abs() < 0.015
}

test "the allowance for what was missed comes from the most thinly checked round" {
  (agreed, few) = (tally(50, 0), tally(5, 0))
  thick = evenly(agreed, agreed, weight: 11)
  thin = each(
    Stratum { size: 5555, pilot_covers: 5005, pilot: few, follow_up: agreed },
    Stratum { size: 5555, pilot_covers: 550, pilot: agreed, follow_up: few },
  )

  // One check stands for 1,000 unchecked photos there, and the allowance is 1.96² checks' worth,
  // plus one photo.
  count = estimate_count(each([thick, thin], [thin, thick]))
  expect is_near(count.value - count.low, 3841.6 + 1.0)
}

test "a group with no hits doesn't lower the low end" {
  common = evenly(tally(10, 0), tally(90, 0), weight: 10)
  absent = evenly(tally(0, 2), tally(0, 2))
  expect estimate_count([common, absent]).low == estimate_count([common]).low
}

test "a share can't pass what it would be if the unchecked photos were all hits, or all misses" {
  share =
    share_of([Stratum { size: 5, pilot_covers: 2, pilot: tally(1, 1), follow_up: tally(1, 0, 1) }])
  expect share.low == 2.0 / 4.0 and share.high == 3.0 / 4.0
}

type Few = Int where 0 <= it <= 6
type Rounds = List<(Few, Few, Few, Few)> where 1 <= it.size <= 6

test "counting the misses instead gives the mirror image" (rounds: Rounds) {
  var strata = List<Stratum>(), mirrored = List<Stratum>()
  for (hits, misses, later_misses, weight) in rounds {
    strata.push(evenly(tally(hits, misses + 1), tally(1, later_misses), 1 + weight * weight))
    mirrored.push(evenly(tally(misses + 1, hits), tally(later_misses, 1), 1 + weight * weight))
  }

  photos = F64(strata.sum(stratum => stratum.size))
  (count, rest) = (estimate_count(strata), estimate_count(mirrored))
  expect is_near(count.low + rest.high, photos) and is_near(count.high + rest.low, photos)

  // With nothing left out, a share is the count over the number of photos.
  share = share_of(strata)
  expect is_near(share.low * photos, count.low) and is_near(share.high * photos, count.high)
  expect is_near(share.standard_error * photos, count.standard_error)
}

test "a share leaves out the checks that are neither hits nor misses" {
  some_readable = Stratum {
    size: 80,
    pilot_covers: 40,
    pilot: tally(3, 1),
    follow_up: tally(0, 1, 3),
  }

  expect estimate_share([some_readable])?.value == 30.0 / 50.0

  none_readable = Stratum { ..some_readable, pilot: tally(0, 0, 4), follow_up: tally(0, 0, 4) }
  expect estimate_share([none_readable]) is none
  expect estimate_share([]) is none
}

test "with even weights, a share's standard error is the textbook's" {
  // These are 800 hits in 1,000 readable photos, from a group so large that its size doesn't count.
  half = tally(400, 100, 250)
  strata = [
    Stratum { size: 2_000_000_000, pilot_covers: 1_000_000_000, pilot: half, follow_up: half },
  ]
  share = estimate_share(strata) else panic("some were readable")
  expect (share.standard_error / (0.8 * 0.2 / 1000.0).sqrt() - 1.0).abs() < 0.001
}

// The chance that `checks` photos, drawn from `size` of which `hits` are hits, have `found` hits.
fn chance_of(found: Int, checks: Int, hits: Int, size: Int) -> F64 {
  ways(hits, found) * ways(size - hits, checks - found) / ways(size, checks)
}

fn ways(items: Int, chosen: Int) -> F64 {
  var product = 1.0
  for at in 0..chosen { product *= F64(items - at) / F64(at + 1) }
  product
}

test "over all possible samples, a count and its variance are right on average" {
  (size, hits, larger) = (40, each(0..=40), each(9, 36))
  pilot_covers = min(15, size - larger)
  var mean = 0.0, true_variance = 0.0, mean_variance = 0.0
  for in_pilot in 0..=3 {
    // As in a survey, a pilot that disagrees earns a larger follow-up.
    checks = if in_pilot is 0 | 3 { 2 } else { larger }
    for later in 0..=checks {
      chance =
        chance_of(in_pilot, 3, hits, size) * chance_of(later, checks, hits - in_pilot, size - 3)
      (pilot, follow_up) = (tally(in_pilot, 3 - in_pilot), tally(later, checks - later))
      count = estimate_count([Stratum { size, pilot_covers, pilot, follow_up }])
      mean += chance * count.value
      true_variance += chance * (count.value - F64(hits)).powi(2)
      mean_variance += chance * count.standard_error.powi(2)
    }
  }

  expect is_near(mean, F64(hits)) and is_near(mean_variance, true_variance)
}

type GroupSize = Int where 8 <= it <= 400
type Small = Int where 1 <= it <= 50

test "over all possible samples, at least 95% of intervals hold the truth" (
  size: GroupSize,
  few: Small,
) {
  // Either the follow-up has few photos, or it leaves few.
  checks = each(1, 5)
  rest = size - checks
  later_checks = each(min(few, rest), max(rest - few, 1))
  pilot_covers = size * checks / (checks + later_checks)

  for hits in 0..=size {
    var holding_count = 0.0, holding_share = 0.0
    for in_pilot in max(hits - rest, 0)..=min(hits, checks) {
      left = hits - in_pilot
      for later in max(later_checks - (rest - left), 0)..=min(left, later_checks) {
        chance =
          chance_of(in_pilot, checks, hits, size) * chance_of(later, later_checks, left, rest)
        (pilot, follow_up) =
          (tally(in_pilot, checks - in_pilot), tally(later, later_checks - later))
        strata = [stratum_of(size, pilot_covers, pilot, follow_up)]
        (count, share) = (estimate_count(strata), share_of(strata))
        if count.low <= F64(hits) <= count.high { holding_count += chance }
        if share.low <= F64(hits) / F64(size) <= share.high { holding_share += chance }
      }
    }

    expect holding_count >= 0.95 and holding_share >= 0.95
  }
}

// Every tally that so many checks of these photos could give, with its chance, unless that's tiny.
fn likely_tallies(photos: Tally, checks: Size) -> List<(F64, Tally)> {
  var tallies = List<(F64, Tally)>()
  for hits in 0..=min(photos.hits, checks) {
    with_hits = chance_of(hits, checks, photos.hits, photos.checks())
    if with_hits < 1e-6 { continue }
    for misses in 0..=min(photos.misses, checks - hits) {
      chance =
        with_hits * chance_of(misses, checks - hits, photos.misses, photos.misses + photos.left_out)
      if chance >= 1e-6 {
        tallies.push((chance, tally(hits, misses, checks - hits - misses)))
      }
    }
  }

  tallies
}

test "over all possible samples, at least 95% of shares hold the truth, however many are left out" {
  // A group of 2,000 photos is beside one that was checked in full, and that mostly goes the other
  // way.
  (common, rare, known) =
    (each(10, 50, 90, 130, 170, 250, 400, 1000), each(0, 20), each(20, 500, 4000))
  (checks, later_checks) = each((2, 4), (20, 20), (50, 50), (40, 90))
  (photos, others) = each(
    (tally(rare, common, 2000 - common - rare), tally(known, 0)),
    (tally(common, rare, 2000 - common - rare), tally(0, known)),
  )

  exact = evenly(others, tally(0, 0), weight: 1)
  truth = F64(photos.hits + others.hits) / F64(common + rare + others.checks())
  pilot_covers = 2000 * checks / (checks + later_checks)

  var holding = 0.0
  for (chance, pilot) in likely_tallies(photos, checks) {
    rest = tally(
      photos.hits - pilot.hits,
      photos.misses - pilot.misses,
      photos.left_out - pilot.left_out,
    )
    for (later_chance, follow_up) in likely_tallies(rest, later_checks) {
      share = share_of([exact, Stratum { size: 2000, pilot_covers, pilot, follow_up }])
      if share.low <= truth <= share.high { holding += chance * later_chance }
    }
  }

  expect holding >= 0.95
}

test "over all possible samples, the lean is the bias, and is within the photos that were ceded" {
  (size, hits, due) = (20, each(0..=20), 8)
  var bias = 0.0, mean_lean = 0.0
  for in_pilot in 0..=3 {
    // A pilot that disagrees earns a follow-up that leaves it only 4 photos to stand for.
    (checks, ceded) = if in_pilot is 0 | 3 { (3, 0) } else { (16, 4) }
    for later in 0..=checks {
      chance =
        chance_of(in_pilot, 3, hits, size) * chance_of(later, checks, hits - in_pilot, size - 3)
      (pilot, follow_up) = (tally(in_pilot, 3 - in_pilot), tally(later, checks - later))
      strata = [Stratum { size, pilot_covers: due - ceded, pilot, follow_up, ceded }]
      lean = strata[0].lean(count_scores)
      expect lean.abs() <= F64(ceded)
      bias += chance * (estimate_count(strata).value - F64(hits))
      mean_lean += chance * lean
    }
  }

  expect is_near(mean_lean, bias) and (bias.abs() < 1e-6) == (hits is 0 | 10 | 20)
}

// Returns a group whose pilot cedes 60 photos, and the same one as if it hadn't. Each comes with a
// more thinly checked group, so that both have the same allowance for what was missed.
fn with_and_without_ceding(
  size: Size,
  pilot: Tally,
  follow_up: Tally,
) -> (List<Stratum>, List<Stratum>) {
  thin = evenly(tally(50, 50), tally(50, 50), weight: 20)
  ceding = Stratum { size, pilot_covers: 100, pilot, follow_up, ceded: 60 }
  ([thin, ceding], [thin, Stratum { ..ceding, pilot_covers: 160, ceded: 0 }])
}

fn Estimate.below(self) -> F64 { @value - @low }

fn Estimate.above(self) -> F64 { @high - @value }

test "a lean widens an interval only on the side where the truth is likely to be" {
  // Ceding 60 photos costs the pilot 30 hits and 15 misses, and gains the follow-up 12 and 36.
  (ceding, unceded) = with_and_without_ceding(660, tally(10, 5, 5), tally(100, 300, 100))
  (count, unbiased) = (estimate_count(ceding), estimate_count(unceded))
  expect is_near(count.below(), unbiased.below())
    and is_near(count.above(), unbiased.above() + 18.0)
  expect is_near(count.standard_error, unbiased.standard_error.hypot(18.0))

  // The estimated hits and misses come to 4,523.
  share = share_of(ceding)
  lean = 18.0 + 3.0 * share.value
  variance = errors_of(unceded, share_scores(share.value)).variance
  expect is_near(share.below() * 4523.0, margin(variance, 19.0) + 1.0)
  expect is_near((share.above() - share.below()) * 4523.0, lean)
  expect is_near(share.standard_error * 4523.0, variance.sqrt().hypot(lean))
}

test "an interval holds its estimate, and is a point only if every photo was checked" {
  tallies = [tally(1, 0), tally(0, 1), tally(0, 0, 1), tally(3, 0), tally(0, 3), tally(1, 1, 1)]
  (pilot, follow_up) = (tallies[each(0..6)], tallies[each(0..6)])
  pilot_covers = pilot.checks() + each(0, 1, 50)
  size = pilot_covers + follow_up.checks() + each(0, 1, 50)
  stratum = stratum_of(size, pilot_covers, pilot, follow_up)
  nobody = Peers { commoner: tally(0, 0), as_common: tally(0, 0) }
  strata = [each(stratum, Stratum { ..stratum, peers: stratum.peers.map(_ => nobody) })]
  seen = pilot.hits + follow_up.hits
  unchecked = size - pilot.checks() - follow_up.checks()

  count = estimate_count(strata)
  expect F64(seen) <= count.low <= count.value <= count.high <= F64(seen + unchecked)
  expect (count.low == count.high) == (unchecked == 0)
  expect (count.low.ceil() < count.high.floor()) == (unchecked > 0)
  if estimate_share(strata) is some(share) {
    expect 0.0 <= share.low <= share.value <= share.high <= 1.0
    expect (share.low == share.high) == (unchecked == 0)
  }
}

fn difference_of(
  first: [Stratum],
  first_effort: u64,
  second: [Stratum],
  second_effort: u64,
) -> Estimate {
  estimate_difference(estimate_rate(first, first_effort), estimate_rate(second, second_effort))
}

test "a difference's standard error and interval are close to the textbook's" {
  // These are 80% of 7,000 checks against 60% of 8,000, with 1,000 photos for each unit of effort.
  first = [evenly(tally(2800, 700), tally(2800, 700))]
  second = [evenly(tally(2400, 1600), tally(2400, 1600))]
  difference = difference_of(first, 7000, second, 8000)
  textbook = 1000.0 * (0.8 * 0.2 / 7000.0 + 0.6 * 0.4 / 8000.0).sqrt()

  expect is_near(difference.value, 200.0)
    and (difference.standard_error / textbook - 1.0).abs() < 0.001
  expect 1.96 < (difference.value - difference.low) / textbook < 2.0
  expect 1.96 < (difference.high - difference.value) / textbook < 2.0
}

test "a difference allows for what each side's checks missed" {
  never_seen = [evenly(tally(0, 10), tally(0, 90), weight: 1001)]
  always_seen = [evenly(tally(10, 0), tally(90, 0), weight: 1001)]

  // Each allowance is 1.96² checks' worth of photos, plus one photo, over that side's effort.
  both_absent = difference_of(never_seen, 2, never_seen, 10)
  expect both_absent.value == 0.0 and both_absent.standard_error == 0.0
  expect is_near(both_absent.low, -3842.6 / 10.0) and is_near(both_absent.high, 3842.6 / 2.0)

  // Here both sides' misses would lower it.
  opposed = difference_of(always_seen, 3, never_seen, 4)
  expect opposed.high == opposed.value
  expect is_near(opposed.value - opposed.low, (3841.6 * 5.0 + 7.0) / 12.0)
}

test "a difference allows in full for each side's lean" {
  // Ceding 60 photos takes 18 hits off the count.
  (leaning, plain) = with_and_without_ceding(6000, tally(10, 10), tally(100, 400))
  (without, with_lean) = (difference_of(plain, 2, plain, 3), difference_of(leaning, 2, leaning, 3))

  expect is_near(with_lean.above() - without.above(), 9.0)
  expect is_near(with_lean.below() - without.below(), 6.0)

  // In the standard error, leans to the same side cancel.
  expect is_near(with_lean.standard_error, without.standard_error.hypot(9.0 - 6.0))
}

test "a difference from an exact count has the other's own interval" {
  exact = [Stratum { ..evenly(tally(2, 1), tally(4, 1), weight: 1), ceded: each(0, 2) }]
  strata = [evenly(tally(each(0, 3), 7), tally(each(0, 20), 20))]
  (count, difference) = (estimate_count(strata), difference_of(strata, 1000, exact, 2))

  expect is_near(difference.low, count.low / 1000.0 - 3.0)
  expect is_near(difference.high, count.high / 1000.0 - 3.0)
  expect is_near(difference.standard_error, count.standard_error / 1000.0)
}

test "rounding doesn't make a difference look certain, however far apart the efforts are" {
  exact = [evenly(tally(2, 1), tally(4, 1), weight: 1)]
  difference =
    difference_of(exact, 1, [evenly(tally(0, 1), tally(0, 1), weight: 2)], u64.max_value())

  expect difference.value == 6.0 and difference.low < 6.0 < difference.high
  expect difference.high - difference.low < 1e-14
}

// Every sample that one group could give, with its chance.
fn possible_samples(
  size: Size,
  hits: Size,
  checks: Size,
  later_checks: Size,
) -> List<(F64, Stratum)> {
  (rest, pilot_covers) = (size - checks, size * checks / (checks + later_checks))
  var samples = List<(F64, Stratum)>()
  for in_pilot in max(hits - rest, 0)..=min(hits, checks) {
    left = hits - in_pilot
    for later in max(later_checks - (rest - left), 0)..=min(left, later_checks) {
      chance = chance_of(in_pilot, checks, hits, size) * chance_of(later, later_checks, left, rest)
      (pilot, follow_up) = (tally(in_pilot, checks - in_pilot), tally(later, later_checks - later))
      samples.push((chance, stratum_of(size, pilot_covers, pilot, follow_up)))
    }
  }

  samples
}

type Percent = Int where 0 <= it <= 100
type Effort = Int where 1 <= it <= 10

data Side {
  size: GroupSize,
  percent: Percent,
  pilot: Few,
  few: Small,
  is_nearly_full: Bool,
  effort: Effort,
}

// Returns the true rate, and each rate that could be estimated with its chance.
fn Side.rates(self) -> (F64, List<(F64, Rate)>) {
  (hits, rest) = (@size * @percent / 100, @size - @pilot - 1)
  later_checks = if @is_nearly_full { max(rest - @few, 1) } else { min(@few, rest) }
  rates = possible_samples(@size, hits, @pilot + 1, later_checks)
    .map(((chance, stratum)) => { (chance, estimate_rate([stratum], u64(@effort))) })

  (F64(hits) / F64(@effort), rates)
}

fn chance_of_holding(first: Side, second: Side) -> F64 {
  ((first_truth, first_rates), (second_truth, second_rates)) = (first.rates(), second.rates())
  var holding = 0.0
  for (first_chance, first_rate) in first_rates {
    for (second_chance, second_rate) in second_rates {
      difference = estimate_difference(first_rate, second_rate)
      if difference.low <= first_truth - second_truth <= difference.high {
        holding += first_chance * second_chance
      }
    }
  }

  holding
}

test "over all possible samples of two groups, at least 95% of differences hold the truth" (
  first: Side,
  second: Side,
) {
  expect chance_of_holding(first, second) >= 0.95
}

test "a difference holds the truth when each side has only a photo or two unchecked" {
  side = Side { size: 40, percent: 50, pilot: 4, few: each(1..=4), is_nearly_full: true, effort: 1 }
  expect chance_of_holding(side, side) >= 0.95
}

test "a difference holds the truth when each side's own interval only just does" {
  // Each has two misses, and one time in 25 its checks find neither.
  first = Side { size: 123, percent: 99, pilot: 0, few: 25, is_nearly_full: true, effort: 1 }
  expect chance_of_holding(first, Side { ..first, size: 156, few: 32 }) >= 0.95
}

test "a difference holds the truth when each side has only a handful of checks" {
  first = Side { size: 62, percent: 92, pilot: 2, few: 2, is_nearly_full: false, effort: 2 }
  second = Side { size: 250, percent: 2, pilot: 0, few: 7, is_nearly_full: false, effort: 3 }
  expect chance_of_holding(first, second) >= 0.95
}
