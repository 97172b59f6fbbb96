fn demand(weight: Int, least: Size = 1, most: Size = 1000) -> Demand {
  Demand { least, most, weight: F64(weight) }
}

test "checks are in proportion to the weights" {
  expect allocate(100, [demand(10), demand(30), demand(60)]) == [10, 30, 60]
}

test "checks that don't divide evenly are all spent, and a tie goes to the first group" {
  expect allocate(11, [demand(5), demand(5), demand(5)]) == [4, 4, 3]
}

test "a light group still gets its least" {
  expect allocate(100, [demand(1, least: 20), demand(1000)]) == [20, 80]
  expect allocate(100, [demand(0, least: 20), demand(1000)]) == [20, 80]
}

test "what a full group can't use is shared among the others" {
  expect allocate(100, [demand(900, most: 10), demand(1), demand(2)]) == [10, 30, 60]
}

test "a group with no checks yet comes before any other" {
  expect allocate(2, [demand(1000, least: 0), demand(1, least: 0)]) == [1, 1]
}

test "there may be nothing to divide" {
  expect allocate(0, []) == []
  expect allocate(3, [demand(9, least: 0, most: 0), demand(1, least: 3)]) == [0, 3]
}

// The sum of weight² / checks, times 840 so that it's a whole number for up to 8 checks.
fn scaled_variance(weights: [Int], given: [Size]) -> Int {
  var variance = 0
  for at, weight in weights { variance += weight * weight * 840 / given[at] }
  variance
}

test "no other division has a smaller variance" (a: u8, b: u8, c: u8) {
  weights = [Int(a), Int(b), Int(c)]
  demands = [demand(a, 1, 8), demand(b, 2, 5), demand(c, 1, 7)]

  for first in 1..=8 {
    for second in 2..=5 {
      for third in 1..=7 {
        best = allocate(first + second + third, demands)
        expect scaled_variance(weights, best) <= scaled_variance(weights, [first, second, third])
      }
    }
  }
}

// A plain model, which looks at every group for each check.
fn allocate_slowly(checks: Size, demands: [Demand]) -> List<Size> {
  var given = demands.map(each_demand => each_demand.least)
  for _ in given.sum()..checks {
    var best = 0, best_gain = -1.0
    for at, Demand { most, weight, .. } in demands {
      had = F64(given[at])
      gain = if had == 0.0 { F64.infinity() } else { weight * weight / (had * (had + 1.0)) }
      if given[at] < most and gain > best_gain { (best, best_gain) = (at, gain) }
    }

    given[best] += 1
  }

  given
}

type Few = Int where 0 <= it <= 6
type Kinds = List<(Few, Few, Few)> where 1 <= it.size <= 5

// A saved survey only resumes if its checks are divided just as they were, down to the ties.
test "few groups or many get the same checks as in a plain model" (kinds: Kinds) {
  demands = List.filled_by(each(3, 8, 60), at => {
    (weight, least, room) = kinds[at % kinds.size]
    demand(weight, least, least + room)
  })

  least = demands.sum(each_demand => each_demand.least)
  checks = least + (demands.sum(each_demand => each_demand.most) - least) * each(0..=4) / 4
  expect allocate(checks, demands) == allocate_slowly(checks, demands)
}

// This runs out of time if the work grows with the groups times the checks.
test "very many groups are served quickly, whatever they ask for" (kinds: Kinds) {
  demands = List.filled_by(100_000, at => {
    (weight, least, room) = kinds[at % kinds.size]
    demand(weight, least, least + 2 + room * room)
  })

  checks = demands.sum(each_demand => each_demand.least) + 2 * demands.size
  expect allocate(checks, demands).sum() == checks
}
