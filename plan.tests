import ./catalog { GroupKey }

fn with_budget(budget: Size) -> Plan {
  Plan { budget, pilot_per_group: 3, minimum_per_group: 5, seed: 0 }
}

// Groups of these sizes, whose predicted species are "0", "1" and so on.
fn pools_of(sizes: [Size]) -> List<Pool> {
  List.filled_by(sizes.size, at => {
    key = GroupKey { site: "ridge", lighting: "day", predicted: :animal("{at}") }
    Pool { key, size: sizes[at], undrawn: [] }
  })
}

test "a budget has to cover every minimum, and be no more than the photos" {
  // The small group needs only its 2 photos.
  pools = pools_of([100, 2, 5])
  expect with_budget(0).check(pools) fails :budget_too_small(12)
  expect with_budget(11).check(pools) fails :budget_too_small(12)
  expect with_budget(each(12, 107)).check(pools) succeeds
  expect with_budget(108).check(pools) fails :budget_too_large(107)
  expect with_budget(each(0, 10)).check([]) fails :no_photos
}

test "the follow-up goes by size times variability" {
  plan = with_budget(96)
  expect plan.follow_up_checks(pools_of([1000, 2000]), [0.5, 0.5]) == [30, 60]
  expect plan.follow_up_checks(pools_of([1000, 1000]), [0.8, 0.4]) == [60, 30]
  expect plan.follow_up_checks(pools_of([1000, 2000]), [0.8, 0.4]) == [45, 45]
  expect plan.follow_up_checks(pools_of([40, 200]), [1.0, 0.4]) == [30, 60]
  expect plan.follow_up_checks(pools_of([10_000_000, 20_000_000]), [0.5, 0.5]) == [30, 60]
}

test "beside a huge group, small ones get their minimum or are checked in full" {
  expect with_budget(100).follow_up_checks(pools_of([1_000_000, 50, 4, 2]), [0.5; 4])
    == [86, 2, 1, 0]
}

test "a listed group gets all of its photos, and the others divide what's left" {
  plan = Plan { ..with_budget(146), check_in_full: [:animal("1")] }
  pools = pools_of([1000, 50, 2000])
  expect plan.follow_up_checks(pools, [0.5, each(0.0, 0.5, 1.0), 0.5]) == [30, 47, 60]
}

test "variability grows with disagreement, and is never zero" {
  deer = Verdict.shows(:animal("deer"))
  boar = Verdict.shows(:animal("boar"))
  empty = Verdict.shows(:no_animal)

  // With the imagined verdict there are 16 ordered pairs, of which 10, 6 and 4 agree.
  expect variability([deer, deer, deer]) == (6.0 / 16.0).sqrt()
  expect variability([deer, boar, deer]) == (10.0 / 16.0).sqrt()
  expect variability([deer, empty, :unreadable]) == (12.0 / 16.0).sqrt()
}
