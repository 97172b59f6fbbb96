import ./catalog { Photo }

// Photos 0 to 4 are in the first group, and 100 to 102 in the second.
fn two_groups(seed: u64) -> Sampler {
  var catalog = Catalog.new()
  for id in [0, 1, 2, 3, 4, 100, 101, 102] {
    site = if id < 100 { "ridge" } else { "river" }
    catalog.add(Photo { id: u64(id), site, lighting: "day", predicted: :no_animal })
  }

  Sampler.new(catalog, seed)
}

test "two rounds can draw every photo, each once and from its own group" (seed: u64) {
  var sampler = two_groups(seed)
  pilot = sampler.draw_round(:pilot, [2, 1])
  follow_up = sampler.draw_round(:follow_up, [3, 2])

  expect pilot.size == 3 and pilot.count(photo => photo >= 100) == 1
  expect (pilot + follow_up).sorted() == [0, 1, 2, 3, 4, 100, 101, 102]
  expect sampler.draws.size == 8
  for photo, draw in sampler.draws {
    round: Round = if pilot.has(photo) { :pilot } else { :follow_up }
    expect draw == Draw { photo, group: if photo < 100 { 0 } else { 1 }, round, verdict: none }
  }
}

test "every pair of a group's photos is as likely as any other" {
  var times_drawn = Map<List<PhotoId>, Int>()
  for seed in 0..2000 {
    var sampler = two_groups(u64(seed))
    times_drawn.increment(sampler.draw_round(:pilot, [2, 0]).sorted())
  }

  // Each of the 10 pairs is expected 200 times, with a standard deviation of 13.
  expect times_drawn.size == 10 and times_drawn.all((_, times) => 150 <= times <= 250)
}

test "a round's photos aren't in the order of their groups" {
  var sampler = two_groups(1)
  expect not sampler.draw_round(:pilot, [5, 3]).map(photo => photo / 100).is_sorted()
}

test "a group's photos are as likely to come late in a round as early" {
  at = each(0..8)
  orders = List.filled_by(400, seed => {
    var sampler = two_groups(u64(seed))
    sampler.draw_round(:pilot, [5, 3])
  })

  // The second group is expected at each place 150 times, with a standard deviation of 10.
  expect 110 <= orders.count(photos => photos[at] >= 100) <= 190
}

test "a verdict is taken once, and only for a photo that was requested" {
  var sampler = two_groups(1)
  _ = sampler.draw_round(:pilot, [0, 3])

  expect sampler.record(0, :unreadable) fails :not_requested(0)
  sampler.record(101, :unreadable)
  expect sampler.record(101, :shows(:no_animal)) fails :already_answered(101)
  expect sampler.draws[101].verdict == :unreadable and sampler.draws[100].verdict is none
}
