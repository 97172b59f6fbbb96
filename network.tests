// Made-up camera networks whose photos' true verdicts are known, for other modules' tests.

import ./catalog { Catalog, Label, Photo }
import ./photocheck { Survey }
import ./plan { Plan }
import ./report { Report }
import ./sampler { Draw, Verdict }

pub const deer = Verdict.shows(:animal("deer"))
pub const fox = Verdict.shows(:animal("fox"))
pub const lynx = Verdict.shows(:animal("lynx"))
pub const wolf = Verdict.shows(:animal("wolf"))
pub const empty = Verdict.shows(:no_animal)
pub const unreadable = Verdict.unreadable

pub fn catalog_of(photos: [Photo]) -> Catalog {
  var catalog = Catalog.new()
  for photo in photos { catalog.add(photo) }
  catalog
}

// A photo's id is its position in `photos`, and that of its verdict in `truth`.
pub data Network {
  catalog: Catalog = Catalog.new(),
  photos: List<Photo> = [],
  truth: List<Verdict> = [],
}

// Adds photos that were labeled `predicted`, given as how many would get each verdict.
pub fn Network.add(
  edit self,
  site: Str,
  predicted: Label,
  verdicts: [(Int, Verdict)],
  lighting: Str = "day",
) {
  for (count, verdict) in verdicts {
    for _ in 0..count {
      photo = Photo { id: u64(@photos.size), site, lighting, predicted }
      @catalog.add(photo)
      @photos.push(photo)
      @truth.push(verdict)
    }
  }
}

// One group, whose photos are all rightly labeled deer.
pub fn all_deer(photos: Int) -> Network {
  var network = Network {}
  network.add("ridge", :animal("deer"), [(photos, deer)])
  network
}

// Two groups of 1,000 photos. The first is all alike, and the second is mixed.
pub fn clear_and_murky() -> Network {
  var network = Network {}
  network.add("clear", :animal("deer"), [(1000, deer)])
  network.add("murky", :animal("deer"), [(250, deer), (250, lynx), (250, empty), (250, unreadable)])
  network
}

// 403 photos. Only the pond's differ within a group, and it's always checked in full, so the counts
// don't depend on the seed.
pub fn three_sites() -> Network {
  var network = Network {}
  network.add("ridge", :animal("deer"), [(100, deer)])
  network.add("ridge", :animal("deer"), [(60, fox)], lighting: "night")
  network.add("marsh", :no_animal, [(200, empty)])
  network.add("marsh", :animal("deer"), [(40, unreadable)], lighting: "night")
  network.add("pond", :animal("lynx"), [(2, lynx), (1, fox)])
  network
}

// 3,092 photos, of which 62 are labeled lynx and 30 wolf.
pub fn with_rare_species() -> Network {
  var network = Network {}
  network.add("ridge", :animal("deer"), [(1000, deer)])
  network.add("ridge", :animal("lynx"), [(25, lynx), (10, fox), (5, unreadable)], "night")
  network.add("marsh", :no_animal, [(2000, empty)])
  network.add("marsh", :animal("lynx"), [(5, lynx), (15, empty)], "night")
  network.add("pond", :animal("lynx"), [(2, lynx)])
  network.add("pond", :animal("wolf"), [(24, wolf), (6, fox)], "night")
  network
}

pub fn plan_of(
  budget: Size,
  pilot: Size,
  minimum: Size,
  seed: u64 = 1,
  check_in_full: [Label] = [],
) -> Plan {
  Plan { budget, pilot_per_group: pilot, minimum_per_group: minimum, seed, check_in_full }
}

// Returns a plan that checks so many quarters of the photos that its minimums leave.
pub fn Network.plan_checking(self, quarters: Int, pilot: Size, minimum: Size, seed: u64) -> Plan {
  needed = @catalog.members.values().sum(photos => min(photos.size, minimum))
  plan_of(needed + (@photos.size - needed) * quarters / 4, pilot, minimum, seed)
}

pub fn Network.answer(self, edit survey: Survey, photos: [u64]) {
  for photo in photos { survey.record(photo, @truth[Int(photo)]) }
}

// Answers every request that's left, and returns the photos that were requested.
pub fn Network.answer_all(self, edit survey: Survey) -> List<u64> {
  var requested = List<u64>()
  while survey.next_round() is some(photos) {
    @answer(edit survey, photos)
    requested.extend(photos)
  }

  requested
}

// Returns a survey that has its pilot's verdicts, and hasn't requested its follow-up.
pub fn Network.after_pilot(self, plan: Plan) -> Survey {
  var survey = Survey.new(@catalog, plan)
  pilot = survey.next_round() else panic("there's a pilot")
  @answer(edit survey, pilot)
  survey
}

pub fn Network.finish(self, plan: Plan) -> Survey {
  var survey = Survey.new(@catalog, plan)
  _ = @answer_all(edit survey)
  survey
}

pub fn Network.survey(self, plan: Plan) -> Report { @finish(plan).report() }

// Sums up which photos were drawn, and in what order.
pub fn checksum_of(draws: [Draw]) -> Int {
  var checksum = 0
  for at, draw in draws { checksum += (at + 1) * Int(draw.photo) }
  checksum
}
