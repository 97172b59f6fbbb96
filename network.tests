// Made-up camera networks whose photos' true verdicts are known, for other modules' tests.

import ./catalog { Catalog, Label, Photo }
import ./photocheck { Survey }
import ./plan { Plan }
import ./report { Report }
import ./sampler { Verdict }

pub const deer = Verdict.shows(:animal("deer"))
pub const fox = Verdict.shows(:animal("fox"))
pub const lynx = Verdict.shows(:animal("lynx"))
pub const empty = Verdict.shows(:no_animal)
pub const unreadable = Verdict.unreadable

// A photo's id is the position of its verdict in `truth`.
pub data Network { catalog: Catalog = Catalog.new(), truth: List<Verdict> = [] }

// Adds photos that were labeled `predicted`, given as how many would get each verdict.
pub fn Network.add(
  edit self,
  site: Str,
  predicted: Label,
  verdicts: [(Int, Verdict)],
  lighting: Str = "day",
) {
  for (count, verdict) in verdicts {
    for _ in 0..count {
      @catalog.add(Photo { id: u64(@truth.size), site, lighting, predicted })
      @truth.push(verdict)
    }
  }
}

pub fn plan_of(
  budget: Size,
  pilot: Size,
  minimum: Size,
  seed: u64 = 1,
  check_in_full: [Label] = [],
) -> Plan {
  Plan { budget, pilot_per_group: pilot, minimum_per_group: minimum, seed, check_in_full }
}

// Answers every request that's left, and returns the photos that were requested.
pub fn Network.answer_all(self, edit survey: Survey) -> List<u64> {
  var requested = List<u64>()
  while survey.next_round() is some(photos) {
    for photo in photos { survey.record(photo, @truth[Int(photo)]) }
    requested.extend(photos)
  }

  requested
}

pub fn Network.finish(self, plan: Plan) -> Survey {
  var survey = Survey.new(@catalog, plan)
  _ = @answer_all(edit survey)
  survey
}

pub fn Network.survey(self, plan: Plan) -> Report { @finish(plan).report() }
