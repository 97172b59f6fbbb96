// Chooses which automatically labeled wildlife photos a volunteer should check.
//
// Add the photos to a `Catalog`, and make a `Survey` of it. Then call `next_round` for the photos
// to check, and `record` with each verdict, until there's no round left. `report` has the results,
// and `report_on`, `split` and `compare` have those of parts of the network. To survive a restart,
// store what `save` returns, and give it to `Survey.resume`.

import ./catalog { Catalog, GroupKey, Label, PhotoId, Species }
import ./estimate { Estimate }
import ./parts { Attribute, BadComparison, BadPart, NamedPart, Part, names_once }
import ./plan { Plan, Refusal, pilot_leaves_enough, variability }
import ./record_proofs {
  has_totals_of, species_match_record, totals_match_record, was_predicted_or_seen,
}
import ./report { PartReport, Report }
import ./sampler {
  BadVerdict, Draw, Round, Sampler, Verdict, adds_draws, answered_in, drawn_from, piloted,
}
import ./saved { Mismatch, SavedSurvey, fingerprint_of }
import ./summary { summarize }
import ./weighting { Sample, are_of_pools, has_species, have_verdicts_of, keys_of, samples_of }

// The last round that was requested.
type Stage = not_started | pilot | follow_up

// This many photos were requested and have no verdict yet.
pub data Unanswered { photos: Size }

Unanswered is Shown {
  fn text(self) -> Text {
    "still waiting for {@photos.with_noun("verdict", "verdicts")}"
  }
}

// The survey has photos still to request, or verdicts still to come.
pub data Unfinished { checks_left: Size }

Unfinished is Shown {
  fn text(self) -> Text {
    "the survey has {@checks_left.with_noun("check", "checks")} to go"
  }
}

// An old record's draws aren't the ones that this catalog and plan lead to.
pub data RecordMismatch {}

RecordMismatch is Shown {
  fn text(self) -> Text { "the saved draws don't come from this catalog and plan" }
}

// A stratified sample that's being checked. It doesn't see photos that are added to its catalog
// later.
pub type Survey { plan: Plan, sampler: Sampler, stage: Stage, fingerprint: u64 }
  claim @plan.fits(@sampler.pools)
  claim if @stage is :not_started {
    @sampler.draws.size == 0 and every pool in @sampler.pools { pool.undrawn.size == pool.size }
  }
  claim if @stage is :pilot {
    @sampler.draws.size == @sampler.pools.sum(pool => @plan.pilot_checks(pool.size))
      and every pool in @sampler.pools {
        pool.undrawn.size == pool.size - @plan.pilot_checks(pool.size)
      }
  }
  claim if @stage is not :not_started {
    every group, pool in @sampler.pools {
      piloted(@sampler.draws, group) == min(pool.size, @plan.pilot_per_group)
    }
  }
  // **The budget is spent exactly, and every group gets its minimum.**
  claim if @stage is :follow_up {
    @sampler.draws.size == @plan.budget and every group, pool in @sampler.pools {
      drawn_from(@sampler.draws, group) >= @plan.minimum_of(pool)
    }
  }

// Starts a survey. It refuses a listed label that no photo has, and a budget that can't be spent
// exactly with every group getting its minimum and every listed photo a check.
export fn Survey.new(catalog: Catalog, plan: Plan) -> Survey fails Refusal {
  spec needed = catalog.photos_within(plan.minimum_per_group, exempt: plan.check_in_full)
  spec knows_labels = every label in plan.check_in_full { catalog.predicts(label) }

  claim succeeds
    == (catalog.ids.size > 0 and knows_labels and needed <= plan.budget <= catalog.ids.size)
  claim (fails :no_photos) == (catalog.ids.size == 0)
  claim (fails :unknown_label(_)) == (catalog.ids.size > 0 and not knows_labels)
  claim if fails :unknown_label(label) {
    plan.check_in_full.has(label) and not catalog.predicts(label)
  }

  claim if fails :budget_too_small(least) { least == needed }
  claim if succeeds { result.plan == plan and result.stage is :not_started }
  claim if succeeds { identical(result.sampler.catalog, catalog) }

  sampler = Sampler.new(catalog, plan.seed)
  prove sampler.pools.sum(pool => plan.minimum_of(pool)) == needed
  plan.check(sampler.pools)
  fingerprint = fingerprint_of(sampler.pools)
  Survey { plan, sampler, stage: :not_started, fingerprint }
}

// Returns what to store in order to `resume`. Call it after each `next_round`, before the photos
// are handed out, and keep its verdicts up to date.
export fn Survey.save(self) -> SavedSurvey {
  claim result.plan == @plan and result.draws == @draws()

  SavedSurvey { fingerprint: @fingerprint, plan: @plan, draws: @draws() }
}

// Rebuilds a survey from what its `save` returned, and from the same photos and plan. Draws that
// had no verdict can still be given one, and aren't requested again.
export fn Survey.resume(catalog: Catalog, plan: Plan, saved: SavedSurvey) -> Survey
    fails Refusal | Mismatch {
  // **A survey resumes only with its own plan,** which is never refused as another.
  claim if succeeds or fails :other_draws { plan.is_same_as(saved.plan) }
  claim if fails :other_plan { not plan.is_same_as(saved.plan) }

  claim if succeeds {
    result.plan == plan and is_permutation(result.draws(), saved.draws)
  }

  claim if succeeds { identical(result.sampler.catalog, catalog) }

  var survey = Survey.new(catalog, plan)
  if survey.fingerprint != saved.fingerprint { fail Mismatch.other_photos }
  if not plan.is_same_as(saved.plan) { fail Mismatch.other_plan }
  survey.restore(saved.draws) catch _ { fail Mismatch.other_draws }
  survey
}

// Resumes a survey that was saved as just its draws, before there was `save`. This only checks that
// the catalog and plan lead to those draws, so it can accept other photos or another plan.
export fn Survey.resume_old_record(catalog: Catalog, plan: Plan, draws: [Draw]) -> Survey
    fails Refusal | RecordMismatch {
  claim if succeeds {
    result.plan == plan and is_permutation(result.draws(), draws)
  }

  claim if succeeds { identical(result.sampler.catalog, catalog) }

  var survey = Survey.new(catalog, plan)
  survey.restore(draws)
  survey
}

// Takes a new survey to where it has these draws, which may be in any order.
fn Survey.restore(edit self, saved: [Draw]) fails RecordMismatch {
  claim if succeeds { is_permutation(@draws(), saved) }
  claim @plan == old @plan and identical(@sampler.catalog, old @sampler.catalog)

  for round in Round.all {
    @replay(saved.filter(draw => draw.round == round)) catch _ { fail RecordMismatch {} }
  }

  if @draws().sorted_by(draw => draw.photo) != saved.sorted_by(draw => draw.photo) {
    fail RecordMismatch {}
  }
}

// Draws the next round again, if any of it was saved, and gives it its verdicts.
fn Survey.replay(edit self, round: [Draw]) {
  claim @plan == old @plan and identical(@sampler.catalog, old @sampler.catalog)

  if round.is_empty() { return }
  _ = @next_round()
  for draw in round {
    if draw.verdict is some(verdict) { @record(draw.photo, verdict) }
  }
}

// Returns the photos to check next: first the pilot, then the follow-up, and after that none. They
// may be checked in any order, but all of one round's verdicts have to be in before the next call.
export fn Survey.next_round(edit self) -> List<PhotoId>? fails Unanswered {
  // **No photo is requested twice,** and each one that's requested goes in the record.
  claim if succeeds and result is some(photos) {
    adds_draws(old @sampler.draws, @sampler.draws, photos)
  }

  claim fails == (old @sampler.draws).any((_, draw) => draw.verdict is none)
  claim if succeeds { (result is none) == (old @stage is :follow_up) }
  claim if succeeds {
    @stage == if old @stage is :not_started { :pilot } else { :follow_up }
  }

  claim if fails or result is none { identical(self, old self) }
  claim @plan == old @plan and identical(@sampler.catalog, old @sampler.catalog)

  @check_answered()
  match @stage {
    :not_started => {
      quotas = @sampler.pools.map(pool => @plan.pilot_checks(pool.size))
      @stage = :pilot
      @sampler.draw_round(:pilot, quotas)
    }
    :pilot => {
      variabilities = @sampler.verdicts(:pilot).map(verdicts => variability(verdicts))
      quotas = @plan.follow_up_checks(@sampler.pools, variabilities)
      @stage = :follow_up
      @sampler.draw_round(:follow_up, quotas)
    }
    :follow_up => none
  }
}

fn Survey.check_answered(self) fails Unanswered {
  photos = @sampler.draws.count((_, draw) => draw.verdict is none)
  if photos > 0 { fail Unanswered { photos } }
}

// Records a volunteer's verdict on a photo that was requested. A photo takes only one verdict.
export fn Survey.record(edit self, photo: PhotoId, verdict: Verdict) fails BadVerdict {
  spec before = old @sampler.draws

  // **A verdict is never lost or changed.**
  claim succeeds == (before.get(photo) is some(draw) and draw.verdict is none)
  claim if succeeds {
    @sampler.draws.get(photo) == Draw { ..before[photo], verdict }
  }

  claim if fails { identical(self, old self) }
  claim every other: PhotoId {
    other == photo or @sampler.draws.get(other) == before.get(other)
  }

  claim @plan == old @plan and @stage == old @stage
  claim identical(@sampler.catalog, old @sampler.catalog)

  @sampler.record(photo, verdict)
}

// Returns every draw so far, with its verdict if it has one.
export fn Survey.draws(self) -> List<Draw> {
  claim result.size == @sampler.draws.size
  claim every draw in result { @sampler.draws.get(draw.photo) == draw }
  claim result.all_distinct(draw => draw.photo)

  @sampler.draws.values()
}

// Returns the corrected counts, the labels' accuracy and every draw, once the whole budget has been
// spent. There's no early report, since the verdicts that come first may be of the easiest photos.
export fn Survey.report(self) -> Report fails Unfinished {
  spec catalog = @sampler.catalog

  claim succeeds == @is_finished()
  claim if succeeds {
    result.draws == @draws() and result.draws.size == @plan.budget
  }

  // **Every group got its minimum.**
  claim if succeeds {
    every at, group in result.groups {
      result.draws.count(draw => draw.group == at) >= min(group.photos, @plan.minimum_per_group)
    }
  }

  // **The groups are the catalog's, and each draw is listed under its photo's own.** So the minimum
  // is met for each site, lighting and predicted species.
  claim if succeeds {
    result.groups.all_distinct(group => group.key)
      and every group in result.groups { group.photos == catalog.photos_in(group.key).size }
  }

  claim if succeeds {
    every draw in result.draws {
      draw.group < result.groups.size
        and catalog.photos_in(result.groups[draw.group].key).has(draw.photo)
    }
  }

  claim if succeeds {
    every key, photos in catalog.members {
      result.groups.any(group => group.key == key)
        and result.draws.count(draw => photos.has(draw.photo))
          >= min(photos.size, @plan.minimum_per_group)
    }
  }

  // **Every photo with a listed label has a verdict.**
  claim if succeeds {
    every key, photos in catalog.members {
      if @plan.check_in_full.has(key.predicted) {
        every photo in photos {
          result.draws.any(draw => draw.photo == photo and draw.verdict is not none)
        }
      }
    }
  }

  // **Unreadable photos are counted separately.**
  claim if succeeds {
    result.unreadable.confirmed == result.draws.count(draw => draw.verdict == :unreadable)
      and result.no_animal.confirmed
        == result.draws.count(draw => draw.verdict == :shows(:no_animal))
  }

  // Each label's photos and checks are totals over all the groups.
  claim if succeeds {
    result.photos == catalog.ids.size
      and result.no_animal.is_of(:no_animal, result.groups, result.draws)
      and every name, count in result.species {
        count.is_of(:animal(name), result.groups, result.draws)
      }
  }

  claim if succeeds {
    every name: Species {
      result.species.has(name) == was_predicted_or_seen(name, @sampler.pools, result.draws)
    }
  }

  // A group's checks are those in the record, and its pilot is the plan's.
  claim if succeeds {
    every at, group in result.groups {
      group.pilot_checks == min(group.photos, @plan.pilot_per_group)
        and group.pilot_checks == result.draws.count(draw => draw.is_in(at, :pilot))
        and group.follow_up_checks == result.draws.count(draw => draw.is_in(at, :follow_up))
    }
  }

  @check_finished()
  proof has_every_minimum(self)
  proof has_every_verdict(self)
  summarize(@plan, @sampler)
}

spec fn Survey.is_finished(self) -> Bool {
  @sampler.draws.count((_, draw) => draw.verdict is not none) == @plan.budget
}

spec fn Survey.keys(self) -> [GroupKey] { @sampler.pools.map(pool => pool.key) }

// True if the report has the whole report's rows, and the exact numbers of the part's own photos
// and draws.
spec fn Survey.agrees_with(self, found: PartReport, part: Part) -> Bool {
  has_totals_of(found, part, @sampler.pools, @sampler.draws.values()) and every name: Species {
    found.species.has(name) == was_predicted_or_seen(name, @sampler.pools, @sampler.draws.values())
  }
}

fn Survey.check_finished(self) fails Unfinished {
  checks_left = @plan.budget - @sampler.draws.count((_, draw) => draw.verdict is not none)
  if checks_left > 0 { fail Unfinished { checks_left } }
}

// Returns the figures of one part of the network, from that part's own photos and checks. The whole
// survey has to be finished. A small part has few checks, and so has wide intervals.
export fn Survey.report_on(self, part: Part) -> PartReport fails Unfinished | BadPart {
  claim (fails Unfinished) == not @is_finished()
  claim succeeds == (@is_finished() and part.is_known(@keys()))
  claim if succeeds { @agrees_with(result, part) }

  @check_finished()
  samples = @samples()
  found = parts.report_on(part, samples)
  proof totals_match_record(found, part, samples, @sampler.pools, @sampler.draws.values())
  found
}

// Splits a part by site, lighting or predicted label. Returns each name that has photos in the
// part, with what `report_on` would give for just those. The names are in order, with "no animal"
// first.
export fn Survey.split(self, part: Part, attribute: Attribute) -> List<NamedPart>
    fails Unfinished | BadPart {
  claim (fails Unfinished) == not @is_finished()
  claim succeeds == (@is_finished() and part.is_known(@keys()))
  claim if succeeds { names_once(result, part, attribute, @keys()) }
  claim if succeeds {
    every piece in result { @agrees_with(piece.report, part.only(piece.name)) }
  }

  @check_finished()
  samples = @samples()
  pieces = parts.split(part, attribute, samples)
  prove every piece in pieces {
    has_totals_of(piece.report, part.only(piece.name), @sampler.pools, @sampler.draws.values())
  } by {
    totals_match_record(
      piece.report,
      part.only(piece.name),
      samples,
      @sampler.pools,
      @sampler.draws.values(),
    )
  }

  pieces
}

// Returns the first part's corrected count of `label` per unit of its effort, such as a camera day,
// minus the second's. The parts can't share a photo. The interval covers labeling mistakes only,
// and not the luck of which animals passed the cameras. Unreadable photos count toward no label, so
// a part that has more of them can seem to have fewer animals: see its report's `unreadable`.
export fn Survey.compare(
  self,
  first: Part,
  first_effort: u64,
  second: Part,
  second_effort: u64,
  label: Label,
) -> Estimate fails Unfinished | BadPart | BadComparison {
  claim (fails Unfinished) == not @is_finished()
  claim succeeds
    == (@is_finished()
      and first.is_known(@keys())
      and second.is_known(@keys())
      and not @keys().any(key => first.has(key) and second.has(key))
      and first_effort > 0
      and second_effort > 0
      and if label is :animal(name) {
        was_predicted_or_seen(name, @sampler.pools, @sampler.draws.values())
      })

  @check_finished()
  parts.compare(first, first_effort, second, second_effort, label, @samples())
}

fn Survey.samples(self) -> List<Sample> {
  spec draws = @sampler.draws.values()

  claim are_of_pools(result, @sampler.pools) and have_verdicts_of(result, draws)
  claim keys_of(result) == @keys()
  claim every name: Species {
    has_species(result, name) == was_predicted_or_seen(name, @sampler.pools, draws)
  }

  samples = samples_of(@plan, @sampler)
  proof species_match_record(samples, @sampler.pools, draws)
  samples
}

// A finished survey has given every group its minimum, even if it never requested its follow-up.
proof fn has_every_minimum(survey: Survey) {
  spec plan = survey.plan
  spec pools = survey.sampler.pools

  require survey.is_finished()

  claim every group, pool in pools {
    drawn_from(survey.sampler.draws, group) >= plan.minimum_of(pool)
  }

  // Without a follow-up, the pilot took the whole budget, so no group can lack anything.
  prove survey.stage is :follow_up or pools.sum(pool => plan.pilot_checks(pool.size)) == plan.budget
  pilot_leaves_enough(plan, pools)
}

// A report counts verdicts, while a survey's claims count draws. Once it's finished, every group
// has had its pilot and every draw has its verdict, so the two agree.
proof fn has_every_verdict(survey: Survey) {
  spec pools = survey.sampler.pools
  spec draws = survey.sampler.draws.values()

  require survey.is_finished()

  claim survey.stage is not :not_started or pools.is_empty()
  claim draws.all(draw => draw.verdict is not none)
  claim every group, _ in pools {
    answered_in(draws, group, :pilot) == piloted(survey.sampler.draws, group)
  }

  claim every group, _ in pools {
    answered_in(draws, group, :follow_up) == draws.count(draw => draw.is_in(group, :follow_up))
  }
}
