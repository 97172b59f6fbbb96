# Notes

## Open questions about the spec

- Should an accuracy's standard error be widened when only a handful of checks were readable? It
  comes from those checks, so it can be far below the real error, or 0. Its interval allows for
  that, and README.md says to go by the interval.

## Rules that must always hold

1. No photo is requested twice.
2. The checks add up to exactly the budget.
3. Every group gets its minimum sample, or the budget is refused before anyone checks a photo.
4. An unreadable photo is counted separately, and never as a photo with no animal.
5. Every draw is in the record, and a verdict that was given is never lost or changed.
6. The corrected counts add up to the number of photos, and lean neither high nor low.
7. A count is never shown as certain while there are unchecked photos that could change it.
8. However the network is divided into parts, their photos, checks, predicted and confirmed numbers
   add up exactly to the whole's, and their corrected counts do so apart from rounding.
9. In a part or a comparison, an unreadable photo never counts as no animal, and no count or
   difference is shown as certain while unchecked photos could change it.
10. In a finished survey, every photo with a label that the plan lists has a verdict.
11. The same photos, plan and verdicts give the same draws in every version, and the same value for
    each corrected count, accuracy and comparison. So older records still resume. Standard errors
    and the ends of intervals may change.
12. About 95% of intervals or more hold the truth, for any accepted plan and however many groups
    there are.
13. A survey that's saved by `save` resumes only with its own photos and plan, and then always does.
    So the way that a fingerprint is worked out never changes.

## Other rules

- A label and a verdict each name one species, or no animal. A photo of two species needs a rule in
  the caller, such as naming the nearest animal.
- An unreadable photo uses up its check, and isn't replaced by another.
- Unreadable photos aren't shared out among the species. They get an estimate of their own, so a
  species' count is of the photos in which a volunteer could recognize it.
- A budget that's more than the number of photos is refused, and the refusal gives that number.
- Accuracy is a share of the readable photos. It's unknown if none of the checks was readable.
- The minimum counts the pilot, and has to be larger than it. The pilot is at least 1.
- Sites, lighting and species are the caller's own words, compared exactly. A volunteer may name a
  species that was never predicted, but not a blank one. So a volunteer's "Lynx" is a new species,
  and makes a predicted "lynx" wrong.
- A species that was neither predicted nor seen has no row in the report.
- A second photo with the same id is refused.
- The draws depend on the seed, the plan, the photos and the pilot's verdicts, and not on the order
  in which photos were added or verdicts came in.
- A survey that's saved before any photo was requested is tied to its photos and plan too.
- An old record holds only the draws. So until the follow-up is drawn, `resume_old_record` accepts
  another budget or another list of labels. One that's chosen from the pilot's verdicts falls
  outside the reasoning behind rule 6. Its refusal doesn't say what differs, since it can't know.
- A standard error stands for the whole error, including any lean, and errs wide where one survey
  can't tell. In a comparison, the two parts' leans cancel as far as they're alike.
- The follow-up isn't drawn until every pilot photo has a verdict, and there's no report until every
  check has one. A photo that's been lost has to be recorded as unreadable.
- Counts are whole numbers, so an interval reaches one extra photo to each side, as far as the
  unchecked photos allow. That also keeps rule 7.
- A pilot whose verdicts all agree still counts as a little variable.
- Rule 6 has one exception. A pilot stands for a fixed share of its group. If the follow-up has more
  photos than that leaves, the pilot cedes just enough to make room, and the estimates can lean
  toward the follow-up's verdicts. That takes a follow-up larger than the group would get by size
  alone, and the pilot never cedes more photos than those extra checks. Each ceded photo moves a
  count by at most one, and the interval is widened by as much as it moved. The follow-up
  isn't capped to prevent this.

### Labels that are checked in full

- A plan may list predicted labels, including "no animal". Every photo with a listed label is
  requested, at every site and in every lighting. What a volunteer sees never makes a group listed.
- The list's order doesn't matter, and a label that's listed twice counts once.
- The pilot doesn't depend on the list. The rest of the listed photos come in the follow-up, mixed
  in with the others, and count in the record, reports, parts and comparisons like any others.
- Listed photos come out of the budget (rule 2), and never out of another group's minimum (rule 3).
  A listed group's minimum is all of its photos. So a budget that can't cover them and the other
  minimums is refused as too small, and the refusal gives the smallest one that would do.
- The other groups divide what the listed photos leave. That also goes for the follow-up "by size
  alone" in the exception to rule 6, so a listed group cedes nothing.
- A listed label that no photo has is refused at the start, and the refusal gives it. Of several, it
  gives the first in a split's order. Having no photos is refused before that, and the budget after.

### Parts, splits and comparisons

- A part is the photos that match its sites, its lightings and its predicted labels. Each of the
  three is all or a list, and a name that's listed twice counts once.
- A part's figures mean what the whole report's do, but come from its own photos and checks alone.
  The part that is everything has exactly the whole report's figures.
- Every species of the whole report has a row in every part. One that wasn't seen there has a count
  of 0, and an upper limit of at least 1 while any photo of the part is unchecked.
- An interval stays within what the part's checks and unchecked photos allow, so a part that was
  checked in full is exact.
- Known names that together match no photo give an empty part, whose counts are exactly 0 and whose
  accuracy is unknown. It can be split, into nothing, and compared with any part.
- A split gives each site, lighting or predicted label that has photos in the part, with the report
  that asking for it alone would give. Names are in order of their bytes, with "no animal" first.
  Splitting 1,000 sites takes no longer than a few whole reports.
- A comparison is the first part's corrected count per unit of effort minus the second's. Its
  interval allows for mistakes that the checks missed, and stays within what the checks and
  unchecked photos allow. Swapping the parts mirrors the answer.
- A comparison has no width only when neither part has an unchecked photo. If the efforts are so far
  apart that rounding would close its interval, each end moves out to the next floating-point
  number. That keeps rule 9, and passes the limits above by no more than rounding.
- An unfinished survey is refused before any other reason, even if the part's own checks are in.
  The other reasons are an empty list, a listed name that no photo of the survey has, compared parts
  that share a photo, an effort of 0, and a species with no row in the whole report. If several of
  those apply, one is given. The survey stays usable.
- A blank species isn't a label, so here too it's an invalid argument, and the call never starts.
