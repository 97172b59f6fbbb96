# Notes

## Open questions about the spec

- **Can a photo show two species?** The spec speaks of one predicted species, so a label and a
  verdict each name one species, or no animal. A mixed photo needs a rule in the caller, such as
  naming the nearest animal.
- **Should unreadable photos be shared out among the species?** They aren't, since that would
  assume that they look like the readable ones. They get an estimate of their own, so a species'
  count is of the photos in which a volunteer could recognize it.
- **What if there are more checks than photos?** They can't all be spent without asking twice, so
  that budget is refused, and the refusal says how many photos there are.
- **Should the exception to rule 6 be removed?** It matters in surveys that check most of a group,
  where a rare species can come out about 11% low. Stopping each follow-up at the photos that it
  stands for would remove it. But a variable group would then get fewer checks than its size and
  variability call for, and such a survey's saved draws wouldn't resume. So the draws are unchanged,
  and the intervals allow for the lean.
- **Should a volunteer's "Lynx" match a predicted "lynx"?** It doesn't. It makes a new species and
  counts the label as wrong, and a verdict can't be changed. So callers should offer a list of
  names. The library could instead ignore case and spacing, or refuse names outside a given list.
- **Should a saved record name its plan?** It holds only the draws, so until the follow-up is drawn,
  `resume` accepts another budget. That lets a survey grow, but a budget that's chosen from the
  pilot's verdicts falls outside the reasoning behind rule 6.

## Rules that must always hold

1. No photo is requested twice.
2. The checks add up to exactly the budget.
3. Every group gets its minimum sample, or the budget is refused before anyone checks a photo.
4. An unreadable photo is counted separately, and never as a photo with no animal.
5. Every draw is in the record, and a verdict that was given is never lost or changed.
6. The corrected counts add up to the number of photos, and lean neither high nor low.
7. A count is never shown as certain while there are unchecked photos that could change it.

## Other rules

- An unreadable photo uses up its check, and isn't replaced by another.
- Accuracy is a share of the readable photos. It's unknown if none of the checks was readable.
- The minimum counts the pilot, and has to be larger than it. The pilot is at least 1.
- Sites, lighting and species are the caller's own words, compared exactly. A volunteer may name a
  species that was never predicted, but not a blank one.
- A species that was neither predicted nor seen has no row in the report.
- A second photo with the same id is refused.
- The draws depend on the seed, the plan, the photos and the pilot's verdicts, and not on the order
  in which photos were added or verdicts came in.
- The follow-up isn't drawn until every pilot photo has a verdict, and there's no report until every
  check has one. A photo that's been lost has to be recorded as unreadable.
- Counts are whole numbers, so an interval reaches one extra photo to each side, as far as the
  unchecked photos allow. That also keeps rule 7.
- A pilot whose verdicts all agree still counts as a little variable.
- Rule 6 has one exception. A pilot stands for a fixed share of its group. If the follow-up has more
  photos than that leaves, the pilot cedes just enough to make room, and the estimates can lean
  toward the follow-up's verdicts. That takes a follow-up larger than the group would get by size
  alone, and the pilot never cedes more photos than those extra checks. Each ceded photo moves a
  count by at most one, and the interval is widened by as much as it moved.
