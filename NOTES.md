# Notes

## Rules that must always hold

1. No photo is requested twice.
2. The checks add up to exactly the budget.
3. Every group gets its minimum sample, or the budget is refused before anyone checks a photo. For a
   label that the plan lists, that's every photo, so in a finished survey each has a verdict.
4. An unreadable photo is counted separately, and never as a photo with no animal, whether in the
   whole report, a part or a comparison.
5. Every draw is in the record, and a verdict that was given is never lost or changed.
6. The corrected counts lean neither high nor low, except where a pilot cedes photos (see below).
7. No count or difference is shown as certain while there are unchecked photos that could change it.
8. The corrected counts add up to the number of photos. However the network is divided into parts,
   their photos, checks, predicted and confirmed numbers add up exactly to the whole's, and their
   corrected counts do so apart from rounding.
9. About 95% of intervals or more hold the truth, for any accepted plan and however many groups
   there are.
10. A survey that's saved by `save` resumes only with its own photos and plan, and then always does,
    in any later version too. So does an old record with its own. The same photos, plan and verdicts
    therefore give the same fingerprint and draws in every version, and the same value for each
    corrected count, accuracy and comparison. Standard errors and the ends of intervals may change.

## Other rules

### Photos and plans

- A label and a verdict each name one species, or no animal. A photo of two species needs a rule in
  the caller, such as naming the nearest animal.
- Sites and lightings are the caller's own words, and are compared exactly, as species are.
- A second photo with the same id is refused.
- The minimum counts the pilot.
- The refusal of a budget that's more than the number of photos gives that number.
- If several listed labels are on no photo, the refusal gives the first in a split's order.

### Checking and resuming

- The draws depend on the plan, the photos and the pilot's verdicts, and not on the order in which
  photos were added or verdicts came in. A round mixes its groups' photos, listed or not.
- The follow-up isn't drawn until every pilot photo has a verdict, and there's no report until every
  check has one. A photo that's been lost has to be recorded as unreadable.
- An unreadable photo uses up its check, and isn't replaced by another.
- A pilot whose verdicts all agree still counts as a little variable.
- A survey that's saved before any photo was requested is tied to its photos and plan too.
- If an old record is resumed with a budget or a list that was chosen from the pilot's verdicts, it
  falls outside the reasoning behind rule 6.

### Estimates

- Unreadable photos aren't shared out among the species. They get an estimate of their own, so a
  species' count is of the photos in which a volunteer could recognize it.
- Accuracy is a share of the readable photos. It's unknown if none of the checks was readable.
- Counts are whole numbers, so an interval reaches one extra photo to each side, as far as the
  unchecked photos allow. That also keeps rule 7.
- The exception to rule 6 takes a follow-up that's larger than its group would get by size alone,
  out of the checks that listed photos leave. The follow-up isn't capped to prevent it. The pilot
  cedes just enough photos to make room, and the estimates can lean toward the follow-up's verdicts.
  Each ceded photo moves a count by at most one, and the interval is widened by as much as it moved.

### Parts, splits and comparisons

- A name that a part lists twice counts once.
- Known names that together match no photo give an empty part, whose counts are exactly 0 and whose
  accuracy is unknown. It can be split, into nothing, and compared with any part.
- A split's names are in order of their bytes, with "no animal" first.
- In a comparison's standard error, the two parts' leans cancel as far as they're alike.
- If a comparison's efforts are so far apart that rounding would close its interval, each end moves
  out to the next floating-point number. That keeps rule 7, and passes what the checks and unchecked
  photos allow by no more than rounding.
- If several reasons to refuse a part or a comparison of a finished survey apply, any one is given.
