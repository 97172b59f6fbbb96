# Reviews

## 2027-01-08, at 0ce4030

**No bug found.**

### What I tried

All of it went through the released Rust crate, from callers that aren't committed.

- 20,000 small random plans, of which 3,063 were accepted, with ids up to the largest u64 and names
  that were empty, accented, held a NUL or read "no animal". Acceptance agreed with a model of the
  rules. Each accepted survey was run again with its photos, verdicts and list in another order and
  with restarts at random, and gave the same report. It spent its budget, repeated no photo and
  checked every listed one. Splits matched their parts, and swapping a comparison mirrored it, with
  efforts from 1 to the largest u64.
- About 17,000 random networks with known answers, 500 seeds each. The intervals of the accuracy,
  two counts and a comparison held the truth at least 91% of the time in every one, which was the
  search's threshold. With a group that was 80% to 99% unreadable, the accuracy's held it in 98%.
- Raising only the budget, a search for the largest lean, and records that were cut short, held a
  draw twice, or came with another plan or catalog.
- Five million photos, with ids that share their low bits, and with up to 200,000 groups. The
  slowest call was a report on 800,000 checks of 500 species, at 18 seconds.
- README.md's survey and parts samples run, and the small caller prints what it shows.

### Known gaps, for the owner to decide

README.md or NOTES.md names each of these, so none is counted as a bug. Worst first:

1. **Resuming without the list drops it, with no warning.** Take 100,000 empty photos and 300
   labeled lynx, with budget 2,000, pilot 10, minimum 20, seed 1 and lynx listed. Save after the
   pilot, and resume with an empty list. The survey finishes with only 20 of the 300 checked. Once
   the follow-up is in the record, the same slip is refused. Should the record hold the plan?
2. **`resume` can accept other photos.** A finished survey of 1,000 photos rightly labeled deer
   resumed with the same ids labeled elk, and gave an accuracy of 0. The old draws are read under
   the new labels, which matters if the labeler is run again during a survey.
3. **A record that has lost its whole follow-up is accepted.** In the survey of 1, all 1,980 of
   those photos were requested again. With just one draw missing, the record is refused.
4. **A mistaken verdict can't be put right.** `record` refuses a second one, so a typed "Lynx" stays
   a species. Editing the saved record is the only way, and changing one pilot verdict after the
   follow-up was drawn got the whole record refused.
5. **A species that the checks missed has no row, and so no upper limit.** With 50 lynx among
   100,000 photos labeled empty and 2,000 checks, 68 of 200 reports had no lynx row. Looking it up
   as README.md does, by `species["lynx"]`, would then panic in the caller.
6. **A rare species' count can lean a little more than the 11% that README.md reports.** Take 100
   sites of 8 photos labeled deer, with one fox at each of the last 20, and budget 620, pilot 3 and
   minimum 4. Over 5,000 seeds the mean was 17.6 foxes, or 12% low. The intervals held the truth in
   98.7%. With the foxes at the first 20 sites instead, the mean was 20.0.
