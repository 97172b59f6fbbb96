# Reviews

## 2027-01-08, at 0ce4030

**No bug found.**

### What I tried

All of it went through the released Rust crate, from callers that aren't committed.

- 20,000 small random plans, of which 3,063 were accepted, with ids up to the largest u64 and names
  that were empty, accented, held a NUL or read "no animal". Acceptance agreed with a model of the
  rules. Each accepted survey was run again with its photos, verdicts and list in another order and
  with restarts at random, and gave the same report. It spent its budget, repeated no photo and
  checked every listed one. Splits matched their parts, and swapping a comparison mirrored it, with
  efforts from 1 to the largest u64.
- About 17,000 random networks with known answers, 500 seeds each. The intervals of the accuracy,
  two counts and a comparison held the truth at least 91% of the time in every one, which was the
  search's threshold. With a group that was 80% to 99% unreadable, the accuracy's held it in 98%.
- Raising only the budget, a search for the largest lean, and records that were cut short, held a
  draw twice, or came with another plan or catalog.
- Five million photos, with ids that share their low bits, and with up to 200,000 groups. The
  slowest call was a report on 800,000 checks of 500 species, at 18 seconds.
- README.md's survey and parts samples run, and the small caller prints what it shows.

### Known gaps, for the owner to decide

README.md or NOTES.md names each of these, so none is counted as a bug. Worst first:

1. **Resuming without the list drops it, with no warning.** Take 100,000 empty photos and 300
   labeled lynx, with budget 2,000, pilot 10, minimum 20, seed 1 and lynx listed. Save after the
   pilot, and resume with an empty list. The survey finishes with only 20 of the 300 checked. Once
   the follow-up is in the record, the same slip is refused. Should the record hold the plan?
2. **`resume` can accept other photos.** A finished survey of 1,000 photos rightly labeled deer
   resumed with the same ids labeled elk, and gave an accuracy of 0. The old draws are read under
   the new labels, which matters if the labeler is run again during a survey.
3. **A record that has lost its whole follow-up is accepted.** In the survey of 1, all 1,980 of
   those photos were requested again. With just one draw missing, the record is refused.
4. **A mistaken verdict can't be put right.** `record` refuses a second one, so a typed "Lynx" stays
   a species. Editing the saved record is the only way, and changing one pilot verdict after the
   follow-up was drawn got the whole record refused.
5. **A species that the checks missed has no row, and so no upper limit.** With 50 lynx among
   100,000 photos labeled empty and 2,000 checks, 68 of 200 reports had no lynx row. Looking it up
   as README.md does, by `species["lynx"]`, would then panic in the caller.
6. **A rare species' count can lean a little more than the 11% that README.md reports.** Take 100
   sites of 8 photos labeled deer, with one fox at each of the last 20, and budget 620, pilot 3 and
   minimum 4. Over 5,000 seeds the mean was 17.6 foxes, or 12% low. The intervals held the truth in
   98.7%. With the foxes at the first 20 sites instead, the mean was 20.0.

## 2027-01-08, at e72bb94, a second review

**One bug found.** Everything here went through the released Rust crate, from callers that aren't
committed. Seeds count up from 0.

### Bug: the standard error can be far too small, so a 95% interval holds the truth 73% of the time

**Input.** 500 sites named "000000" to "000499", with one lighting and 7 photos each, all labeled
deer. The ids are 0 to 3,499, and a photo's site is `id / 7`. Volunteers see a fox if `id % 7 == 6`,
and otherwise a deer. The budget is 3,350, the pilot 5 and the minimum 6, and nothing is listed.

**The right answer.** There are 500 foxes. About 95% of seeds should give an interval that holds
500, and the standard error should be about the size of the real error. README.md allows that its
search may have missed the worst case, but it promises approximate 95% intervals, and 73% isn't that.

**What it did.** Seed 3 gives 484 foxes (471.6 to 496.4), with a standard error of 4.7. Of 2,000
seeds, 537 miss the truth, evenly on both sides, and the accuracy's interval misses as often. The
mean count is 500.2, so this isn't the lean that README.md describes.

The first row below is that case, and the others are built in the same way. Both errors are root
mean squares, over 1,000 to 4,000 seeds.

| Sites | Photos a site | Foxes a site | Budget | Pilot | Minimum | Standard error | Real error | Held the truth |
|-|-|-|-|-|-|-|-|-|
| 500 | 7 | 1 | 3,350 | 5 | 6 | 5.1 | 11.9 | **73%** |
| 500 | 7 | 1 | 3,350 | 4 | 6 | 8.7 | 8.7 | 96% |
| 3,000 | 12 | 1 | 35,500 | 10 | 11 | 6.8 | 21.8 | **55%** |
| 500 | 7 | a tenth, at random | 3,250 | 5 | 6 | 2.8 | 6.6 | **82%** |
| 1,500 | 1,000 | 150 | 5,000 | 2 | 3 | 7,083 | 7,972 | **93.5%** |
| 1,500 | 1,000 | 150 | 5,000 | 1 | 3 | 7,631 | 7,623 | 96% |

I saw it only with hundreds of groups or more, and a minimum of one more than the pilot. It's severe
when the groups are small, alike in size and mostly checked. With sizes mixed from 6 to 10, the
standard error was up to a fifth too small, but the intervals held. With millions of photos and a
few thousand checks, it was again up to a fifth too small, and as few as 92% held.

### What else I tried

- A search that climbed toward low coverage through about 60,000 networks of up to 600 checks, for
  counts, accuracies, parts and comparisons. The worst that it found held the truth in 96%.
- Plan numbers up to the largest usize, saved draws from groups that don't exist, and species made
  of Unicode spaces. Nothing panicked, and a rejected verdict left the survey as it was.
- Growing and dropping a catalog during its survey, and moving the survey to a new thread for each
  verdict. The report was the same. Four threads then made 40,000 reports, splits and resumes, with
  no change in the reports or splits, and no growth in memory.
- The small caller, with bad arguments, with 0 to 3 photos, and with just one photo unchecked.

### For the owner to decide

These are in addition to the six above, and I don't count them as bugs. Worst first:

1. **Unreadable photos alone can make a comparison show a difference.** Take 100,000 photos by day
   and as many by night, with deer in half of the readable ones, and 1% and 20% unreadable. With
   equal efforts and 2,000 checks, 992 of 1,000 intervals said that the day had more deer. That
   follows from NOTES.md, but README.md compares day with night and doesn't warn of it.
2. **One late photo stops a survey from resuming.** With one added to a million, all 200 records of
   2,000 checks were refused, and the refusal doesn't say what changed. README.md says to keep the
   photos as they were, so a network that's still taking them needs its own list of the survey's.
3. **Raising the budget after a bad pilot hides mistakes.** Take 10,000 photos with 5% labeled
   wrong, budget 40, pilot 20 and minimum 21, and resume with 400 whenever the pilot finds a mistake.
   Over 10,000 seeds the mean was 4.2% wrong. NOTES.md names this, and `resume` gives no warning.
4. **An accuracy's interval held the truth in 92.7%** of 10,000 seeds, with a listed label beside a
   fogged camera. That was 2,000 right lynx labels, listed, and 2,000 deer labels of which 130 were
   wrong and the rest unreadable, with budget 2,100, pilot 50 and minimum 51. Unlike in the bug, the
   standard error was right. Nearly all of the misses overrated the labels.
5. **Comparing every pair of sites is slow.** For 400 sites and 5,000 checks it took 83 seconds,
   where a split took 5 ms. With 1,000 sites and 100,000 checks, comparing just one site with each
   of the others took 23 seconds.
