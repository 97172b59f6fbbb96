# photocheck

A library for Rust programs. It chooses which automatically labeled wildlife photos a volunteer
should check, and estimates from the verdicts how often the labels are right. It returns corrected
photo counts per species with approximate 95% intervals, and a record of every draw. It can also
check every photo with a rare species' label, report on parts of the network, and compare them. Your
program keeps the images and asks the volunteers.

## Try it

Build the crate, and run the small caller in hosts/rust on a made-up network of five million photos
with 5,000 checks. It prints the whole network, and then a split by lighting. That takes about
3 seconds and 270 MB.

```sh
stet release --lib rust photocheck.stet -o dist/rust
cargo run --release --manifest-path hosts/rust/Cargo.toml -- 5000000 5000
```

```text
5000 checks of 5000000 photos in 240 groups
labels that are right: 95.4% (94.8 to 96.0)

            predicted  corrected        95% interval     truth  label is right
boar           592403     633451    614875 to 652506    631253  100.0% (99.3 to 100.0)
deer          1229279    1219515  1192210 to 1247008   1214054  94.9% (93.4 to 96.1)
fox            341692     307301    292470 to 323035    316274  87.8% (84.4 to 91.2)
lynx            22963      25551      21406 to 32692     24524  100.0% (98.1 to 100.0)
no animal     2813663    2675006  2640993 to 2708834   2663966  95.5% (94.6 to 96.3)
unreadable                139176    114056 to 164605    149929

day: 2770 checks of 2997535 photos
labels that are right: 98.7% (98.2 to 99.1)

            predicted  corrected        95% interval     truth  label is right
boar           379110     385780    375597 to 396502    386868  100.0% (98.9 to 100.0)
deer           745419     739681    724722 to 754844    742457  98.0% (96.6 to 99.1)
fox            198539     190475    182651 to 199340    193520  96.4% (93.0 to 98.8)
lynx            14734      14529      13969 to 19523     15048  100.0% (97.1 to 100.0)
no animal     1659733    1635673  1618461 to 1652685   1629892  99.0% (98.3 to 99.5)
unreadable                 31397      19498 to 45845     29750

night: 2230 checks of 2002465 photos
labels that are right: 90.2% (88.7 to 91.6)

            predicted  corrected        95% interval     truth  label is right
boar           213293     247671    231362 to 264643    244385  100.0% (98.2 to 100.0)
deer           483860     479834    455983 to 503918    471597  89.8% (86.6 to 92.7)
fox            143153     116826    103489 to 131078    122754  75.5% (68.1 to 82.8)
lynx             8229      11022       6977 to 18015      9476  100.0% (96.8 to 100.0)
no animal     1153930    1039333  1008958 to 1069504   1034074  90.3% (88.2 to 92.1)
unreadable                107780     85870 to 129899    120179
```

## Use it

Add `stet_photocheck = { path = "dist/rust" }` to your dependencies. `cargo doc` describes each type.

```rust
use stet_photocheck::{Catalog, Label, Photo, Plan, Survey, Verdict};

fn main() -> Result<(), Box<dyn std::error::Error>> {
    let mut catalog = Catalog::new()?;
    for id in 0..10_000 {
        let lighting = if id < 6_000 { "day" } else { "night" }.into();
        let predicted = Label::Animal("deer".into());
        catalog.add(&Photo { id, site: "ridge".into(), lighting, predicted })?;
    }

    let plan = Plan {
        budget: 300,
        pilot_per_group: 10,
        minimum_per_group: 20,
        seed: 2027,
        check_in_full: vec![],
    };
    let mut survey = Survey::new(&catalog, &plan)?;
    while let Some(photos) = survey.next_round()? {
        for id in photos {
            survey.record(id, &ask_volunteer(id))?;
        }
    }

    let deer = survey.report()?.species["deer"].corrected;
    println!("{:.0} deer photos ({:.0} to {:.0})", deer.value, deer.low, deer.high);
    Ok(())
}

// Yours would show the photo to a person.
fn ask_volunteer(id: u64) -> Verdict {
    match id % 20 {
        0 => Verdict::Unreadable,
        1 => Verdict::Shows(Label::NoAnimal),
        _ => Verdict::Shows(Label::Animal("deer".into())),
    }
}
```

A round's photos can go to many volunteers at once, and be answered in any order.

**Offer volunteers a list of names,** and don't have them type one. Names match exactly, so a
volunteer's "Lynx" is a new species, and makes a predicted "lynx" wrong.

## Save and resume

Call `save` after each `next_round`, and store the result before you hand the photos out. Then save
again as verdicts come in, or fill them in to the stored draws.

```rust
let mut survey = Survey::new(&catalog, &plan)?;
survey.next_round()?;
let saved = survey.save()?; // Store all three fields: fingerprint, plan and draws.

// After a restart, build the catalog and the plan again.
let mut survey = Survey::resume(&catalog, &plan, &saved)?;
for draw in saved.draws.iter().filter(|draw| draw.verdict.is_none()) {
    survey.record(draw.photo, &ask_volunteer(draw.photo))?;
}
while let Some(photos) = survey.next_round()? {
    for id in photos {
        survey.record(id, &ask_volunteer(id))?;
    }
}
```

A `SavedSurvey` is plain data, to store in any way you like. It has the plan, the draws and a 64-bit
fingerprint of all the photos, so it doesn't grow with the unchecked ones. The photos may be added
again in any order, and the order and repeats of the plan's list don't matter. Otherwise `resume`
gives the first of these reasons that applies:

| Reason | When |
|-|-|
| A `Refusal` | The plan couldn't start a survey of these photos. |
| `Mismatch::OtherPhotos` | Any photo was added or removed, or has another site, lighting or predicted label. |
| `Mismatch::OtherPlan` | The budget, pilot, minimum, seed or listed labels differ. |
| `Mismatch::OtherDraws` | Only the draws are wrong, as when part of a round is missing. |

- **Keep the survey's own list of photos and labels,** if the cameras or the labeler are still
  running. One new photo or label is enough for a refusal.
- The checks are against slips, and don't stop a forgery. A save that has lost its whole last round
  looks like an earlier one, so that round would be requested again.
- **An old record gets weaker checks.** If you saved just `survey.draws()`, before there was `save`,
  call `Survey::resume_old_record(&catalog, &plan, &draws)`. It only checks that those photos and
  that plan lead to the same draws, and gives `RecordMismatch` if not. So it can accept photos that
  were labeled again, or, before the follow-up, another budget, minimum or list, and nothing warns
  you. For a survey from before plans had a list, that's `vec![]`. Use `save` from then on.

## Check every photo with a rare label

Rare labels make small groups, which get the fewest checks. To have a person see every photo that's
labeled lynx, at every site and in every lighting, list that label in the plan:

```rust
let plan = Plan {
    budget: 2_000,
    pilot_per_group: 10,
    minimum_per_group: 20,
    seed: 2027,
    check_in_full: vec![Label::Animal("lynx".into())],
};
let mut survey = Survey::new(&catalog, &plan)?;
```

The pilot is the same as without the list, and the rest of those photos come in the follow-up. You
may list several labels, including `Label::NoAnimal`, in any order.

- **Listed photos come out of the budget.** With 300 labeled lynx, this plan leaves 1,700 checks for
  the other groups, so raise the budget if you want their intervals as narrow as before. A listed
  group's minimum is all of its photos, and `Refusal::BudgetTooSmall` gives the smallest budget that
  covers every minimum.
- **Only the predicted label counts.** The part labeled lynx is exact. But photos with other labels
  may hide more lynx, so the whole report's lynx count still has an interval.
- **Names match exactly.** If no photo has a listed label, such as "Lynx", the survey is refused
  with `Refusal::UnknownLabel`, which gives the label.

## Parts of the network

A `Part` lists sites, lightings and predicted labels, and holds the photos that match all three. A
list that's `None` matches every photo. Once the whole survey is finished, you can report on a part,
split it, or compare it with another. This carries on from the example above:

```rust
use stet_photocheck::{Attribute, Part};

let day = Part { lightings: Some(vec!["day".into()]), ..Part::default() };
let night = Part { lightings: Some(vec!["night".into()]), ..Part::default() };

let report = survey.report_on(&night)?;
println!("{:.0} deer photos at night", report.species["deer"].corrected.value);

for site in survey.split(&night, Attribute::Site)? {
    println!("{}: {} checks of {} photos", site.name, site.report.checks, site.report.photos);
}

// The cameras ran for 420 hours by day, and 300 by night.
let more = survey.compare(&day, 420, &night, 300, &Label::Animal("deer".into()))?;
println!("{:.1} more per hour by day ({:.1} to {:.1})", more.value, more.low, more.high);

// Any of these could show a deer too.
for (name, part, hours) in [("day", &day, 420.0), ("night", &night, 300.0)] {
    let unreadable = survey.report_on(part)?.unreadable.corrected.value;
    println!("{name}: {unreadable:.0} unreadable photos, or {:.1} per hour", unreadable / hours);
}
```

- **Unreadable photos can look like fewer animals.** A comparison counts only the photos in which a
  volunteer could recognize the species, and its interval doesn't allow for what the unreadable ones
  show. Take 100 photos by day and 100 by night, with deer in half of the readable ones. If 2 are
  unreadable by day and 20 by night, the day has exactly 9 more deer. So show each part's unreadable
  photos beside a difference, as above.
- **Small parts have wide intervals.** A part's figures come from its own checks alone, and the
  budget is divided for the whole network's sake. So a species that wasn't seen in a part has a
  count of 0, but may have a large upper limit. Raise `minimum_per_group` if each site matters.
- **A comparison covers labeling mistakes only,** and not the luck of which animals passed the
  cameras. An interval that leaves out 0 says that these photos differ, and not that the places do.
- A split by predicted label shows what each label is mistaken for.
- Splitting 1,000 sites with 20 groups each takes about one and a half times as long as the whole
  report. Every part has a row for every species, so hundreds of species and next to no checks make
  it slower: with 300 species and two checks a site, it took nine times as long, or 0.2 seconds.

A refusal leaves the survey usable, and gives one of these reasons:

| Reason | When |
|-|-|
| `Unfinished` | The survey has checks to go, even if the part's own are in. This comes first. |
| `BadPart::EmptyList` | A list is empty. |
| `BadPart::UnknownName` | No photo of the survey has a listed name. |
| `BadComparison::SharedPhotos` | The parts share a photo. |
| `BadComparison::ZeroEffort` | An effort is 0. |
| `BadComparison::UnknownSpecies` | The species has no row in the whole report. |

## How it works

1. Photos are grouped by site, lighting and predicted species. "No animal" is a prediction too.
2. The pilot draws the same number of photos at random from each group.
3. The follow-up divides the rest of the budget in proportion to each group's size times the
   variability of its pilot's verdicts, with no group below its minimum or above its size. So a
   group with a listed label gets all of its photos, and the others divide what's left.
4. Each round's verdicts are scaled up to a share of the group that doesn't depend on them. Simply
   pooling the rounds would make the labels look better than they are.

The intervals allow for mistakes that the sample missed, so they usually err on the wide side, most
of all for rare species and small budgets. They cover only the luck of the draw: volunteers are
taken to be right. Go by the interval and not the standard error where few checks tell anything, as
for a species that was hardly seen, or an accuracy with only a handful of readable checks. The
standard error can then be far too small, or 0.

## If you check most of the photos

The estimates are made for checking a small part of the photos. Two things change as a survey nears
a full check, where they become exact.

- **A count can lean.** If a follow-up has more photos than its share of the group, the pilot cedes
  some of its own share to make room (NOTES.md). Rare verdicts are undercounted, and more groups
  don't average that out. With 90% checked in groups of 50, a species in a tenth of the photos came
  out about 1% low. The worst that's known is about 12% low, for a species with one photo in a
  group of eight, with 78% checked and a pilot of three. The intervals and standard errors allow
  for the lean. In a report, only a group whose `pilot_covers` and `follow_up_checks` add up to its
  `photos` can have ceded any, and one with a listed label never has.
- **A standard error can be on the wide side.** One survey can't always tell a lean from luck, or
  say how the last photo or two of a group differ. With hundreds of mixed groups that ceded photos,
  it was 1.5 times the real error, and it can be many times an error that's next to nothing.

## What's proved

The proofs are about which photos are requested, the record, and the exact numbers in a report.
**No corrected count, accuracy, interval or comparison's figure is proved.** Those are tested, as
the next section says.

Starting a survey:

- A plan needs a pilot of at least 1, and a minimum that's larger than the pilot. It's then accepted
  exactly when there are photos, each listed label is on one of them, and the budget covers every
  group's minimum and is no more than the number of photos. A group smaller than the minimum needs
  only its own photos, and one with a listed label needs them all.
- Having no photos is refused first. Next comes a listed label that no photo has, and the refusal
  gives that label. A refusal for too small a budget gives the checks that the minimums need.

Checking photos:

- A survey never requests a photo twice, and each photo that it requests goes in the record.
- A requested photo takes its first verdict. Any other is refused, and changes nothing.

Resuming:

- `save` gives the survey's plan and draws. `resume` succeeds only if it's given the saved budget,
  pilot, minimum, seed and listed labels, and never refuses those as another plan. Telling other
  photos from the survey's own is only tested.

The report:

- It has exactly the budget's number of draws. Each group had the plan's pilot and at least its
  minimum, or was checked in full if it's smaller.
- Every photo with a listed label has a verdict.
- Each photo is in the group of its own site, lighting and predicted species. The report lists each
  group once, with its true size, and each draw under its photo's own group.
- A species has a row exactly when it was predicted or seen. In each row, `predicted` counts the
  photos with that label, and `confirmed` the draws with that verdict.
- An unreadable photo is never confirmed as "no animal". Within one group's round of checks, it
  counts toward no label, and makes none right or wrong. That this carries through to the corrected
  counts and accuracies is only tested.
- The cause of the lean described above is limited. A pilot cedes photos only to make room for the
  follow-up's, and no more of them than the extra checks that the verdicts won for its group.
  Working out those extra checks, and how far a count leans, are only tested.

Parts, splits and comparisons:

- A part has the whole report's rows. Its `photos`, `checks`, `predicted` and `confirmed` count just
  its own photos and their draws. However the network is divided into parts, those numbers add up to
  the whole's.
- A split gives each name that has photos in the part, once, with the same rows and exact numbers as
  asking for it alone. The names' order is only tested.
- Each of the three is refused exactly when a reason in the table above applies, and as unfinished
  whenever the survey is. Which of the other reasons is given is only tested.

These limits apply to all of the rules:

- **After a restart, they hold for the photos, plan and draws that you gave to `resume`,** or to
  `resume_old_record`, which can't always tell if those have changed.
- An invalid argument, such as a blank species or a minimum that isn't larger than the pilot, is
  rejected before the call starts, and not with one of the refusals above.
- The proofs cover the calls that return. They don't rule out a panic, after which that survey or
  catalog can't be used.

## What's only tested, or checked at run time

- Draws are evenly random, and the follow-up goes by size and variability.
- A list leaves the pilot's photos as they were, and its order and repeats change nothing. The other
  groups are sampled and weighted as if the listed photos and their checks weren't there. With
  nothing listed, one survey's draws and values are compared with those from before plans had a
  list, and a record from then resumes. Standard errors and intervals can differ between versions.
- The corrected counts add up to the number of photos, and are exact if every photo is checked.
  Every count and accuracy agrees with a plain model that works from the record.
- While a photo is unchecked, a count's interval holds at least two whole numbers.
- A part's corrected counts and accuracies agree with the same model, and those of any division add
  up to the whole's apart from rounding. The part that is everything has the whole report's figures,
  and a split has those of each part alone. A part's counts don't gain from its unreadable photos.
- A part's count or a comparison has no width only if every photo in it was checked, and stays
  within what the checks and unchecked photos allow. A comparison agrees with its parts' reports,
  and swapping them mirrors it.
- For one large group, the ends of an interval are close to the exact binomial limits, even if every
  check agreed. For one group of up to 400 photos, with few of them checked or few left, at least
  95% of all possible samples give an interval that holds the truth.
- Over thousands of simulated surveys that check about 3% of the photos, the estimates show no bias,
  their standard errors match the real errors, and at least 95% of their intervals hold the truth.
  That's for the networks in calibration.tests, and isn't a promise for every network. The surveys
  that check most of the photos, above, are in hosts/rust/tests/lean.rs.
- For every group of up to six photos with four kinds of verdict, and every way that its pilot could
  size its follow-up, a count's standard error over many such groups is at least the real error, or
  95% of it where pilots cede photos. So is an accuracy's where they don't (errors.tests).
- In simulated surveys of 500 to 1,500 groups, and beside a camera whose photos are mostly
  unreadable, at least 95% of the intervals hold the truth, and the standard errors are from 0.95 to
  1.6 times the real errors (hosts/rust/tests/coverage.rs).
- At least 95% of the intervals of parts and comparisons hold the truth, in the simulated surveys of
  calibration.tests, and over all possible samples when one small group is compared with another.
- Each report checks at run time that every group has a pilot, that it has a follow-up unless the
  pilot checked it in full, and that each round stands for at least its own photos.
- Both ways to resume check on every call that the rebuilt survey has exactly the saved draws. That
  a survey always resumes with its own photos and plan is tested, wherever it was saved, and so are
  the refusal of other photos and the order of the reasons. The fingerprint is a checksum, so other
  photos could match it by chance, about once in 2⁶⁴ tries.
- The Rust caller is tested, with several volunteers at once and at full size, by test/hosts.sh.
  That also times a million checks in 20,000 groups, which take a few seconds, a list of 100,000
  labels, and a split of 1,000 sites, which has to take no longer than five whole reports.
