# photocheck

A network of camera traps takes millions of photos. Software labels each one with a species, and is
sometimes wrong, but people only have time to check a few thousand. This library, for Rust programs,
chooses which photos they should check. From their verdicts it estimates how often the labels are
right, and how many photos really show each species, with approximate 95% intervals. Your program
keeps the images and asks the volunteers.

## How a survey works

You put your photos in a *catalog*, and write a *plan* for checking them. The plan's *budget* is the
number of checks to make in all.

1. The photos are sorted into *groups*, each with one site, lighting and predicted label. "No
   animal" is a label too.
2. The first round of checks is the *pilot*. It draws the same number of photos at random from each
   group. A volunteer gives each a *verdict*, which is a species, no animal, or unreadable.
3. The second round is the *follow-up*. It divides the rest of the budget in proportion to each
   group's size times how much its pilot's verdicts varied. Over both rounds, every group gets at
   least the plan's *minimum*, or all of its photos if it has fewer.
4. The *report* scales each round's verdicts up to a share of its group that's set beforehand.
   Simply pooling the rounds would make the labels look better than they are.

## Run a survey

Build the crate, and add `stet_photocheck = { path = "dist/rust" }` to your dependencies, with the
path as your project sees it. `cargo doc` describes each type.

```sh
stet release --lib rust photocheck.stet -o dist/rust
```

```rust
use stet_photocheck::{Catalog, Estimate, Label, Photo, Plan, Survey, Verdict};

fn main() -> Result<(), Box<dyn std::error::Error>> {
    let mut catalog = Catalog::new()?;
    for id in 0..10_000 {
        let lighting = if id < 6_000 { "day" } else { "night" }.into();
        let predicted = Label::Animal("deer".into());
        catalog.add(&Photo { id, site: "ridge".into(), lighting, predicted })?;
    }

    let plan = Plan {
        budget: 300,
        pilot_per_group: 10,
        minimum_per_group: 20,
        seed: 2027,
        check_in_full: vec![],
    };
    let mut survey = Survey::new(&catalog, &plan)?;
    while let Some(photos) = survey.next_round()? {
        for id in photos {
            survey.record(id, &ask_volunteer(id))?;
        }
    }

    let report = survey.report()?;
    for name in ["deer", "lynx"] {
        match report.species.get(name) {
            Some(row) => {
                let Estimate { value, low, high, .. } = row.corrected;
                println!("{value:.0} {name} photos ({low:.0} to {high:.0})");
            }
            None => println!("no {name} was predicted or seen, but there may still be some"),
        }
    }

    Ok(())
}

// Yours would show the photo to a person.
fn ask_volunteer(id: u64) -> Verdict {
    match id % 20 {
        0 => Verdict::Unreadable,
        1 => Verdict::Shows(Label::NoAnimal),
        _ => Verdict::Shows(Label::Animal("deer".into())),
    }
}
```

- **Look a species up with `get`.** A species that was neither predicted nor seen has no row, so
  `species["lynx"]` would panic here. It may still be present, in photos that nobody checked.
- **Offer volunteers a list of names,** and don't have them type one. Names match exactly, so a
  volunteer's "Lynx" is a new species, and makes a predicted "lynx" wrong.
- A round's photos can go to many volunteers at once, and be answered in any order.

In a species' row, `predicted` is the number of photos with that label, and `confirmed` is the
number in which a volunteer saw it. Those are exact. `corrected` estimates how many of all the
photos show it, and `accuracy` how often its label is right. The report also has figures for no
animal and for unreadable photos, and the *record*, which has a *draw* for each photo that was
requested.

For a larger example, run the caller in hosts/rust on a made-up network of five million photos with
5,000 checks. That takes about 3 seconds and 270 MB. It prints this table, and then one for the day
and one for the night.

```sh
cargo run --release --manifest-path hosts/rust/Cargo.toml -- 5000000 5000
```

```text
5000 checks of 5000000 photos in 240 groups
labels that are right: 95.4% (94.8 to 96.0)

            predicted  corrected        95% interval     truth  label is right
boar           592403     633451    614875 to 652506    631253  100.0% (99.3 to 100.0)
deer          1229279    1219515  1192210 to 1247008   1214054  94.9% (93.4 to 96.1)
fox            341692     307301    292470 to 323035    316274  87.8% (84.4 to 91.2)
lynx            22963      25551      21406 to 32692     24524  100.0% (98.1 to 100.0)
no animal     2813663    2675006  2640993 to 2708834   2663966  95.5% (94.6 to 96.3)
unreadable                139176    114056 to 164605    149929
```

## How far to trust the figures

The intervals cover only the luck of the draw, since volunteers are taken to be right. They allow
for mistakes that the sample missed, so they usually err on the wide side, most of all for rare
species and small budgets.

Each estimate also has a standard error, which is the typical size of its whole error. **Go by the
interval and not the standard error where few checks tell anything,** as for a species that was
hardly seen, or an accuracy with only a handful of readable checks. The standard error can then be
far too small, or 0. Standard errors and intervals may also differ between versions of the library.

The estimates are made for checking a small part of the photos. Two things change as a survey nears
a full check, where they become exact.

- **A count can lean** to one side of the truth. If a follow-up has more photos than its share of
  the group, the pilot *cedes* some of its own share to make room. Rare verdicts are undercounted,
  and more groups don't average that out. With 90% checked in groups of 50, a species in a tenth of
  the photos came out about 1% low. The worst that's known is about 12% low, for a species with one
  photo in a group of eight, with 78% checked and a pilot of three. The intervals and standard
  errors allow for the lean. In a report, only a group whose `pilot_covers` and `follow_up_checks`
  add up to its `photos` can have ceded any, and one with a listed label never has.
- **A standard error can be on the wide side.** One survey can't always tell a lean from luck, or
  say how the last photo or two of a group differ. With hundreds of mixed groups that ceded photos,
  it was 1.5 times the real error, and it can be many times an error that's next to nothing.

## Save and resume

Call `save` after each `next_round`, and store the result before you hand the photos out. Then save
again as verdicts come in, or fill them in to the stored draws.

```rust,ignore
let mut survey = Survey::new(&catalog, &plan)?;
survey.next_round()?;
let saved = survey.save()?; // Store all three fields: fingerprint, plan and draws.

// After a restart, build the catalog and the plan again.
let mut survey = Survey::resume(&catalog, &plan, &saved)?;
for draw in saved.draws.iter().filter(|draw| draw.verdict.is_none()) {
    survey.record(draw.photo, &ask_volunteer(draw.photo))?;
}
while let Some(photos) = survey.next_round()? {
    for id in photos {
        survey.record(id, &ask_volunteer(id))?;
    }
}
```

A `SavedSurvey` is plain data, to store in any way you like. It has the plan, the draws and a 64-bit
fingerprint of all the photos, so it doesn't grow with the unchecked ones. The photos may be added
again in any order, and the order and repeats of the plan's list don't matter. Otherwise `resume`
gives the first of these reasons that applies:

| Reason | When |
|-|-|
| A `Refusal` | The plan couldn't start a survey of these photos. |
| `Mismatch::OtherPhotos` | Any photo was added or removed, or has another site, lighting or predicted label. |
| `Mismatch::OtherPlan` | The budget, pilot, minimum, seed or listed labels differ. |
| `Mismatch::OtherDraws` | Only the draws are wrong, as when part of a round is missing. |

- **Keep the survey's own list of photos and labels,** if the cameras or the labeler are still
  running. One new photo or label is enough for a refusal.
- The checks are against slips, and don't stop a forgery. A save that has lost its whole last round
  looks like an earlier one, so that round would be requested again.
- **An old record gets weaker checks.** If you saved just `survey.draws()`, before there was `save`,
  call `Survey::resume_old_record(&catalog, &plan, &draws)`. It only checks that those photos and
  that plan lead to the same draws, and otherwise gives `RecordMismatch`, which can't say what
  differs. So it can accept photos that were labeled again, or, before the follow-up, another
  budget, minimum or list, and nothing warns you. For a survey from before plans had a list, that's
  `vec![]`. Use `save` from then on.

## Check every photo with a rare label

Rare labels make small groups, which get the fewest checks. To have a person see every photo that's
labeled lynx, at every site and in every lighting, list that label in the plan:

```rust,ignore
let plan = Plan {
    budget: 2_000,
    pilot_per_group: 10,
    minimum_per_group: 20,
    seed: 2027,
    check_in_full: vec![Label::Animal("lynx".into())],
};
let mut survey = Survey::new(&catalog, &plan)?;
```

The pilot is the same as without the list, and the rest of those photos come in the follow-up. You
may list several labels, including `Label::NoAnimal`. Their order and repeats don't matter.

- **Listed photos come out of the budget.** With 300 labeled lynx, this plan leaves 1,700 checks for
  the other groups, so raise the budget if you want their intervals as narrow as before. A listed
  group's minimum is all of its photos, and `Refusal::BudgetTooSmall` gives the smallest budget that
  covers every minimum.
- **Only the predicted label counts.** The part labeled lynx is exact. But photos with other labels
  may hide more lynx, so the whole report's lynx count still has an interval.
- **Names match exactly.** If no photo has a listed label, such as "Lynx", the survey is refused
  with `Refusal::UnknownLabel`, which gives the label.

## Parts of the network

A `Part` lists sites, lightings and predicted labels, and holds the photos that match all three. A
list that's `None` matches every photo. Once the whole survey is finished, you can report on a part,
split it, or compare it with another. A comparison is the first part's corrected count per unit of
effort minus the second's, so swapping the parts mirrors it. This carries on from the first example:

```rust,ignore
use stet_photocheck::{Attribute, Part};

let day = Part { lightings: Some(vec!["day".into()]), ..Part::default() };
let night = Part { lightings: Some(vec!["night".into()]), ..Part::default() };

if let Some(deer) = survey.report_on(&night)?.species.get("deer") {
    println!("{:.0} deer photos at night", deer.corrected.value);
}

for site in survey.split(&night, Attribute::Site)? {
    println!("{}: {} checks of {} photos", site.name, site.report.checks, site.report.photos);
}

// The cameras ran for 420 hours by day, and 300 by night.
let more = survey.compare(&day, 420, &night, 300, &Label::Animal("deer".into()))?;
println!("{:.1} more per hour by day ({:.1} to {:.1})", more.value, more.low, more.high);

// Any of these could show a deer too.
for (name, part, hours) in [("day", &day, 420.0), ("night", &night, 300.0)] {
    let unreadable = survey.report_on(part)?.unreadable.corrected.value;
    println!("{name}: {unreadable:.0} unreadable photos, or {:.1} per hour", unreadable / hours);
}
```

- **Unreadable photos can look like fewer animals.** A comparison counts only the photos in which a
  volunteer could recognize the species, and its interval doesn't allow for what the unreadable ones
  show. Take 100 photos by day and 100 by night, with deer in half of the readable ones. If 2 are
  unreadable by day and 20 by night, the day has exactly 9 more deer. So show each part's unreadable
  photos beside a difference, as above.
- **Small parts have wide intervals.** A part's figures come from its own checks alone, and the
  budget is divided for the whole network's sake. So a species that wasn't seen in a part has a
  count of 0, but may have a large upper limit. Raise `minimum_per_group` if each site matters.
- **A comparison covers labeling mistakes only,** and not the luck of which animals passed the
  cameras. An interval that leaves out 0 says that these photos differ, and not that the places do.
- A split by predicted label shows what each label is mistaken for.
- Splitting 1,000 sites with 20 groups each takes about one and a half times as long as the whole
  report. Every part has a row for every species, so hundreds of species and next to no checks make
  it slower: with 300 species and two checks a site, it took nine times as long, or 0.2 seconds.

A refusal leaves the survey usable, and gives one of these reasons:

| Reason | When |
|-|-|
| `Unfinished` | The survey has checks to go, even if the part's own are in. This comes first. |
| `BadPart::EmptyList` | A list is empty. |
| `BadPart::UnknownName` | No photo of the survey has a listed name. |
| `BadComparison::SharedPhotos` | The parts share a photo. |
| `BadComparison::ZeroEffort` | An effort is 0. |
| `BadComparison::UnknownSpecies` | The species has no row in the whole report. |

## What's proved

The proofs are about which photos are requested, the record, and the exact numbers in a report.
**No corrected count, accuracy, interval or comparison's figure is proved.** Those are tested, as
the next section says.

### Starting a survey

- A plan needs a pilot of at least 1, and a minimum that's larger than the pilot. It's then accepted
  exactly when there are photos, each listed label is on one of them, and the budget covers every
  group's minimum and is no more than the number of photos. A group smaller than the minimum needs
  only its own photos, and one with a listed label needs them all.
- Having no photos is refused first. Next comes a listed label that no photo has, and the refusal
  gives that label. A refusal for too small a budget gives the checks that the minimums need.

### Checking photos

- A survey never requests a photo twice, and each photo that it requests goes in the record.
- A requested photo takes its first verdict. Any other is refused, and changes nothing.

### Resuming

- `save` gives the survey's plan and draws. `resume` succeeds only if it's given the saved budget,
  pilot, minimum, seed and listed labels, and never refuses those as another plan. Telling other
  photos from the survey's own is only tested.

### The report

- It has exactly the budget's number of draws. Each group had the plan's pilot and at least its
  minimum, or was checked in full if it's smaller.
- Every photo with a listed label has a verdict.
- Each photo is in the group of its own site, lighting and predicted species. The report lists each
  group once, with its true size, and each draw under its photo's own group.
- A species has a row exactly when it was predicted or seen. In each row, `predicted` counts the
  photos with that label, and `confirmed` the draws with that verdict.
- An unreadable photo is never confirmed as "no animal". Within one group's round of checks, it
  counts toward no label, and makes none right or wrong. That this carries through to the corrected
  counts and accuracies is only tested.
- The cause of the lean described above is limited. A pilot cedes photos only to make room for the
  follow-up's, and no more of them than the extra checks that the verdicts won for its group.
  Working out those extra checks, and how far a count leans, are only tested.

### Parts, splits and comparisons

- A part has the whole report's rows. Its `photos`, `checks`, `predicted` and `confirmed` count just
  its own photos and their draws. However the network is divided into parts, those numbers add up to
  the whole's.
- A split gives each name that has photos in the part, once, with the same rows and exact numbers as
  asking for it alone. The names' order is only tested.
- Each of the three is refused exactly when a reason in the table above applies, and as unfinished
  whenever the survey is. Which of the other reasons is given is only tested.

### Limits of all these proofs

- **After a restart, they hold for the photos, plan and draws that you gave to `resume`,** or to
  `resume_old_record`, which can't always tell if those have changed.
- An invalid argument, such as a blank species or a minimum that isn't larger than the pilot, is
  rejected before the call starts, and not with one of the refusals above.
- The proofs cover the calls that return. They don't rule out a panic, after which that survey or
  catalog can't be used.

## What's only tested

- **The sampling is tested.** Draws are evenly random, and the follow-up goes by size and
  variability. Listing a label leaves the pilot as it was, and the other groups are sampled and
  weighted as if the listed photos and their checks weren't there.
- **The estimates are tested against a plain model** that works from the record. Corrected counts
  add up to the number of photos, and the parts' add up to the whole's. The part that is everything
  has the whole report's figures, and a split has those of each part alone. The interval of a count
  or a comparison stays within what the checks and unchecked photos allow, and has no width only if
  every photo in it was checked.
- **The uncertainty is tested** in thousands of simulated surveys, and over every possible sample of
  small groups. At least 95% of the intervals hold the truth. The estimates show no bias, and the
  standard errors are close to the real errors, apart from the limits in "How far to trust the
  figures". That's for the networks that were tried, and isn't a promise for every network.
- **Resuming is tested** with surveys that were saved at any point. Each resumes with its own photos
  and plan, and is refused with other photos. The fingerprint is a checksum, so other photos could
  match it by chance, about once in 2⁶⁴ tries.
- **The Rust crate is tested** with the first example above, with several volunteers at once, and
  with five million photos. A million checks in 20,000 groups take a few seconds.

Two more rules are checked on every call. A resumed survey has exactly the saved draws. In a report,
every group has a pilot, and a follow-up unless the pilot checked it in full, and each round stands
for at least its own photos.

## Working on the library

Start with photocheck.stet, which has a survey's calls. catalog.stet groups the photos, plan.stet
and allocation.stet divide the budget, and sampler.stet draws. weighting.stet decides how many
photos each round stands for, estimate.stet has the statistics, and summary.stet uses them to fill
in the types of report.stet. NOTES.md has the rules that every change has to keep.

Run `stet prove --thorough` for the proofs, and `stet test --thorough --scripts` for the tests,
including those in hosts/rust.
