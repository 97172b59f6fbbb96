# photocheck

A library for Rust programs. It chooses which automatically labeled wildlife photos a volunteer
should check, and estimates from the verdicts how often the labels are right. It returns corrected
photo counts per species with approximate 95% intervals, and a record of every draw. Your program
keeps the images and asks the volunteers.

## Try it

Build the crate, and run the small caller in hosts/rust on a made-up network of five million photos
with 5,000 checks. That takes about 3 seconds and 270 MB.

```sh
stet release --lib rust photocheck.stet -o dist/rust
cargo run --release --manifest-path hosts/rust/Cargo.toml -- 5000000 5000
```

```text
5000 checks of 5000000 photos in 240 groups
labels that are right: 95.4% (94.8 to 96.0)

            predicted  corrected        95% interval     truth  label is right
boar           592403     633451    614875 to 652506    631253  100.0% (99.3 to 100.0)
deer          1229279    1219515  1192210 to 1247008   1214054  94.9% (93.4 to 96.1)
fox            341692     307301    292470 to 323035    316274  87.8% (84.4 to 91.2)
lynx            22963      25551      21406 to 32692     24524  100.0% (98.1 to 100.0)
no animal     2813663    2675006  2640993 to 2708834   2663966  95.5% (94.6 to 96.3)
unreadable                139176    114056 to 164605    149929
```

## Use it

Add `stet_photocheck = { path = "dist/rust" }` to your dependencies. `cargo doc` describes each type.

```rust
use stet_photocheck::{Catalog, Label, Photo, Plan, Survey, Verdict};

fn main() -> Result<(), Box<dyn std::error::Error>> {
    let mut catalog = Catalog::new()?;
    for id in 0..10_000 {
        let lighting = if id < 6_000 { "day" } else { "night" }.into();
        let predicted = Label::Animal("deer".into());
        catalog.add(&Photo { id, site: "ridge".into(), lighting, predicted })?;
    }

    let plan = Plan { budget: 300, pilot_per_group: 10, minimum_per_group: 20, seed: 2027 };
    let mut survey = Survey::new(&catalog, &plan)?;
    while let Some(photos) = survey.next_round()? {
        for id in photos {
            survey.record(id, &ask_volunteer(id))?;
        }
    }

    let deer = survey.report()?.species["deer"].corrected;
    println!("{:.0} deer photos ({:.0} to {:.0})", deer.value, deer.low, deer.high);
    Ok(())
}

// Yours would show the photo to a person.
fn ask_volunteer(id: u64) -> Verdict {
    match id % 20 {
        0 => Verdict::Unreadable,
        1 => Verdict::Shows(Label::NoAnimal),
        _ => Verdict::Shows(Label::Animal("deer".into())),
    }
}
```

A round's photos can go to many volunteers at once, and be answered in any order.

To survive a restart, save `survey.draws()` after each `next_round`, before you hand its photos out,
and keep the verdicts in it up to date. `Survey::resume(&catalog, &plan, &saved)` then carries on.
The saved draws that have no verdict are the ones still to answer. Save a round all at once, and
keep the plan and the photos as they were. A record with part of a round is refused. One that has
lost its whole last round looks like an earlier save, so that round would be requested again.

## How it works

1. Photos are grouped by site, lighting and predicted species. "No animal" is a prediction too.
2. The pilot draws the same number of photos at random from each group.
3. The follow-up divides the rest of the budget in proportion to each group's size times the
   variability of its pilot's verdicts, with no group below its minimum or above its size.
4. Each round's verdicts are scaled up to a share of the group that doesn't depend on them. Simply
   pooling the rounds would make the labels look better than they are.

The intervals allow for mistakes that the sample missed, so they usually err on the wide side, most
of all for rare species and small budgets. They cover only the luck of the draw: volunteers are
taken to be right.

## If you check most of the photos

The estimates are made for checking a small part of the photos. Two things change as a survey nears
a full check, where they become exact.

- **A count can lean.** If a follow-up has more photos than its share of the group, the pilot cedes
  some of its own share to make room (NOTES.md). Rare verdicts are undercounted, and more groups
  don't average that out. With 90% checked in groups of 50, a species in a tenth of the photos came
  out about 1% low. The worst that a search found was about 11% low, for a species with one photo
  in a group of nine, with 82% checked and a pilot of four. The intervals are widened to allow for
  the lean. In a report, only a group whose `pilot_covers` and `follow_up_checks` add up to its
  `photos` can have ceded any.
- **The intervals have little width to spare.** In simulations, as few as 95% of them held the
  truth, and a search may not have found the worst case.

## What's proved

- A survey never requests a photo twice, and each photo that it requests goes in the record. After
  a restart, that covers the draws that you gave to `resume`.
- A budget is accepted exactly when there are photos, it covers every group's minimum, and it's no
  more than the number of photos. A group smaller than the minimum needs only its own photos.
- Each photo is put in the group of its own site, lighting and predicted species. A report lists
  each of those groups once, with its true size, and each draw under its photo's own group.
- A report has exactly the budget's number of draws. Each group had the plan's pilot, and at least
  the minimum of its own photos were drawn, or all of them if it's smaller.
- A requested photo takes its first verdict. Any other is refused, and changes nothing.
- In each row of a report, `predicted` is the size of all the groups with that label, and
  `confirmed` counts just the draws with that verdict. So an unreadable photo is never confirmed as
  "no animal". Which species get a row is only tested.
- Each verdict is gathered under its own group and round. When a round's verdicts are tallied, an
  unreadable photo counts toward no label, and makes none right or wrong. Which tallies go into each
  estimate, and turning them into one, are only tested.
- A pilot cedes photos only to make room for its follow-up's own, and never more than the checks by
  which that follow-up exceeds the one planned by size alone. Working out that planned follow-up,
  and how far the ceded photos move an estimate, are only tested.

The proofs cover the calls that return. They don't rule out a panic, which would close the handle.

## What's only tested, or checked at run time

- Draws are evenly random, and the follow-up goes by size and variability.
- The corrected counts add up to the number of photos, and are exact if every photo is checked.
  Every count and accuracy agrees with a plain model that works from the record.
- While a photo is unchecked, a count's interval holds at least two whole numbers.
- For one large group, the ends of an interval are close to the exact binomial limits, even if every
  check agreed. For one group of up to 400 photos, with few of them checked or few left, at least
  95% of all possible samples give an interval that holds the truth.
- Over thousands of simulated surveys that check about 3% of the photos, the estimates show no bias,
  their standard errors match the real errors, and at least 95% of their intervals hold the truth.
  That's for the networks in calibration.tests, and isn't a promise for every network. The surveys
  that check most of the photos, above, are in hosts/rust/tests/lean.rs.
- Each report checks at run time that every group has a pilot, that it has a follow-up unless the
  pilot checked it in full, and that each round stands for at least its own photos.
- `resume` checks on every call that the rebuilt survey has exactly the saved draws. That it accepts
  a good record is tested.
- The Rust caller is tested, with several volunteers at once and at full size, by test/hosts.sh.
  That also times a million checks in 20,000 groups, which take a few seconds.
