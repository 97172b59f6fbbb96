//! A made-up camera network. Everything about a photo follows from its id, so none is stored.

use stet_photocheck::{Label, Photo, Verdict};

const SITES: u64 = 24;

/// Returns a photo with its automatic label, which is wrong far more often at night.
pub fn photo(id: u64) -> Photo {
    let mistakes_per_thousand = if is_night(id) { 180 } else { 30 };
    let is_guess = roll(id, Roll::Mistake, 1000) < mistakes_per_thousand;
    let predicted = match (is_guess, roll(id, Roll::Guess, 10)) {
        (false, _) => subject(id),
        (true, 0..=6) => Label::NoAnimal,
        (true, 7..=8) => animal("deer"),
        (true, _) => animal("fox"),
    };

    Photo {
        id,
        site: format!("site {:02}", roll(id, Roll::Site, SITES)),
        lighting: lighting(id).into(),
        predicted,
    }
}

/// Returns what a volunteer would say of a photo.
pub fn verdict(id: u64) -> Verdict {
    let unreadable_per_thousand = if is_night(id) { 60 } else { 10 };
    if roll(id, Roll::Blur, 1000) < unreadable_per_thousand {
        Verdict::Unreadable
    } else {
        Verdict::Shows(subject(id))
    }
}

pub fn lighting(id: u64) -> &'static str {
    if is_night(id) {
        "night"
    } else {
        "day"
    }
}

pub fn animal(species: &str) -> Label {
    Label::Animal(species.into())
}

fn subject(id: u64) -> Label {
    match roll(id, Roll::Subject, 1000) {
        0..=549 => Label::NoAnimal,
        550..=799 => animal("deer"),
        800..=929 => animal("boar"),
        930..=994 => animal("fox"),
        _ => animal("lynx"),
    }
}

fn is_night(id: u64) -> bool {
    roll(id, Roll::Lighting, 10) < 4
}

enum Roll {
    Site,
    Lighting,
    Subject,
    Mistake,
    Guess,
    Blur,
}

/// Returns a number below `sides` that's fixed for this photo and purpose, by SplitMix64.
fn roll(id: u64, purpose: Roll, sides: u64) -> u64 {
    let mut bits = (id * 8 + purpose as u64 + 1).wrapping_mul(0x9e37_79b9_7f4a_7c15);
    bits = (bits ^ (bits >> 30)).wrapping_mul(0xbf58_476d_1ce4_e5b9);
    bits = (bits ^ (bits >> 27)).wrapping_mul(0x94d0_49bb_1331_11eb);
    (bits ^ (bits >> 31)) % sides
}
