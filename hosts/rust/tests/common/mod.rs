//! What the test files share.

// Each test file is a crate of its own, and uses only some of this.
#![allow(dead_code)]

pub mod simulation;

use camera_traps::network;
use stet_photocheck::{Catalog, Photo, Plan};

pub const PLAN: Plan = Plan {
    budget: 3000,
    pilot_per_group: 4,
    minimum_per_group: 6,
    seed: 7,
    check_in_full: Vec::new(),
};

pub fn photos() -> impl DoubleEndedIterator<Item = Photo> {
    (0..50_000).map(network::photo)
}

pub fn catalog_of(photos: impl Iterator<Item = Photo>) -> Catalog {
    let mut catalog = Catalog::new().unwrap();
    photos.for_each(|photo| catalog.add(&photo).unwrap());
    catalog
}
