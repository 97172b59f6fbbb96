#!/bin/sh
# Builds the library for Rust, runs the caller's tests, and then runs the caller at full size.
set -eu

stet build --lib rust photocheck.stet -o dist/rust
cd hosts/rust
cargo test --offline --quiet --release

output=$(cargo run --offline --quiet --release -- 5000000 5000)
echo "$output"
echo "$output" | grep -qx '5000 checks of 5000000 photos in 240 groups'
echo "$output" | grep -qx 'day: [0-9]* checks of 2997535 photos'
echo "$output" | grep -qx 'night: [0-9]* checks of 2002465 photos'
