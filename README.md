# photocheck

A library for Rust programs. It chooses which automatically labeled wildlife photos a volunteer
should check, and estimates from the verdicts how often the labels are right.
