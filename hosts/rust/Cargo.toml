[package]
name = "camera_traps"
version = "0.1.0"
edition = "2021"

[dependencies]
stet_photocheck = { path = "../../dist/rust" }
