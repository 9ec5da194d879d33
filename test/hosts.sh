#!/bin/sh
# Builds the library as a crate, and runs the Rust planner's tests against it.
set -eu

stet build --lib rust onboarding.stet -o dist/rust
cargo test --offline --quiet --manifest-path hosts/rust/Cargo.toml --target-dir dist/target
