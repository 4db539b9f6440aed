#!/bin/sh
# Builds the library as a crate, and runs the Rust caller's tests. It runs in the package's folder.
set -eu

stet build --lib rust steady.stet -o dist/rust
cargo test --release --offline --quiet --manifest-path hosts/rust/Cargo.toml
