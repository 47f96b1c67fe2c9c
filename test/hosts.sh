#!/bin/sh
# Builds the library for Rust, and then runs the caller and its tests.
set -eu

stet build --lib rust truckers.stet -o dist/rust
cargo test --offline --quiet --manifest-path hosts/rust/Cargo.toml
cargo run --offline --quiet --manifest-path hosts/rust/Cargo.toml -- 80 | grep '^Revenue .* margin '

# This is the example in README.md.
printed=$(cargo run --offline --quiet --manifest-path hosts/rust/Cargo.toml --example one_load)
[ "$printed" = "$(printf 'LowPay\n250.00')" ]
