#!/bin/sh
# Builds the library for Rust, and then runs the caller and its tests.
set -eu

stet build --lib rust truckers.stet -o dist/rust
cargo test --offline --quiet --manifest-path hosts/rust/Cargo.toml

# README.md shows how the demo's week ends, and what the example prints.
week=$(cargo run --offline --quiet --manifest-path hosts/rust/Cargo.toml -- 80)
echo "$week" | grep -Fx '17 delivered, 1 of them late, and 7 missed.'
echo "$week" | grep -Fx 'Revenue $20548.00, carrier pay $16700.00, margin $3848.00.'

printed=$(cargo run --offline --quiet --manifest-path hosts/rust/Cargo.toml --example one_load)
[ "$printed" = "$(printf 'LowPay\n250.00')" ]
