[package]
name = "broker_desk"
version = "0.1.0"
edition = "2021"

[dependencies]
stet_truckers = { path = "../../dist/rust" }
