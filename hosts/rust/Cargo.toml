[package]
name = "steadier"
version = "0.1.0"
edition = "2021"

[dependencies]
stet_steady = { path = "../../dist/rust" }
