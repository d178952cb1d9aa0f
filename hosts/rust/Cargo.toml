[package]
name = "workroom"
version = "0.1.0"
edition = "2021"

[dependencies]
stet_gown = { path = "../../dist/rust" }
