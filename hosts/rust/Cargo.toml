[package]
name = "dirsync"
version = "0.1.0"
edition = "2021"

[dependencies]
stet_foldersync = { path = "../../dist/rust" }
