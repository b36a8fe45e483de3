# foldersync

Plans a two-way folder sync for a tool written in Rust. SPEC.md has the brief.
