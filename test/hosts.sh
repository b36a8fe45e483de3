#!/bin/sh
# Builds the library for Rust, and runs the Rust caller's tests. It runs in the package's folder.
set -eu

stet build --lib rust foldersync.stet -o dist/rust
cargo_test() { cargo test --offline --quiet --manifest-path hosts/rust/Cargo.toml "$@"; }
cargo_test --no-run
cargo_test --lib --bins --test library # Some of these are timed, so nothing runs beside them.

# Cargo would run one file of tests at a time.
cargo_test --doc &
runs=$! status=0
for file in hosts/rust/tests/*.rs; do
  name=$(basename "$file" .rs)
  [ "$name" != library ] || continue
  cargo_test --test "$name" &
  runs="$runs $!"
done
for run in $runs; do wait "$run" || status=1; done
exit $status
