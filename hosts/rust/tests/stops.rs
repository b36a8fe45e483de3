//! Stops the tool in the middle of its work.

mod scratch;

use scratch::Scratch;
use std::process::Command;

/// Syncs from a shell, after these commands. It returns no exit code if the tool was killed.
fn sync_after(scratch: &Scratch, setup: &str) -> Option<i32> {
    let script = format!("ulimit -c 0; {setup}; exec \"$0\" left right record --apply");
    let mut shell = Command::new("sh");
    shell.args(["-c", &script, env!("CARGO_BIN_EXE_dirsync")]).current_dir(&scratch.0);
    shell.output().unwrap().status.code()
}

#[test]
fn half_a_copy_from_a_run_that_was_killed_is_not_synced() {
    let scratch = Scratch::synced("killed", &[]);
    scratch.write("left/big", &"x".repeat(10_000));
    let before = scratch.snapshot("left");
    assert_eq!(sync_after(&scratch, "ulimit -f 1"), None); // It's killed for writing more than a block.

    let (code, report) = scratch.sync();
    assert_eq!(Vec::from_iter(scratch.snapshot("left").keys()), Vec::from_iter(before.keys()));
    assert_eq!(code, 1);
    assert!(report.starts_with("copy \"big\" to the right\nconflict: \".dirsync-"), "{report}");
}
