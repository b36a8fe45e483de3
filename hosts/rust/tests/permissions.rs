//! Checks that a sync gives nobody more access than they had.

mod scratch;

use scratch::Scratch;
use std::{fs, os::unix::fs::PermissionsExt};

fn mode(scratch: &Scratch, path: &str) -> u32 {
    fs::metadata(scratch.0.join(path)).unwrap().permissions().mode() & 0o7777
}

fn set_mode(scratch: &Scratch, path: &str, mode: u32) {
    fs::set_permissions(scratch.0.join(path), fs::Permissions::from_mode(mode)).unwrap();
}

#[test]
fn what_is_private_stays_so_and_no_copy_runs_as_the_person_who_synced() {
    let scratch = Scratch::synced("private", &["notes"]);
    for path in ["left/private/diary", "left/notes", "left/program"] {
        scratch.write(path, "new");
    }
    for (path, bits) in
        [("left/private", 0o700), ("right/notes", 0o600), ("left/notes", 0o644), ("left/program", 0o6755)]
    {
        set_mode(&scratch, path, bits);
    }
    assert_eq!(scratch.sync().0, 0);
    let modes = ["right/private", "right/notes", "right/program"].map(|path| format!("{:o}", mode(&scratch, path)));
    assert_eq!(modes, ["700", "600", "755"]);
}
