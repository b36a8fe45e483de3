//! Makes some of a run's actions fail, to see what becomes of the rest.

#![cfg(target_os = "linux")]

mod scratch;

use scratch::Scratch;

#[test]
fn a_file_that_is_too_large_for_the_disk_doesnt_hold_up_the_rest() {
    let scratch = Scratch::synced("too_large", &["notes"]);
    scratch.write("left/a.iso", &"x".repeat(10_000));
    for path in ["left/b.txt", "right/c.txt", "left/notes", "right/notes"] {
        scratch.write(path, path);
    }

    let conflict = "conflict: \"notes\" is new or changed on both sides, and they differ\n";
    let printed = format!("copy \"b.txt\" to the right\ncopy \"c.txt\" to the left\n{conflict}");
    let errors = "dirsync: couldn't copy \"a.iso\" to the right: File too large (os error 27)\n";
    assert_eq!(scratch.sync_after("trap '' XFSZ; ulimit -f 1"), (Some(2), printed, errors.into()));
    assert_eq!([scratch.read("right/b.txt"), scratch.read("left/c.txt")], ["left/b.txt", "right/c.txt"]);
    assert_eq!(scratch.run(&["left", "right", "record"]), (1, format!("copy \"a.iso\" to the right\n{conflict}")));
}
