//! Stops or fails a run partway through an action, does what a person then might, and syncs again.

#![cfg(target_os = "linux")]

mod scratch;

use scratch::{fault, Scratch, Snapshot};
use std::{fs, path::Path};

fn contents<'a>(trees: &'a Snapshot, path: &str) -> Option<&'a [u8]> {
    trees.get(Path::new(path))?.as_deref()
}

/// The next sync leaves this file as it is, and gives the other side the same or reports a conflict.
fn expect_kept(scratch: &Scratch, side: &str, name: &str) {
    let mine = scratch.read(&format!("{side}/{name}"));
    let (code, report) = scratch.sync();
    assert_eq!(contents(&scratch.snapshot(side), name), Some(mine.as_bytes()), "{report}");
    let is_conflict = code == 1 && report.contains(&format!("conflict: \"{name}\""));
    assert!(is_conflict || code == 0 && scratch.snapshot("left") == scratch.snapshot("right"), "{report}");
}

#[test]
fn a_file_that_is_put_back_after_its_deletion_was_killed_stays() {
    let scratch = Scratch::synced("put_back", &["k", "thesis"]);
    fs::remove_file(scratch.0.join("left/thesis")).unwrap();
    let mut stops = scratch.run_with_each_fault("kill", "--apply").into_iter();
    let (stopped, _) = stops.find(|(trees, _)| contents(trees, "right/thesis").is_none()).unwrap();

    for side in ["left", "right"] {
        scratch.restore("", &stopped);
        scratch.write(&format!("{side}/thesis"), "agreed");
        let before = scratch.snapshot("");
        let (_, preview) = scratch.run_with(&[]);
        assert!(!preview.lines().any(|line| line.starts_with("delete ")), "{preview}");
        assert_eq!(scratch.snapshot(""), before);
        expect_kept(&scratch, side, "thesis");
    }

    scratch.restore("", &stopped);
    assert_eq!(scratch.sync().0, 0);
    assert!(!scratch.0.join("left/thesis").exists() && !scratch.0.join("right/thesis").exists());
}

#[test]
fn a_good_file_that_is_put_back_isnt_overwritten_by_its_spoiled_copy() {
    let scratch = Scratch::synced("spoiled", &["k", "thesis"]);
    scratch.write("left/thesis", "bad");
    for (stopped, _) in scratch.run_with_each_fault("kill", "--apply") {
        scratch.restore("", &stopped);
        scratch.write("left/thesis", "agreed");
        if contents(&stopped, "right/thesis") == Some(b"bad") {
            expect_kept(&scratch, "left", "thesis");
        } else {
            scratch.sync();
            assert_eq!(scratch.read("left/thesis"), "agreed");
        }
    }
}

#[test]
fn nothing_is_deleted_while_the_record_cant_be_changed() {
    let names = ["f1", "f2", "f3"];
    let scratch = Scratch::synced("read_only", &["k", "f1", "f2", "f3"]);
    names.iter().for_each(|name| fs::remove_file(scratch.0.join("left").join(name)).unwrap());
    let (code, _, errors) = scratch.sync_after(&fault("break 1 /record/"));
    assert_eq!(code, Some(2));
    for name in names {
        assert!(errors.contains(&format!("couldn't delete \"{name}\" on the right")), "{errors}");
        assert!(scratch.0.join("right").join(name).exists(), "{errors}");
        scratch.write(&format!("left/{name}"), "agreed");
    }
    assert_eq!(scratch.sync(), (0, String::new()));
    assert_eq!(scratch.snapshot("left").len(), 4);
}
