//! Has the tool rename items, and puts things in its way.

mod scratch;

use scratch::Scratch;
use std::{fs, io, os::unix::fs::symlink, path::Path};
use stet_foldersync::{file_fingerprint, Action, Side, Step};

/// Renames the agreed `d/file` or `d/folder` to `d/new` on the right.
fn rename(scratch: &Scratch, name: &str) -> io::Result<()> {
    let version = (name == "file").then(|| file_fingerprint(b"agreed").unwrap());
    let step = Step::Rename { on: Side::Right, to: vec!["d".into(), "new".into()], version };
    scratch.folders().perform(&Action { path: vec!["d".into(), name.into()], step })
}

const AGREED: [&str; 2] = ["d/file", "d/folder/x"];

#[test]
fn a_rename_changes_one_side_and_the_record_has_neither_name() {
    for (name, moved) in [("file", "right/d/new"), ("folder", "right/d/new/x")] {
        let scratch = Scratch::synced(&AGREED);
        let left = scratch.snapshot("left");
        rename(&scratch, name).unwrap();
        assert_eq!((scratch.read(moved), scratch.snapshot("left")), ("agreed".into(), left));
        for gone in [format!("right/d/{name}"), format!("record/d/{name}"), "record/d/new".into()] {
            assert!(!scratch.has(&gone), "{gone}");
        }
    }
}

#[test]
fn a_rename_overwrites_nothing_not_even_an_empty_folder_or_a_dead_link() {
    let obstacles: [fn(&Path) -> io::Result<()>; 3] =
        [|path| fs::write(path, "mine"), |path| fs::create_dir(path), |path| symlink("nowhere", path)];
    for name in ["file", "folder"] {
        for put_in_the_way in obstacles {
            let scratch = Scratch::synced(&AGREED);
            put_in_the_way(&scratch.path("right/d/new")).unwrap();
            let before = scratch.snapshot("");
            assert_eq!(rename(&scratch, name).unwrap_err().kind(), io::ErrorKind::AlreadyExists);
            assert_eq!(scratch.snapshot(""), before);
        }
    }
}

#[test]
fn an_item_that_has_been_replaced_since_it_was_listed_isnt_renamed() {
    for (name, replacement) in [("file", "right/d/file"), ("file", "right/d/file/x"), ("folder", "right/d/folder")] {
        let scratch = Scratch::synced(&AGREED);
        scratch.rename(format!("right/d/{name}"), "old");
        scratch.write(replacement, "saved late");
        let before = scratch.snapshot("");
        assert!(rename(&scratch, name).is_err(), "{replacement}");
        assert_eq!(scratch.snapshot(""), before);
    }
}
