//! Gives the tool folders that aren't the ones that it synced before.

mod scratch;

use scratch::Scratch;
use std::fs;

#[test]
fn a_folder_of_documents_given_as_the_record_is_not_wiped() {
    let scratch = Scratch::synced("documents", &[]);
    scratch.write("documents/tax/return", "mine");
    let refusal = "dirsync: the third folder has to be empty or a record, and it has no .dirsync-record\n";
    assert_eq!(scratch.run(&["left", "right", "documents", "--apply"]), (2, refusal.into()));
    assert_eq!(scratch.read("documents/tax/return"), "mine");
}

#[test]
fn whichever_folders_are_given_only_a_record_is_treated_as_one() {
    // A file of 32 bytes, an empty one and an empty folder are all things that a record may hold.
    let scratch = Scratch::synced("any_order", &["a", "d/x"]);
    scratch.write("right/new", "new");
    scratch.write("keys/secret", &"k".repeat(32));
    scratch.write("flags/.done", "");
    for folder in ["outline/chapter", "empty"] {
        fs::create_dir_all(scratch.0.join(folder)).unwrap();
    }

    let before = scratch.snapshot("");
    let names = ["left", "right", "record", "keys", "flags", "outline", "empty"];
    for [left, right, record] in names.iter().flat_map(|a| names.map(|b| names.map(|c| [*a, b, c]))).flatten() {
        let are_distinct = left != right && left != record && right != record;
        if are_distinct && ["record", "empty"].contains(&record) && ![left, right].contains(&"record") {
            let (code, report) = scratch.run(&[left, right, record]);
            assert_ne!(code, 2, "{left} {right} {record}: {report}");
        } else {
            assert_eq!(scratch.run(&[left, right, record, "--apply"]).0, 2, "{left} {right} {record}");
        }
        assert_eq!(scratch.snapshot(""), before, "{left} {right} {record}");
    }
}

#[test]
fn a_disk_that_isnt_mounted_doesnt_empty_the_other_side() {
    let scratch = Scratch::synced("unmounted", &["a", "d/x"]);
    fs::rename(scratch.0.join("right"), scratch.0.join("disk")).unwrap();
    fs::create_dir(scratch.0.join("right")).unwrap();
    let report = "conflict: the root couldn't be listed on the right \
                  (it's empty, so its disk may not be mounted; if you emptied it, put any file in it)\n";
    assert_eq!(scratch.sync(), (1, report.into()));
    assert_eq!([scratch.read("left/a"), scratch.read("left/d/x")], ["agreed", "agreed"]);
}
