//! Gives the tool folders that aren't the ones that it synced before.

mod scratch;

use scratch::tool::{failed, printed};
use scratch::Scratch;
use std::process::Command;

#[test]
fn a_folder_of_documents_given_as_the_record_is_not_wiped() {
    let scratch = Scratch::empty();
    scratch.write("documents/tax/return", "mine");
    let refusal = "dirsync: the third folder has to be empty or a record, and it has no .dirsync-record\n";
    assert_eq!(scratch.tool("--apply").on(["left", "right", "documents"]).run(), failed("", refusal));
    assert_eq!(scratch.read("documents/tax/return"), "mine");
}

#[test]
fn whichever_folders_are_given_only_a_record_is_treated_as_one() {
    // A file of 32 bytes, an empty one and an empty folder are all things that a record may hold.
    let scratch = Scratch::synced(&["a", "d/x"]);
    scratch.write("right/new", "new");
    scratch.write("keys/secret", "k".repeat(32));
    scratch.write("flags/.done", "");
    for folder in ["outline/chapter", "empty"] {
        scratch.make_folder(folder);
    }

    let before = scratch.snapshot("");
    let names = ["left", "right", "record", "keys", "flags", "outline", "empty"];
    for [left, right, record] in names.iter().flat_map(|a| names.map(|b| names.map(|c| [*a, b, c]))).flatten() {
        let are_distinct = left != right && left != record && right != record;
        if are_distinct && ["record", "empty"].contains(&record) && ![left, right].contains(&"record") {
            let run = scratch.tool("").on([left, right, record]).run();
            assert_ne!(run.code, 2, "{left} {right} {record}: {run:?}");
        } else {
            assert_eq!(scratch.tool("--apply").on([left, right, record]).run().code, 2, "{left} {right} {record}");
        }
        assert_eq!(scratch.snapshot(""), before, "{left} {right} {record}");
    }
}

#[test]
fn a_file_or_a_pipe_is_refused_as_a_side() {
    let scratch = Scratch::synced(&["a"]);
    scratch.write("file", "");
    assert!(Command::new("mkfifo").arg(scratch.path("pipe")).status().unwrap().success());
    for side in ["file", "pipe"] {
        assert_eq!(scratch.tool("--apply").on(["left", side, "record"]).run().code, 2);
    }
}

#[test]
fn a_disk_that_isnt_mounted_doesnt_empty_the_other_side() {
    let scratch = Scratch::synced(&["a", "d/x"]);
    scratch.unmount("right");
    let report = "conflict: the root couldn't be listed on the right \
                  (it's empty, so its disk may not be mounted; if you emptied it, put any file in it)\n";
    assert_eq!(scratch.run("--apply"), printed(1, report));
    assert_eq!([scratch.read("left/a"), scratch.read("left/d/x")], ["agreed", "agreed"]);
}

/// Both sides have changes to send, in five actions.
const CHANGES_BOTH_WAYS: [&str; 3] = ["b=new c d/x new", "a b c d/x", "a b c d/x=new newer"];

#[test]
fn whenever_disks_are_unmounted_the_sync_just_waits_for_them() {
    let expected = Scratch::new(CHANGES_BOTH_WAYS);
    assert_eq!(expected.run("--apply").code, 0);

    for roots in [&["left"][..], &["right"], &["left", "right"]] {
        for done in 0..=5 {
            let scratch = Scratch::new(CHANGES_BOTH_WAYS);
            let folders = scratch.folders();
            let actions = folders.plan().unwrap().actions;
            actions[..done].iter().try_for_each(|action| folders.perform(action)).unwrap();

            roots.iter().for_each(|root| scratch.unmount(root));
            let before = scratch.snapshot("");
            assert!(actions[done..].iter().all(|action| folders.perform(action).is_err()), "{roots:?} {done}");
            assert_eq!(scratch.run("--apply").code, 1, "{roots:?} {done}");
            assert_eq!(scratch.snapshot(""), before, "{roots:?} {done}");

            roots.iter().for_each(|root| scratch.mount_again(root));
            assert_eq!(scratch.run("--apply").code, 0);
            assert_eq!(scratch.snapshot(""), expected.snapshot(""), "{roots:?} {done}");
        }
    }
}

#[test]
fn a_side_that_was_emptied_on_purpose_syncs_once_it_has_a_file() {
    let scratch = Scratch::synced(&["a"]);
    scratch.remove("left/a");
    scratch.write("left/any", "");
    assert_eq!(scratch.run("--apply"), printed(0, "delete \"a\" on the right\ncopy \"any\" to the right\n"));
}
