//! Gives the tool folders that can't be its sides or its record.

mod scratch;

use scratch::tool::failed;
use scratch::Scratch;
use std::process::Command;

#[test]
fn a_folder_of_documents_given_as_the_record_is_not_wiped() {
    let scratch = Scratch::empty();
    scratch.write("documents/tax/return", "mine");
    let refusal = "dirsync: the third folder has to be empty or a record, and it has no .dirsync-record\n";
    assert_eq!(scratch.tool("--apply").on(["left", "right", "documents"]).run(), failed("", refusal));
    assert_eq!(scratch.read("documents/tax/return"), "mine");
}

#[test]
fn whichever_folders_are_given_only_a_record_is_treated_as_one() {
    // A file of 32 bytes, an empty one and an empty folder are all things that a record may hold.
    let scratch = Scratch::synced(&["a", "d/x"]);
    scratch.write("right/new", "new");
    scratch.write("keys/secret", "k".repeat(32));
    scratch.write("flags/.done", "");
    for folder in ["outline/chapter", "empty"] {
        scratch.make_folder(folder);
    }

    let before = scratch.snapshot("");
    let names = ["left", "right", "record", "keys", "flags", "outline", "empty"];
    for [left, right, record] in names.iter().flat_map(|a| names.map(|b| names.map(|c| [*a, b, c]))).flatten() {
        let are_distinct = left != right && left != record && right != record;
        if are_distinct && ["record", "empty"].contains(&record) && ![left, right].contains(&"record") {
            let run = scratch.tool("").on([left, right, record]).run();
            assert_ne!(run.code, 2, "{left} {right} {record}: {run:?}");
        } else {
            assert_eq!(scratch.tool("--apply").on([left, right, record]).run().code, 2, "{left} {right} {record}");
        }
        assert_eq!(scratch.snapshot(""), before, "{left} {right} {record}");
    }
}

#[test]
fn a_file_or_a_pipe_is_refused_as_a_side() {
    let scratch = Scratch::synced(&["a"]);
    scratch.write("file", "");
    assert!(Command::new("mkfifo").arg(scratch.path("pipe")).status().unwrap().success());
    for side in ["file", "pipe"] {
        assert_eq!(scratch.tool("--apply").on(["left", side, "record"]).run().code, 2);
    }
}

#[test]
fn folders_that_overlap_are_refused() {
    let scratch = Scratch::synced(&["inner/a"]);
    let refusal = "dirsync: none of the three folders may be inside another\n";
    assert_eq!(scratch.tool("").on(["left", "right", "left/inner"]).run(), failed("", refusal));
}
