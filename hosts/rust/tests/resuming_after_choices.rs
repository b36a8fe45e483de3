//! Stops or fails a run that has choices, and checks that the next sync leaves what was chosen.

#![cfg(target_os = "linux")]

mod scratch;

use scratch::outcomes::{contents, differs_at, outcomes};
use scratch::situations::with_kept_folder;
use scratch::{tree, Scratch, Snapshot};
use std::{collections::BTreeSet, fs, path::Path};

#[test]
fn whichever_path_is_stuck_a_later_sync_leaves_what_was_chosen() {
    let runs =
        [false, true].map(|is_replaced| ["left", "right", "both-left", "both-right"].map(|it| (is_replaced, it)));
    let paths = ["p", "p/a", "p/c", "p (conflict)", "p (conflict)/a"];
    let stuck_paths = ["left", "right", "record"].map(|root| paths.map(|path| format!("{root}/{path}"))).concat();
    for (is_replaced, choice) in runs.concat() {
        let mut failures = 0;
        for (stuck, again) in stuck_paths.iter().flat_map(|it| [(it, "--apply"), (it, "--choices choices --apply")]) {
            let scratch = with_kept_folder(if is_replaced { "p=file" } else { "" });
            scratch.choose(choice, &[]);
            failures += usize::from(scratch.tool("--choices choices --apply").with_stuck(&[stuck]).run().code == 2);
            assert_ne!(scratch.run(again).code, 2);

            let has = |path: &str, contents: &str| {
                let found = |name| fs::read_to_string(scratch.path(path.replace('*', name)));
                ["p", "p (conflict)"].into_iter().any(|name| found(name).is_ok_and(|it| it == contents))
            };
            let has_folder = has("right/*/a", "agreed") && has("right/*/b", "edited") && has("right/*/c", "new");
            assert!(has_folder || choice == "left", "{choice}, {stuck}");
            assert!(has("left/*", "file") || !is_replaced || choice == "right", "{choice}, {stuck}");
        }
        assert!(failures > 0, "{choice}");
    }
}

const CHOOSING: &str = "--ignore .DS_Store --choices choices --apply";

#[test]
fn a_chosen_folder_outlasts_a_kill_and_a_sync_without_the_pattern_that_kept_it() {
    let folder = "p/ p/a=1 p/.DS_Store=1";
    for choice in ["right", "both-right"] {
        let scratch = Scratch::new(["p=file", folder, folder]);
        scratch.choose(choice, &[".DS_Store"]);
        for (stopped, _) in scratch.tool(CHOOSING).run_with_each_fault("kill") {
            scratch.restore("", &stopped);
            if scratch.snapshot("left") == tree("p=file") {
                continue;
            }
            let run = scratch.run("--apply");
            let now = scratch.snapshot("");
            assert!(["right/p/a", "right/p/.DS_Store"].iter().all(|it| contents(&now, it).is_some()), "{run:?}");
            let has_file = ["left/p", "left/p (conflict)"].iter().any(|it| contents(&now, it) == Some(b"file"));
            assert!(has_file || choice == "right", "{run:?}");
        }
    }
}

/// Whether the side has all that it had at `a`, under one of these names.
fn still_has(before: &Snapshot, now: &Snapshot, side: &str, names: &[&str]) -> bool {
    let branch = |trees: &Snapshot, name: &str| {
        let top = Path::new(side).join(name);
        Snapshot::from_iter(
            trees.iter().filter_map(|(path, it)| Some((path.strip_prefix(&top).ok()?.into(), it.clone()))),
        )
    };
    names.iter().any(|name| branch(now, name) == branch(before, "a"))
}

#[test]
fn once_a_choice_has_changed_a_side_no_sync_with_any_patterns_takes_what_was_chosen() {
    let agreed = "a/ a/x=1 a/.DS_Store=1";
    let edited = "a/ a/x=2 a/.DS_Store=1";
    for trees in [
        ["", agreed, agreed],
        ["a=1", agreed, agreed],
        ["a=1", agreed, edited],
        ["a=1", "a/", "a/ a/x=1"],
        ["a=2", "a=1", "a/"],
    ] {
        for choice in ["left", "right", "both-left", "both-right"] {
            let scratch = Scratch::new(trees);
            scratch.choose(choice, &[".DS_Store"]);
            if scratch.run("--ignore .DS_Store --choices choices").output.starts_with("refused: ") {
                continue;
            }
            let (chosen, other) = if choice.ends_with("left") { ("left", "right") } else { ("right", "left") };
            let before = scratch.snapshot("");
            let mut ends = BTreeSet::from_iter(outcomes(&scratch, CHOOSING).into_iter().map(|it| it.0));
            ends.retain(|end| ["a", "a/x", "a (conflict)"].iter().any(|path| differs_at(&before, end, path.as_ref())));
            assert!(!ends.is_empty(), "{trees:?} {choice}");

            for patterns in ["", "--ignore .DS_Store", "--ignore x", "--ignore *conflict*"] {
                for (end, choices) in ends.iter().flat_map(|end| [(end, ""), (end, "--choices choices")]) {
                    scratch.restore("", end);
                    let run = scratch.run(format!("{patterns} {choices} --apply"));
                    let now = scratch.snapshot("");
                    let has_other = still_has(&before, &now, other, &["a", "a (conflict)", "a (conflict 2)"]);
                    let has_all = still_has(&before, &now, chosen, &["a"]) && (has_other || choice == chosen);
                    assert!(has_all, "{trees:?} {choice}, then {patterns:?} {choices:?}: {run:?}");
                }
            }
        }
    }
}
