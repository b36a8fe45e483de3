//! Stops or fails a run, changes a side as a person then might, and checks that the next sync keeps that change.

#![cfg(target_os = "linux")]

mod scratch;

use scratch::outcomes::{contents, differs_at, outcomes};
use scratch::situations::{with_choice, SMALL_CHANGES};
use scratch::tool::{printed, Run};
use scratch::{tree, Scratch};
use std::{collections::BTreeSet, fs};

/// The next sync leaves this file as it is, and gives the other side the same or reports a conflict.
fn expect_kept(scratch: &Scratch, side: &str, name: &str) {
    let mine = scratch.read(format!("{side}/{name}"));
    let run = scratch.run("--apply");
    assert_eq!(contents(&scratch.snapshot(side), name), Some(mine.as_bytes()), "{run:?}");
    let is_conflict = run.code == 1 && run.output.contains(&format!("conflict: \"{name}\""));
    assert!(is_conflict || run.code == 0 && scratch.snapshot("left") == scratch.snapshot("right"), "{run:?}");
}

#[test]
fn a_file_that_is_put_back_after_its_deletion_was_killed_stays() {
    let scratch = Scratch::new(["", "thesis", "thesis"]);
    let mut stops = scratch.tool("--apply").run_with_each_fault("kill").into_iter();
    let (stopped, _) = stops.find(|(trees, _)| contents(trees, "right/thesis").is_none()).unwrap();

    for side in ["left", "right"] {
        scratch.restore("", &stopped);
        scratch.write(format!("{side}/thesis"), "agreed");
        let before = scratch.snapshot("");
        let preview = scratch.run("").output;
        assert!(!preview.lines().any(|line| line.starts_with("delete ")), "{preview}");
        assert_eq!(scratch.snapshot(""), before);
        expect_kept(&scratch, side, "thesis");
    }

    scratch.restore("", &stopped);
    assert_eq!(scratch.run("--apply").code, 0);
    assert!(!scratch.has("left/thesis") && !scratch.has("right/thesis"));
}

#[test]
fn a_good_file_that_is_put_back_isnt_overwritten_by_its_spoiled_copy() {
    let scratch = Scratch::new(["thesis=bad", "thesis", "thesis"]);
    for (stopped, _) in scratch.tool("--apply").run_with_each_fault("kill") {
        scratch.restore("", &stopped);
        scratch.write("left/thesis", "agreed");
        if contents(&stopped, "right/thesis") == Some(b"bad") {
            expect_kept(&scratch, "left", "thesis");
        } else {
            scratch.run("--apply");
            assert_eq!(scratch.read("left/thesis"), "agreed");
        }
    }
}

#[test]
fn nothing_is_deleted_while_the_record_cant_be_changed() {
    let names = ["f1", "f2", "f3"];
    let scratch = Scratch::new(["", "f1 f2 f3", "f1 f2 f3"]);
    let Run { code, errors, .. } = scratch.tool("--apply").with_fault("break 1 /record/").run();
    assert_eq!(code, 2);
    for name in names {
        assert!(errors.contains(&format!("couldn't delete \"{name}\" on the right")), "{errors}");
        assert!(scratch.has(format!("right/{name}")), "{errors}");
        scratch.write(format!("left/{name}"), "agreed");
    }
    assert_eq!(scratch.run("--apply"), printed(0, ""));
    assert_eq!(scratch.snapshot("left").len(), 4);
}

#[test]
fn however_a_run_ends_the_next_keeps_whatever_is_then_put_on_either_side() {
    for (trees, choice) in SMALL_CHANGES {
        let scratch = with_choice(trees, choice);
        let before = scratch.snapshot("");
        let ends = BTreeSet::from_iter(outcomes(&scratch, "--choices choices --apply").into_iter().map(|it| it.0));
        let later = BTreeSet::from_iter(trees.into_iter().chain(["a=9", "a/", "a/ a/x=9"]).map(tree));
        for (end, side) in ends.iter().flat_map(|end| [(end, "left"), (end, "right")]) {
            for mine in &later {
                scratch.restore("", end);
                let found = scratch.snapshot(side);
                scratch.restore(side, mine);
                let run = scratch.run("--choices choices --apply");

                let now = scratch.snapshot(side);
                for (path, item) in mine.iter().filter(|(path, item)| found.get(*path) != Some(item)) {
                    // Where the run hadn't got to, going back to what was agreed gives way to the other side's own
                    // change, as it would with no run. And the choice holds again once all is as when I was asked.
                    let is_untouched =
                        choice.is_some() && [path, &path.join("x")].iter().all(|path| !differs_at(&before, end, path));
                    let gives_way = is_untouched && tree(trees[1]).get(path) == Some(item);
                    let is_as_asked = choice.is_some() && !run.output.contains("stale: ");
                    let is_kept = now.get(path) == Some(item);
                    assert!(is_kept || gives_way || is_as_asked, "{trees:?} {choice:?}: {side} {path:?}: {run:?}");
                }
            }
        }
    }
}

#[test]
fn a_second_run_that_goes_wrong_doesnt_end_the_doubt_that_the_first_left() {
    let scratch = Scratch::new(["a=bad", "a=good", "a=good"]);
    assert_eq!(scratch.tool("--apply").with_fault("fail 1 /record/a").run().code, 2);
    assert_eq!(scratch.read("right/a"), "bad");
    scratch.write("left/a", "good");
    scratch.choose("left", &[]);
    for (end, _) in outcomes(&scratch, "--choices choices --apply") {
        scratch.restore("", &end);
        expect_kept(&scratch, "left", "a");
    }
}

#[test]
fn what_is_in_doubt_stays_so_while_its_folder_is_being_forgotten() {
    // There are several, since a folder's items and their marks are deleted in whatever order the disk lists them.
    let folder = "a/ a/x0=1 a/x1=1 a/x2=1 a/x3=1 a/x4=1 a/x5=1";
    let scratch = Scratch::new(["", folder, folder]);
    assert_eq!(scratch.tool("--apply").with_fault("break 1 /record/a/x").run().code, 2);
    fs::remove_dir(scratch.path("right/a")).unwrap();
    for (end, _) in outcomes(&scratch, "--apply") {
        for mine in (0..6).map(|n| tree(&format!("a/ a/x{n}=1"))) {
            scratch.restore("", &end);
            scratch.restore("left", &mine);
            let run = scratch.run("--apply");
            assert_eq!(scratch.snapshot("left"), mine, "{run:?}");
        }
    }
}
