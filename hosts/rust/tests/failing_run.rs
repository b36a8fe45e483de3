//! What a run does and says when some of its calls fail. The files named resuming* are about the run after that.

#![cfg(target_os = "linux")]

mod scratch;

use scratch::outcomes::{differs_at, outcomes, target};
use scratch::situations::{with_choice, EVERY_ORDINARY_STEP, SMALL_CHANGES};
use scratch::tool::{failed, printed};
use scratch::Scratch;
use std::path::Path;
use stet_foldersync::{Action, Choice, Keep};

#[test]
fn a_file_that_is_too_large_for_the_disk_doesnt_hold_up_the_rest() {
    let scratch = Scratch::synced(&["notes"]);
    scratch.write("left/a.iso", "x".repeat(10_000));
    for path in ["left/b.txt", "right/c.txt", "left/notes", "right/notes"] {
        scratch.write(path, path);
    }

    let conflict = "conflict: \"notes\" is new or changed on both sides, and they differ\n";
    let output = format!("copy \"b.txt\" to the right\ncopy \"c.txt\" to the left\n{conflict}");
    let errors = "dirsync: couldn't copy \"a.iso\" to the right: File too large (os error 27)\n";
    assert_eq!(scratch.tool("--apply").after("trap '' XFSZ; ulimit -f 1").run(), failed(output, errors));
    assert_eq!([scratch.read("right/b.txt"), scratch.read("left/c.txt")], ["left/b.txt", "right/c.txt"]);
    assert_eq!(scratch.run(""), printed(1, format!("copy \"a.iso\" to the right\n{conflict}")));
}

const REFUSED: &str = "Operation not permitted (os error 1)";

/// Syncs with one path stuck, which has to cause this one failure and this output.
fn expect_run(scratch: &Scratch, stuck: &str, action: &str, output: &[&str]) {
    let errors = format!("dirsync: couldn't {action}: {REFUSED}\n");
    assert_eq!(scratch.tool("--apply").with_stuck(&[stuck]).run(), failed(output.join("\n") + "\n", errors));
}

#[test]
fn what_goes_in_a_folder_that_cant_be_made_waits() {
    let scratch = Scratch::new(["new/x=new new/sub/y=new newer/z=new", "", ""]);
    let output = [
        r#"waiting: copy "new/x" to the right"#,
        r#"waiting: make the folder "new/sub" on the right"#,
        r#"waiting: copy "new/sub/y" to the right"#,
        r#"make the folder "newer" on the right"#,
        r#"copy "newer/z" to the right"#,
    ];
    expect_run(&scratch, "right/new", r#"make the folder "new" on the right"#, &output);
    assert_eq!(scratch.read("right/newer/z"), "new");
}

#[test]
fn a_folder_that_cant_be_emptied_waits_and_so_does_the_file_that_replaces_it() {
    let scratch = Scratch::new(["old=new", "old/a old/b old/c", "old/a old/b old/c"]);
    let output = [
        r#"delete "old/a" on the right"#,
        r#"delete "old/c" on the right"#,
        r#"waiting: delete the folder "old" on the right"#,
        r#"waiting: copy "old" to the right"#,
    ];
    expect_run(&scratch, "right/old/b", r#"delete "old/b" on the right"#, &output);
    assert_eq!(Vec::from_iter(scratch.snapshot("right").into_keys()), ["k", "old", "old/b"].map(Path::new));
}

#[test]
fn a_new_spelling_waits_for_the_old_one_to_go() {
    let scratch = Scratch::new(["README z", "readme", "readme"]);
    let output = [r#"waiting: copy "README" to the right"#, r#"copy "z" to the right"#];
    expect_run(&scratch, "right/readme", r#"delete "readme" on the right"#, &output);
}

#[test]
fn a_folders_new_spelling_waits_for_all_in_the_old_one_to_go() {
    let scratch = Scratch::new(["DOCS/a z", "docs/a", "docs/a"]);
    let output = [
        r#"waiting: delete the folder "docs" on the right"#,
        r#"copy "z" to the right"#,
        r#"waiting: make the folder "DOCS" on the right"#,
        r#"waiting: copy "DOCS/a" to the right"#,
    ];
    expect_run(&scratch, "right/docs/a", r#"delete "docs/a" on the right"#, &output);
}

#[test]
fn whichever_paths_are_stuck_just_what_relies_on_them_waits_and_a_later_run_ends_the_same() {
    let expected = Scratch::new(EVERY_ORDINARY_STEP);
    let planned = expected.folders().plan().unwrap();
    assert_eq!(expected.run("--apply").code, 1);

    let targets = Vec::from_iter(planned.actions.iter().map(target));
    let pairs = (0..targets.len()).flat_map(|a| (0..=a).map(move |b| vec![a, b]));
    for chosen in pairs.chain([Vec::from_iter(0..targets.len())]) {
        let stuck = Vec::from_iter(chosen.iter().map(|at| targets[*at].as_str()));
        let (mut output, mut errors, mut undone) = (String::new(), String::new(), Vec::<&Action>::new());
        for action in &planned.actions {
            let is_linked =
                |other: &&Action| other.path.iter().zip(&action.path).all(|(a, b)| a.eq_ignore_ascii_case(b));
            if undone.iter().any(is_linked) {
                output += &format!("waiting: {action}\n");
                undone.push(action);
            } else if stuck.contains(&target(action).as_str()) {
                errors += &format!("dirsync: couldn't {action}: {REFUSED}\n");
                undone.push(action);
            } else {
                output += &format!("{action}\n");
            }
        }

        let scratch = Scratch::new(EVERY_ORDINARY_STEP);
        let conflict = format!("conflict: {}\n", planned.conflicts[0]);
        assert_eq!(scratch.tool("--apply").with_stuck(&stuck).run(), failed(output + &conflict, errors), "{stuck:?}");
        let rest = String::from_iter(undone.iter().map(|action| format!("{action}\n")));
        assert_eq!(scratch.run("--apply"), printed(1, rest + &conflict), "{stuck:?}");
        assert_eq!(scratch.snapshot(""), expected.snapshot(""), "{stuck:?}");
    }
}

#[test]
fn a_line_that_cant_be_written_still_ends_the_run() {
    // The first line is the failure's, on standard error, and the second is a waiting action's.
    for output in ["2>/dev/full", ">/dev/full"] {
        let scratch = Scratch::empty();
        scratch.write("left/a/x", "new");
        scratch.write("left/b/x", "new");
        assert_eq!(scratch.tool("--apply").with_stuck(&["right/a"]).after(format!("exec {output}")).run().code, 2);
        assert!(scratch.snapshot("right").is_empty(), "{output}");
    }
}

#[test]
fn both_copies_wait_for_a_rename_that_fails_at_either_of_its_names() {
    for stuck in ["right/notes.txt", "right/notes (conflict).txt"] {
        let scratch = Scratch::new(["notes.txt=mine", "notes.txt", "notes.txt=yours"]);
        scratch.choose("both-left", &[]);
        let before = scratch.snapshot("");

        let output = "waiting: copy \"notes.txt\" to the right\nwaiting: copy \"notes (conflict).txt\" to the left\n";
        let errors =
            format!("dirsync: couldn't rename \"notes.txt\" to \"notes (conflict).txt\" on the right: {REFUSED}\n");
        assert_eq!(scratch.tool("--choices choices --apply").with_stuck(&[stuck]).run(), failed(output, errors));
        assert_eq!(scratch.snapshot(""), before);
    }
}

#[test]
fn what_goes_in_a_folder_that_was_made_but_not_recorded_waits() {
    let scratch = Scratch::new(["d/x z", "", ""]);
    let fault = format!("fail 1 mkdir {}", scratch.path("record/d").display());
    let output = "copy \"z\" to the right\nwaiting: copy \"d/x\" to the right\n";
    let error = "dirsync: did make the folder \"d\" on the right, but failed to record it: \
                 Input/output error (os error 5)\n";
    assert_eq!(scratch.tool("--apply").with_fault(fault).run(), failed(output, error));
    assert_eq!(scratch.run("--apply"), printed(0, "record that both sides have \"d\"\ncopy \"d/x\" to the right\n"));
}

#[test]
fn a_report_that_cant_be_written_is_an_error_like_any_other() {
    for setup in ["exec >/dev/full", "exec >/dev/full 2>&1"] {
        for new in ["left/action", "left/.dirsync-conflict"] {
            let scratch = Scratch::empty();
            scratch.write(new, "new");
            assert_eq!(scratch.tool("--apply").after(setup).run().code, 2, "{setup}: {new}");
        }
    }
}

#[test]
fn however_a_run_ends_its_errors_are_true_of_what_it_did() {
    for (trees, choice) in SMALL_CHANGES {
        let scratch = with_choice(trees, choice);
        let before = scratch.snapshot("");
        let folders = scratch.folders();
        let choices = Vec::from_iter(choice.map(|choice| Choice { code: scratch.code(&[]), keep: keep(choice) }));
        let mut steps = vec![];
        for action in folders.plan_with_choices(&choices).unwrap().plan.actions {
            let earlier = scratch.snapshot("");
            folders.perform(&action).unwrap();
            steps.push((action, earlier, scratch.snapshot("")));
        }
        scratch.restore("", &before);

        for (end, errors) in outcomes(&scratch, "--choices choices --apply") {
            for (action, undone, done) in &steps {
                for (words, trees) in [("couldn't", undone), ("did", done)] {
                    let is_said = errors.contains(&format!("dirsync: {words} {action}"));
                    assert!(!is_said || !differs_at(trees, &end, action.path.join("/").as_ref()), "{errors}");
                }
            }
        }
    }
}

fn keep(choice: &str) -> Keep {
    match choice {
        "left" => Keep::Left,
        "right" => Keep::Right,
        "both-left" => Keep::BothLeft,
        _ => Keep::BothRight,
    }
}
