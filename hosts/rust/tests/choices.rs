//! Asks about conflicts on real folders, and settles them by choices.

mod scratch;

use scratch::Scratch;
use std::{fs, os::unix::fs::symlink};

const NOTES_DIFFER: &str = r#""notes.txt" is new or changed on both sides, and they differ"#;

fn with_edited_notes(test: &str) -> Scratch {
    let scratch = Scratch::synced(test, &["k", "notes.txt"]);
    scratch.write("left/notes.txt", "mine");
    scratch.write("right/notes.txt", "yours");
    scratch
}

/// The left deleted `p`, and the right edited `p/b` and added `p/c`.
fn with_kept_folder(test: &str) -> Scratch {
    let scratch = Scratch::synced(test, &["k", "p/a", "p/b"]);
    fs::remove_dir_all(scratch.0.join("left/p")).unwrap();
    scratch.write("right/p/b", "edited");
    scratch.write("right/p/c", "new");
    scratch
}

#[test]
fn asking_prints_just_the_questions_and_changes_nothing() {
    let scratch = with_edited_notes("ask");
    scratch.write("left/z", "new");
    let before = scratch.snapshot("");
    let code = scratch.code();
    assert!(code.bytes().all(|byte| byte.is_ascii_alphanumeric()), "{code}");
    assert_eq!(scratch.run_with(&["--ask"]), (1, format!("? {code} {NOTES_DIFFER}\n")));
    assert_eq!(scratch.snapshot(""), before);
}

#[test]
fn asking_exits_by_the_conflicts_even_if_none_has_a_code() {
    let scratch = with_kept_folder("no_code");
    symlink("b", scratch.0.join("right/p/link")).unwrap();
    assert_eq!(scratch.run_with(&["--ask"]), (1, String::new()));

    fs::remove_dir_all(scratch.0.join("right/p")).unwrap();
    assert_eq!(scratch.run_with(&["--ask"]), (0, String::new()));
}

#[test]
fn the_options_have_one_order() {
    let scratch = with_edited_notes("choice_usage");
    for options in ["--ask --apply", "--apply --ask", "--ask --ask"] {
        let (code, report) = scratch.run_with(&Vec::from_iter(options.split(' ')));
        assert!(code == 2 && report.starts_with("dirsync: usage: "), "{options}: {report}");
    }
}
