//! How the tool reads its arguments, and which mistake it reports.

mod scratch;

use scratch::tool::{failed, printed};
use scratch::Scratch;

#[test]
fn the_word_after_ignore_is_always_a_pattern() {
    let scratch = Scratch::new(["--apply z", "", ""]);
    let (before, copied) = (scratch.snapshot(""), printed(0, "copy \"z\" to the right\n"));
    assert_eq!(scratch.run("--ignore --apply"), copied);
    assert_eq!(scratch.snapshot(""), before);

    assert_eq!(scratch.run("--ignore --apply --apply"), copied);
    assert!(scratch.has("right/z") && !scratch.has("right/--apply"));
}

#[test]
fn of_several_mistakes_only_the_first_is_reported() {
    let scratch = Scratch::synced(&["k"]);
    let expect_error = |options: &str, words: &str| {
        let run = scratch.run(options);
        assert!(run.only_error().contains(words), "{options}: {run:?}");
    };
    expect_error("--choices none --apply", "none: ");

    let other_run = scratch.folders();
    other_run.lock().unwrap();
    expect_error("--choices none --apply", "already running");

    scratch.remove("right");
    expect_error("--choices none --apply", "right: ");
    expect_error("--ignore a/b --apply", "the pattern \"a/b\" ");
    expect_error("--ignore a/b --ask", "the pattern \"a/b\" ");
    expect_error("--ignore a/b --aply", "usage: ");
}

#[test]
fn the_options_have_one_order() {
    let scratch = Scratch::new(["notes.txt=mine", "notes.txt", "notes.txt=yours"]);
    for options in [
        "--ask --apply",
        "--apply --ask",
        "--ask --ask",
        "--choices",
        "--choices f --ask",
        "--ask --choices f",
        "--apply --choices f",
        "--choices f --choices f",
        "--choices f --allow-deletes 1",
    ] {
        assert!(scratch.run(options).only_error().starts_with("usage: "), "{options}");
    }
}

#[test]
fn any_other_use_of_allow_deletes_is_a_usage_error() {
    let scratch = Scratch::new(["", "a", "a"]);
    let before = scratch.snapshot("");
    let bad_numbers = ["-1", "+1", "1.5", "1e3", "many", "''"].map(|n| format!("--apply --allow-deletes {n}"));
    let bad_forms = [
        "--allow-deletes",
        "--allow-deletes 1",
        "--allow-deletes 1 --apply",
        "--apply --allow-deletes",
        "--apply --allow-deletes=1",
        "--apply --allow-deletes 1 --allow-deletes 1",
    ];
    for options in bad_numbers.iter().map(String::as_str).chain(bad_forms) {
        let usage = "dirsync: usage: dirsync LEFT RIGHT RECORD [--ignore PATTERN]... \
                     [--ask | [--choices FILE] [--apply [--allow-deletes N]]]\n";
        assert_eq!(scratch.run(options), failed("", usage), "{options}");
    }
    assert_eq!(scratch.snapshot(""), before);
}

#[test]
fn nothing_is_done_for_a_bad_pattern_or_a_misplaced_one() {
    let scratch = Scratch::new(["z", "", ""]);
    let before = scratch.snapshot("");
    for (options, error) in [
        (&b"--ignore '' --apply"[..], "the pattern \"\" "),
        (b"--ignore build/out --apply", "the pattern \"build/out\" "),
        (b"--ignore x --ignore / --ask", "the pattern \"/\" "),
        (b"--ignore \xff --apply", "the pattern \"\\xFF\" "),
        (b"--apply --ignore x", "usage: "),
        (b"--ask --ignore x", "usage: "),
        (b"--choices f --ignore x", "usage: "),
        (b"--ignore", "usage: "),
        (b"--ignore x --ignore", "usage: "),
    ] {
        let run = scratch.run(options);
        assert!(run.only_error().starts_with(error), "{}: {run:?}", options.escape_ascii());
    }
    assert_eq!(scratch.snapshot(""), before);
}
