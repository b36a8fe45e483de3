//! How the tool reads its arguments, and which mistake it reports.

mod scratch;

use scratch::tool::printed;
use scratch::Scratch;

#[test]
fn the_word_after_ignore_is_always_a_pattern() {
    let scratch = Scratch::new(["--apply z", "", ""]);
    let (before, copied) = (scratch.snapshot(""), printed(0, "copy \"z\" to the right\n"));
    assert_eq!(scratch.run("--ignore --apply"), copied);
    assert_eq!(scratch.snapshot(""), before);

    assert_eq!(scratch.run("--ignore --apply --apply"), copied);
    assert!(scratch.has("right/z") && !scratch.has("right/--apply"));
}

#[test]
fn of_several_mistakes_only_the_first_is_reported() {
    let scratch = Scratch::synced(&["k"]);
    let expect_error = |options: &str, words: &str| {
        let run = scratch.run(options);
        assert!(run.only_error().contains(words), "{options}: {run:?}");
    };
    expect_error("--choices none --apply", "none: ");

    let other_run = scratch.folders();
    other_run.lock().unwrap();
    expect_error("--choices none --apply", "already running");

    scratch.remove("right");
    expect_error("--choices none --apply", "right: ");
    expect_error("--ignore a/b --apply", "the pattern \"a/b\" ");
    expect_error("--ignore a/b --ask", "the pattern \"a/b\" ");
    expect_error("--ignore a/b --aply", "usage: ");
}
