//! Asks about conflicts on real folders, and settles them by choices.

mod scratch;

use scratch::situations::with_kept_folder;
use scratch::tool::{failed, printed};
use scratch::Scratch;

const NOTES_DIFFER: &str = r#""notes.txt" is new or changed on both sides, and they differ"#;
const EDITED_NOTES: [&str; 3] = ["notes.txt=mine", "notes.txt", "notes.txt=yours"];

#[test]
fn asking_prints_just_the_questions_and_changes_nothing() {
    let scratch = Scratch::new(EDITED_NOTES);
    scratch.write("left/z", "new");
    let before = scratch.snapshot("");
    let code = scratch.code(&[]);
    assert!(code.bytes().all(|byte| byte.is_ascii_alphanumeric()), "{code}");
    assert_eq!(scratch.run("--ask"), printed(1, format!("? {code} {NOTES_DIFFER}\n")));
    assert_eq!(scratch.snapshot(""), before);
}

#[test]
fn asking_exits_by_the_conflicts_even_if_none_has_a_code() {
    let scratch = with_kept_folder("");
    scratch.make_link("right/p/link", "b");
    assert_eq!(scratch.run("--ask"), printed(1, ""));

    scratch.remove("right/p");
    assert_eq!(scratch.run("--ask"), printed(0, ""));
}

const PREVIEW: &str = "--choices choices";
const APPLY: &str = "--choices choices --apply";

/// The choice gives these actions, and they leave the sides alike with nothing more to do.
fn expect_settled(scratch: &Scratch, choice: &str, actions: &[&str]) {
    let (code, output) = (scratch.choose(choice, &[]), actions.join("\n") + "\n");
    let before = scratch.snapshot("");
    assert_eq!(scratch.run(PREVIEW), printed(0, &output));
    assert_eq!(scratch.snapshot(""), before);

    assert_eq!(scratch.run(APPLY), printed(0, output));
    assert_eq!(scratch.snapshot("left"), scratch.snapshot("right"));
    assert_eq!(scratch.run(""), printed(0, ""));
    assert_eq!(scratch.run(APPLY), printed(0, format!("stale: {code}\n")));
}

#[test]
fn a_chosen_file_overwrites_the_other_after_the_ordinary_actions() {
    let scratch = Scratch::new(EDITED_NOTES);
    scratch.write("left/z", "new");
    expect_settled(&scratch, "left", &[r#"copy "z" to the right"#, r#"overwrite "notes.txt" on the right"#]);
    assert_eq!(scratch.read("right/notes.txt"), "mine");
}

#[test]
fn a_code_outlasts_a_sync_of_other_files() {
    let scratch = Scratch::new(EDITED_NOTES);
    scratch.write("left/z", "new");
    scratch.choose("right", &[]);
    assert_eq!(scratch.run("--apply").code, 1);
    assert_eq!(scratch.run(APPLY), printed(0, "overwrite \"notes.txt\" on the left\n"));
}

#[test]
fn both_files_are_kept() {
    let scratch = Scratch::new(EDITED_NOTES);
    let actions = [
        r#"rename "notes.txt" to "notes (conflict).txt" on the right"#,
        r#"copy "notes.txt" to the right"#,
        r#"copy "notes (conflict).txt" to the left"#,
    ];
    expect_settled(&scratch, "both-left", &actions);
    assert_eq!([scratch.read("left/notes.txt"), scratch.read("left/notes (conflict).txt")], ["mine", "yours"]);
}

#[test]
fn a_kept_folder_is_brought_back() {
    let actions = [
        r#"make the folder "p" on the left"#,
        r#"copy "p/a" to the left"#,
        r#"copy "p/b" to the left"#,
        r#"copy "p/c" to the left"#,
    ];
    for choice in ["right", "both-right"] {
        expect_settled(&with_kept_folder(""), choice, &actions);
    }
}

#[test]
fn a_folder_makes_way_for_a_file_whether_the_record_has_nothing_or_another_file() {
    for agreed in ["", "v1.0"] {
        let scratch = Scratch::new(["v1.0=file", agreed, "v1.0/a=inside"]);
        let actions = [
            r#"delete "v1.0/a" on the right"#,
            r#"delete the folder "v1.0" on the right"#,
            r#"copy "v1.0" to the right"#,
        ];
        expect_settled(&scratch, "left", &actions);
    }
}

#[test]
fn a_choice_is_stale_after_a_change_there_or_with_the_sides_swapped() {
    for (changed, sides) in
        [("right/p/c", ["left", "right"]), ("right/p/d", ["left", "right"]), ("other", ["right", "left"])]
    {
        let scratch = with_kept_folder("");
        let code = scratch.choose("left", &[]);
        scratch.write(changed, "later");
        let before = scratch.snapshot("");
        let folders = [sides[0], sides[1], "record"];
        let conflict = scratch.tool("").on(folders).run().output;
        assert_eq!(scratch.tool(APPLY).on(folders).run(), printed(1, format!("stale: {code}\n{conflict}")));
        assert_eq!(scratch.snapshot(""), before);
    }
}

#[test]
fn stale_and_refused_choices_come_between_the_actions_and_the_conflicts_in_the_files_order() {
    let scratch = Scratch::new(["README", "readme", "readme=edited"]);
    let (code, conflicts) = (scratch.code(&[]), scratch.run("").output);
    scratch.write("left/z", "new");
    scratch.write("choices", format!("left z9\nright {code}\nleft a1\n"));

    let reason = r#""readme" would be new on the left, but some disks can't tell its name from "README""#;
    let output = format!("copy \"z\" to the right\nstale: z9\nrefused: {code} {reason}\nstale: a1\n{conflicts}");
    assert_eq!(scratch.run(APPLY), printed(1, output));
}

#[test]
fn files_that_a_choice_deletes_count_toward_the_limit_and_a_rename_deletes_none() {
    for (choice, options) in [("left", "--allow-deletes 26"), ("both-left", "")] {
        let agreed = Vec::from_iter((0..19).map(|n| format!("p/old{n}")).chain(["k".into()]));
        let scratch = Scratch::synced(&agreed);
        scratch.remove("left/p");
        (0..7).for_each(|n| scratch.write(format!("right/p/new{n}"), "new"));
        assert!(scratch.run("").output.ends_with("\"p/new4\" is new, changed or unreadable; and 2 more\n"));

        scratch.choose("left", &[]);
        let before = scratch.snapshot("");
        assert!(scratch.run(APPLY).only_error().contains(" 26 files on the right,"));
        assert_eq!(scratch.snapshot(""), before);

        scratch.choose(choice, &[]);
        assert_eq!(scratch.run(format!("{APPLY} {options}")).code, 0);
        assert_eq!(scratch.run(""), printed(0, ""));
    }
}

/// Sixty files differ. This returns the questions, with `right` on the first, `?` on the last and `left` between.
fn with_sixty_conflicts() -> (Scratch, Vec<String>) {
    let scratch = Scratch::synced(&["k"]);
    for n in 10..70 {
        scratch.write(format!("left/f{n}"), "mine");
        scratch.write(format!("right/f{n}"), "yours");
    }
    let choices = ["right"].into_iter().chain(["left"; 58]).chain(["?"]);
    let questions = scratch.run("--ask").output;
    (scratch, questions.lines().zip(choices).map(|(line, choice)| line.replacen('?', choice, 1)).collect())
}

#[test]
fn many_choices_are_planned_in_order_of_path_however_the_file_was_saved() {
    let (scratch, mut lines) = with_sixty_conflicts();
    let overwrites =
        (10..69).map(|n| format!("overwrite \"f{n}\" on the {}\n", if n == 10 { "left" } else { "right" }));
    let output = String::from_iter(overwrites) + "conflict: \"f69\" is new or changed on both sides, and they differ\n";
    scratch.write("choices", lines.join("\n"));
    assert_eq!(scratch.run(PREVIEW), printed(1, &output));

    lines.push(lines[1].replacen("left", "?", 1));
    lines.rotate_left(30);
    let text = format!("\u{feff}{} ", lines.join("\r\n \r\n\t"));
    scratch.write("choices", [text.as_bytes(), b"caf\xe9"].concat());
    assert_eq!(scratch.run(APPLY), printed(1, output));
}

#[test]
fn a_bad_line_or_a_missing_file_is_an_error_and_nothing_is_done() {
    let (scratch, lines) = with_sixty_conflicts();
    scratch.write("left/z", "new");
    let before = ["left", "right", "record"].map(|root| scratch.snapshot(root));
    assert_eq!(scratch.run(APPLY), failed("", "dirsync: choices: No such file or directory (os error 2)\n"));

    for (line, problem) in [
        (&*lines[2].replacen("left", "lfet", 1), "\"lfet\" isn't left, right, both-left, both-right or ?"),
        (&lines[1], "an earlier line has a choice for this code"),
        ("left", "the choice has no code after it"),
        ("left \"f12\" is new or changed", "the choice has no code after it"),
    ] {
        scratch.write("choices", format!("\n{}\n{line}\n{}", lines[1], lines[3]));
        assert_eq!(scratch.run(APPLY), failed("", format!("dirsync: choices: line 3: {problem}\n")));
        assert_eq!(["left", "right", "record"].map(|root| scratch.snapshot(root)), before);
    }
}
