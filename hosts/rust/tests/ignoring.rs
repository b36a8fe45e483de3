//! Runs the tool with `--ignore` on real folders.

mod scratch;

use scratch::tool::printed;
use scratch::Scratch;
use std::os::unix::{ffi::OsStrExt, fs::symlink};
use std::{ffi::OsStr, fs, io, path::Path};

#[test]
fn an_ignored_file_is_no_conflict_until_the_pattern_is_left_out() {
    let scratch = Scratch::new(["docs/k docs/a docs/.DS_Store=1", "docs/k", "docs/k docs/.DS_Store=2"]);
    let copied = printed(0, "copy \"docs/a\" to the right\n");
    assert_eq!(scratch.run("--ignore .DS_Store"), copied);
    assert_eq!(scratch.run("--ignore .DS_Store --apply"), copied);
    assert_eq!(scratch.run("--ignore .DS_Store --apply"), printed(0, ""));

    let report = "conflict: \"docs/.DS_Store\" is new or changed on both sides, and they differ\n";
    assert_eq!(scratch.run(""), printed(1, report));
}

#[test]
fn build_output_isnt_copied() {
    let scratch = Scratch::new(["app/main.c app/main.o app/node_modules/x/y app/obj/b.o", "", ""]);
    let plan = "make the folder \"app\" on the right\n\
                copy \"app/main.c\" to the right\n\
                make the folder \"app/obj\" on the right\n";
    assert_eq!(scratch.run("--ignore node_modules --ignore *.o --ignore node_modules"), printed(0, plan));
    assert_eq!(scratch.run("--ignore *.o --ignore node_modules --apply"), printed(0, plan));
    assert_eq!(scratch.run("--ignore *.o --ignore node_modules"), printed(0, ""));
    assert_eq!(scratch.snapshot("right/app").len(), 2);
}

#[test]
fn what_was_synced_before_stays_in_the_record() {
    let scratch = Scratch::new(["b.log", "a.log b.log", "a.log b.log=new"]);
    let before = scratch.snapshot("");
    assert_eq!(scratch.run("--ignore *.log --apply"), printed(0, ""));
    assert_eq!(scratch.run("--ignore * --apply --allow-deletes 0"), printed(0, ""));
    assert_eq!(scratch.snapshot(""), before);
    assert_eq!(scratch.run(""), printed(0, "delete \"a.log\" on the right\noverwrite \"b.log\" on the left\n"));
}

#[test]
fn an_ignored_link_is_no_conflict() {
    let scratch = Scratch::synced(&["k"]);
    scratch.make_link("left/latest", "k");
    assert_eq!(scratch.run("").code, 1);
    assert_eq!(scratch.run("--ignore latest"), printed(0, ""));
    assert_eq!(scratch.run("--ignore latest --ask"), printed(0, ""));
}

#[test]
fn an_ignored_item_isnt_asked_about_and_its_choice_is_stale() {
    let scratch = Scratch::new(["notes.txt=1 .DS_Store=1", "", "notes.txt=2 .DS_Store=2"]);
    let asked = scratch.run("--ask").output;
    let [store, notes] = Vec::from_iter(asked.lines())[..] else { panic!("{asked}") };
    scratch.write("choices", asked.replace("? ", "left "));
    assert_eq!(scratch.run("--ignore .DS_Store --ask"), printed(1, format!("{notes}\n")));

    let report = format!("overwrite \"notes.txt\" on the right\nstale: {}\n", store.split(' ').nth(1).unwrap());
    assert_eq!(scratch.run("--ignore .DS_Store --choices choices"), printed(0, report));
}

#[test]
fn a_deleted_folder_waits_until_its_ignored_item_is_gone() {
    let scratch = Scratch::new(["", "p/a", "p/a p/.DS_Store"]);
    let code = scratch.choose("left", &[".DS_Store"]);

    let before = scratch.snapshot("");
    let why = "it holds something that's ignored";
    let report = format!(
        "refused: {code} the folder \"p\" can't be deleted on the right, since {why}\n\
         conflict: the folder \"p\" was deleted on the left, but is kept on the right: {why}\n"
    );
    assert_eq!(scratch.run("--ignore .DS_Store --choices choices --apply"), printed(1, report));
    assert_eq!(scratch.snapshot(""), before);

    scratch.remove("right/p/.DS_Store");
    let deleted = "delete \"p/a\" on the right\ndelete the folder \"p\" on the right\n";
    assert_eq!(scratch.run("--ignore .DS_Store --apply"), printed(0, deleted));
}

#[test]
fn nothing_is_done_for_a_bad_pattern_or_a_misplaced_one() {
    let scratch = Scratch::new(["z", "", ""]);
    let before = scratch.snapshot("");
    for (options, error) in [
        (&b"--ignore '' --apply"[..], "the pattern \"\" "),
        (b"--ignore build/out --apply", "the pattern \"build/out\" "),
        (b"--ignore x --ignore / --ask", "the pattern \"/\" "),
        (b"--ignore \xff --apply", "the pattern \"\\xFF\" "),
        (b"--apply --ignore x", "usage: "),
        (b"--ask --ignore x", "usage: "),
        (b"--choices f --ignore x", "usage: "),
        (b"--ignore", "usage: "),
        (b"--ignore x --ignore", "usage: "),
    ] {
        let run = scratch.run(options);
        assert!(run.only_error().starts_with(error), "{}: {run:?}", options.escape_ascii());
    }
    assert_eq!(scratch.snapshot(""), before);
}

const BARE: &str = "(it's empty but for anything that's ignored, so its disk may not be mounted; \
                    if you emptied it, put in a file that isn't ignored)\n";

#[test]
fn a_mount_point_that_holds_just_an_ignored_file_doesnt_empty_the_other_side() {
    let scratch = Scratch::synced(&["a", "b"]);
    scratch.restore("right", &[(".DS_Store".into(), Some(vec![]))].into());
    let before = scratch.snapshot("");
    for options in ["--ignore .DS_Store --apply", "--ignore .DS_Store --apply --allow-deletes 100"] {
        assert_eq!(
            scratch.run(options),
            printed(1, format!("conflict: the root couldn't be listed on the right {BARE}"))
        );
        assert_eq!(scratch.snapshot(""), before);
    }

    scratch.write("right/n", "new");
    let report = "delete \"a\" on the left\ndelete \"b\" on the left\ncopy \"n\" to the left\n";
    assert_eq!(scratch.run("--ignore .DS_Store --apply"), printed(0, report));
}

#[test]
fn such_a_side_is_filled_if_the_record_has_nothing_but_what_is_ignored() {
    for agreed in [&[][..], &[".DS_Store"]] {
        let scratch = Scratch::synced(agreed);
        scratch.write("left/a", "new");
        scratch.write("right/.DS_Store", "mine");
        assert_eq!(scratch.run("--ignore .DS_Store --apply"), printed(0, "copy \"a\" to the right\n"));
    }
}

#[test]
fn whatever_ignored_items_an_empty_side_gains_every_kind_of_run_still_waits() {
    let litter: [fn(&Path) -> io::Result<()>; 4] = [
        |side| fs::write(side.join(".DS_Store"), "litter"),
        |side| fs::create_dir(side.join("lost+found")).and_then(|_| fs::write(side.join("lost+found/a"), "")),
        |side| symlink("nowhere", side.join("link.tmp")),
        |side| fs::write(side.join(OsStr::from_bytes(b"\xff.tmp")), ""),
    ];
    for agreed in [&["a"][..], &["d/x"], &[".DS_Store", "a"]] {
        for (side, mix) in ["left", "right"].into_iter().flat_map(|side| (0..16).map(move |mix| (side, mix))) {
            let scratch = Scratch::synced(agreed);
            scratch.write("choices", "");
            scratch.restore(side, &[].into());
            (0..4).filter(|at| mix >> at & 1 == 1).for_each(|at| litter[at](&scratch.path(side)).unwrap());

            let (before, report) =
                (scratch.snapshot(""), format!("conflict: the root couldn't be listed on the {side} {BARE}"));
            for options in ["", " --ask", " --apply", " --choices choices --apply --allow-deletes 9"] {
                let output = if options == " --ask" { "" } else { &report };
                let found = scratch.run(format!("--ignore .DS_Store --ignore lost* --ignore *.tmp{options}"));
                assert_eq!(found, printed(1, output), "{agreed:?} {side} {mix}{options}");
                assert_eq!(scratch.snapshot(""), before);
            }
        }
    }
}

#[test]
fn a_wholly_empty_side_waits_even_if_all_in_the_record_is_ignored() {
    let scratch = Scratch::synced(&[".DS_Store"]);
    scratch.write("left/a", "new");
    scratch.restore("right", &[].into());
    assert_eq!(scratch.run("--ignore .DS_Store --apply").code, 1);
    assert!(scratch.snapshot("right").is_empty());
}
