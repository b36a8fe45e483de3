//! A side that's empty, or holds only what's ignored, may be a disk that isn't mounted.

mod scratch;

use scratch::tool::printed;
use scratch::Scratch;
use std::os::unix::{ffi::OsStrExt, fs::symlink};
use std::{ffi::OsStr, fs, io, path::Path};

#[test]
fn a_disk_that_isnt_mounted_doesnt_empty_the_other_side() {
    let scratch = Scratch::synced(&["a", "d/x"]);
    scratch.unmount("right");
    let report = "conflict: the root couldn't be listed on the right \
                  (it's empty, so its disk may not be mounted; if you emptied it, put any file in it)\n";
    assert_eq!(scratch.run("--apply"), printed(1, report));
    assert_eq!([scratch.read("left/a"), scratch.read("left/d/x")], ["agreed", "agreed"]);
}

#[test]
fn a_side_that_was_emptied_on_purpose_syncs_once_it_has_a_file() {
    let scratch = Scratch::synced(&["a"]);
    scratch.remove("left/a");
    scratch.write("left/any", "");
    assert_eq!(scratch.run("--apply"), printed(0, "delete \"a\" on the right\ncopy \"any\" to the right\n"));
}

#[test]
fn a_wholly_empty_side_waits_whatever_the_limit() {
    let scratch = Scratch::synced(&Vec::from_iter((0..26).map(|n| n.to_string())));
    scratch.unmount("left");
    let before = scratch.snapshot("");
    for options in ["--apply", "--apply --allow-deletes 0", "--apply --allow-deletes 1000"] {
        let run = scratch.run(options);
        assert!(
            run.code == 1 && run.output.starts_with("conflict: the root couldn't be listed on the left"),
            "{run:?}"
        );
        assert_eq!(scratch.snapshot(""), before);
    }
}

/// Both sides have changes to send, in five actions.
const CHANGES_BOTH_WAYS: [&str; 3] = ["b=new c d/x new", "a b c d/x", "a b c d/x=new newer"];

#[test]
fn whenever_disks_are_unmounted_the_sync_just_waits_for_them() {
    let expected = Scratch::new(CHANGES_BOTH_WAYS);
    assert_eq!(expected.run("--apply").code, 0);

    for roots in [&["left"][..], &["right"], &["left", "right"]] {
        for done in 0..=5 {
            let scratch = Scratch::new(CHANGES_BOTH_WAYS);
            let folders = scratch.folders();
            let actions = folders.plan().unwrap().actions;
            actions[..done].iter().try_for_each(|action| folders.perform(action)).unwrap();

            roots.iter().for_each(|root| scratch.unmount(root));
            let before = scratch.snapshot("");
            assert!(actions[done..].iter().all(|action| folders.perform(action).is_err()), "{roots:?} {done}");
            assert_eq!(scratch.run("--apply").code, 1, "{roots:?} {done}");
            assert_eq!(scratch.snapshot(""), before, "{roots:?} {done}");

            roots.iter().for_each(|root| scratch.mount_again(root));
            assert_eq!(scratch.run("--apply").code, 0);
            assert_eq!(scratch.snapshot(""), expected.snapshot(""), "{roots:?} {done}");
        }
    }
}

#[test]
#[cfg(target_os = "linux")]
fn a_side_that_failures_left_empty_waits_like_any_other() {
    let scratch = Scratch::synced(&["a", "b"]);
    for path in ["left/a", "right/b"] {
        scratch.remove(path);
    }
    scratch.write("left/c", "new");
    assert_eq!(scratch.tool("--apply").with_stuck(&["left/b", "right/c"]).run().output, "delete \"a\" on the right\n");
    assert!(scratch
        .run("--apply")
        .output
        .starts_with("conflict: the root couldn't be listed on the right (it's empty"));

    scratch.write("right/any", "");
    assert_eq!(scratch.run("--apply").code, 0);
    assert_eq!(Vec::from_iter(scratch.snapshot("right").into_keys()), ["any", "c"].map(Path::new));
}

const BARE: &str = "(it's empty but for anything that's ignored, so its disk may not be mounted; \
                    if you emptied it, put in a file that isn't ignored)\n";

#[test]
fn a_mount_point_that_holds_just_an_ignored_file_doesnt_empty_the_other_side() {
    let scratch = Scratch::synced(&["a", "b"]);
    scratch.restore("right", &[(".DS_Store".into(), Some(vec![]))].into());
    let before = scratch.snapshot("");
    for options in ["--ignore .DS_Store --apply", "--ignore .DS_Store --apply --allow-deletes 100"] {
        assert_eq!(
            scratch.run(options),
            printed(1, format!("conflict: the root couldn't be listed on the right {BARE}"))
        );
        assert_eq!(scratch.snapshot(""), before);
    }

    scratch.write("right/n", "new");
    let report = "delete \"a\" on the left\ndelete \"b\" on the left\ncopy \"n\" to the left\n";
    assert_eq!(scratch.run("--ignore .DS_Store --apply"), printed(0, report));
}

#[test]
fn such_a_side_is_filled_if_the_record_has_nothing_but_what_is_ignored() {
    for agreed in [&[][..], &[".DS_Store"]] {
        let scratch = Scratch::synced(agreed);
        scratch.write("left/a", "new");
        scratch.write("right/.DS_Store", "mine");
        assert_eq!(scratch.run("--ignore .DS_Store --apply"), printed(0, "copy \"a\" to the right\n"));
    }
}

#[test]
fn whatever_ignored_items_an_empty_side_gains_every_kind_of_run_still_waits() {
    let litter: [fn(&Path) -> io::Result<()>; 4] = [
        |side| fs::write(side.join(".DS_Store"), "litter"),
        |side| fs::create_dir(side.join("lost+found")).and_then(|_| fs::write(side.join("lost+found/a"), "")),
        |side| symlink("nowhere", side.join("link.tmp")),
        |side| fs::write(side.join(OsStr::from_bytes(b"\xff.tmp")), ""),
    ];
    for agreed in [&["a"][..], &["d/x"], &[".DS_Store", "a"]] {
        for (side, mix) in ["left", "right"].into_iter().flat_map(|side| (0..16).map(move |mix| (side, mix))) {
            let scratch = Scratch::synced(agreed);
            scratch.write("choices", "");
            scratch.restore(side, &[].into());
            (0..4).filter(|at| mix >> at & 1 == 1).for_each(|at| litter[at](&scratch.path(side)).unwrap());

            let (before, report) =
                (scratch.snapshot(""), format!("conflict: the root couldn't be listed on the {side} {BARE}"));
            for options in ["", " --ask", " --apply", " --choices choices --apply --allow-deletes 9"] {
                let output = if options == " --ask" { "" } else { &report };
                let found = scratch.run(format!("--ignore .DS_Store --ignore lost* --ignore *.tmp{options}"));
                assert_eq!(found, printed(1, output), "{agreed:?} {side} {mix}{options}");
                assert_eq!(scratch.snapshot(""), before);
            }
        }
    }
}

#[test]
fn a_wholly_empty_side_waits_even_if_all_in_the_record_is_ignored() {
    let scratch = Scratch::synced(&[".DS_Store"]);
    scratch.write("left/a", "new");
    scratch.restore("right", &[].into());
    assert_eq!(scratch.run("--ignore .DS_Store --apply").code, 1);
    assert!(scratch.snapshot("right").is_empty());
}
