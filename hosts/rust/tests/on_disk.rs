//! Ordinary syncs of real folders, with links, odd names, failed listings and changes after the plan was made.

mod scratch;

use scratch::tool::{printed, Run};
use scratch::{Scratch, TREES};
use std::os::unix::{ffi::OsStrExt, fs::symlink};
use std::{ffi::OsStr, fs, path::Path};
use stet_foldersync::{plan, stet::BoxError, Listing, Reason, Tree, Trees};

#[test]
fn changes_go_both_ways_and_then_nothing_is_left_to_do() {
    let scratch = Scratch::new([
        "edited becomes_folder/y=inside same/z=same",
        "edited old/deep/x becomes_folder both_deleted",
        "edited=new old/deep/x becomes_folder same/z=same",
    ]);

    let preview = scratch.run("");
    assert_eq!(scratch.read("left/edited"), "agreed");
    assert_eq!(scratch.run("--apply"), preview);
    assert_eq!(scratch.read("left/edited"), "new");
    assert_eq!(scratch.read("right/becomes_folder/y"), "inside");
    assert!(!scratch.has("right/old"));
    assert_eq!(scratch.run("--apply"), printed(0, ""));
}

#[test]
fn an_edit_inside_a_deleted_folder_waits_for_a_person() {
    let scratch = Scratch::new(["", "docs/a docs/b", "docs/a docs/b=edited"]);
    let report = "conflict: the folder \"docs\" was deleted on the left, but is kept on the right: \
                  \"docs/b\" is new, changed or unreadable\n";
    assert_eq!(scratch.run("--apply"), printed(1, report));

    // The person chooses to keep it, by taking it out of the record.
    scratch.remove("record/docs");
    assert_eq!(scratch.run("--apply").code, 0);
    assert_eq!([scratch.read("left/docs/a"), scratch.read("left/docs/b")], ["agreed", "edited"]);
}

#[test]
fn a_side_that_has_gone_missing_deletes_nothing() {
    let scratch = Scratch::synced(&["a"]);
    let folders = scratch.folders();
    scratch.remove("left");
    let planned = folders.plan().unwrap();
    assert_eq!(planned.actions, []);
    assert!(matches!(&planned.conflicts[..], [only] if matches!(only.reason, Reason::Unlisted(_))));
}

/// Permissions don't stop root, who may be running the tests, but a path that's too long does.
#[test]
fn a_folder_that_cant_be_opened_is_left_alone_and_the_rest_goes_ahead() {
    let long = "d".repeat(250);
    for (_, root, place) in TREES {
        let scratch = Scratch::synced(&["edited", &format!("{long}/kept"), &format!("{long}/edited")]);
        scratch.write("left/edited", "new");
        scratch.write(format!("left/{long}/edited"), "new");

        // Move the tree down until its own path can be opened, but not its folder's.
        let (mut deep, mut above) = (scratch.path(root), scratch.path(""));
        let error = loop {
            if let Err(error) = fs::read_dir(deep.join(&long)) {
                break error;
            }
            above.push("p".repeat(100));
            fs::create_dir(&above).unwrap();
            fs::rename(&deep, above.join(root)).unwrap();
            deep = above.join(root);
        };

        let [left, right, record] = TREES.map(|(_, name, _)| if name == root { deep.to_str().unwrap() } else { name });
        let report =
            format!("overwrite \"edited\" on the right\nconflict: \"{long}\" couldn't be listed {place} ({error})\n");
        assert_eq!(scratch.tool("--apply").on([left, right, record]).run(), printed(1, report));

        // Once it can be listed, only the edit that had to wait is left to do.
        fs::rename(&deep, scratch.path(root)).unwrap();
        assert_eq!(scratch.run("--apply"), printed(0, format!("overwrite \"{long}/edited\" on the right\n")));
    }
}

/// Lists real folders, but one of them is moved away just before it's listed.
struct Vanishing<'a> {
    scratch: &'a Scratch,
    tree: Tree,
    root: &'a str,
    folder: &'a str,
    leaves_file: bool,
}

impl Trees for Vanishing<'_> {
    fn list(&mut self, tree: Tree, folder: Vec<String>) -> Result<Listing, BoxError> {
        if tree == self.tree && folder.join("/") == self.folder {
            let path = format!("{}/{}", self.root, self.folder);
            self.scratch.rename(&path, "away");
            if self.leaves_file {
                self.scratch.write(&path, "");
            }
        }
        (&self.scratch.folders()).list(tree, folder)
    }
}

#[test]
fn a_folder_that_vanishes_during_the_walk_is_not_taken_for_empty() {
    let [left, right, record] = TREES;
    for ((tree, root, place), folder, conflict) in [
        (left, "shared", "shared"),
        (right, "shared", "shared"),
        (record, "shared", "shared"),
        (left, "new", "new"),
        (right, "deleted/inner", "deleted"),
        (record, "deleted/inner", "deleted"),
    ] {
        for leaves_file in [false, true] {
            let scratch = Scratch::new(["shared/x new/x", "shared/x deleted/inner/x", "shared/x deleted/inner/x"]);

            let planned = plan(&mut Vanishing { scratch: &scratch, tree, root, folder, leaves_file }).unwrap();
            assert!(planned.actions.iter().all(|action| action.path[0] != conflict));
            assert_eq!(Vec::from_iter(planned.conflicts.iter().map(|found| found.path.join("/"))), [conflict]);
            assert!(planned.conflicts[0].to_string().contains(&format!("\"{folder}\" couldn't be listed {place} (")));
        }
    }
}

#[test]
fn links_and_names_that_arent_text_are_reported_and_left() {
    let scratch = Scratch::empty();
    scratch.make_link("left/link", "..");
    fs::write(scratch.path("right").join(OsStr::from_bytes(b"x\xff")), "").unwrap();
    let report = "conflict: \"link\" can't be synced on the left (it isn't a plain file)\n\
                  conflict: \"x\u{fffd}\" can't be synced on the right (its name isn't UTF-8)\n";
    assert_eq!(scratch.run("--apply"), printed(1, report));
}

#[test]
fn a_file_written_after_the_plan_was_made_is_not_lost() {
    for late in ["right/edited", "right/deleted", "right/new", "right/gone/late"] {
        let scratch = Scratch::new(["edited=new new=new", "edited deleted gone/x", "edited deleted gone/x"]);
        let folders = scratch.folders();
        let planned = folders.plan().unwrap();

        scratch.write(late, "late");
        assert!(planned.actions.iter().try_for_each(|action| folders.perform(action)).is_err());
        let Run { code, output, errors } = scratch.run("--apply");
        assert_eq!((code, output.matches("conflict:").count()), (1, 1), "{output}{errors}");
        assert_eq!(scratch.read(late), "late");
    }
}

#[test]
fn a_folder_that_was_moved_out_and_linked_to_is_not_emptied() {
    let scratch = Scratch::new(["", "docs/a", "docs/a"]);
    let folders = scratch.folders();
    let planned = folders.plan().unwrap();

    scratch.rename("right/docs", "archive");
    scratch.make_link("right/docs", "../archive");
    assert!(planned.actions.iter().try_for_each(|action| folders.perform(action)).is_err());
    assert_eq!(scratch.read("archive/a"), "agreed");
}

#[test]
fn no_listing_or_step_goes_through_a_link_in_any_tree() {
    for (tree, root, _) in TREES {
        for linked in ["a", "a/b"] {
            // This needs every kind of step.
            let scratch = Scratch::new([
                "a/b/edited=new a/b/new/x a/b/same/x",
                "a/b/edited a/b/gone/x a/b/both_deleted",
                "a/b/edited a/b/gone/x a/b/same/x",
            ]);

            let folders = scratch.folders();
            let (inside, outside) = (scratch.path(root).join(linked), scratch.path("outside"));
            for action in folders.plan().unwrap().actions {
                fs::rename(&inside, &outside).unwrap();
                symlink(&outside, &inside).unwrap();
                let before = scratch.snapshot("");
                assert!(folders.perform(&action).is_err(), "{root}/{linked}: {action}");
                assert_eq!(scratch.snapshot(""), before);
                assert!(matches!((&folders).list(tree, vec!["a".into(), "b".into()]), Ok(Listing::Failed(_))));

                fs::remove_file(&inside).unwrap();
                fs::rename(&outside, &inside).unwrap();
                folders.perform(&action).unwrap();
            }
        }
    }
}

#[test]
fn two_names_in_latin_1_dont_hold_up_the_rest() {
    let scratch = Scratch::empty();
    for name in [&b"caf\xe8"[..], b"caf\xe9", b"plain"] {
        fs::write(scratch.path("left").join(OsStr::from_bytes(name)), "").unwrap();
    }
    let report = "copy \"plain\" to the right\n\
                  conflict: \"caf\u{fffd}\" can't be synced on the left (its name isn't UTF-8)\n";
    assert_eq!(scratch.run("--apply"), printed(1, report));
}

#[test]
fn any_mix_of_names_that_print_alike_is_reported_and_left_while_the_rest_syncs() {
    let names = [&b"x\xfe"[..], b"x\xff", "x\u{fffd}".as_bytes()].map(OsStr::from_bytes);
    let paths = ["left", "right"].map(|root| names.map(|name| Path::new(root).join(name))).concat();
    for mix in 0..1 << paths.len() {
        let chosen = Vec::from_iter((0..paths.len()).filter(|at| mix >> at & 1 == 1).map(|at| &paths[at]));
        if chosen.iter().all(|path| path.to_str().is_some()) {
            continue;
        }
        let scratch = Scratch::synced(&["plain"]);
        chosen.iter().for_each(|path| scratch.write(path, "odd"));
        scratch.write("left/plain", "new");

        let Run { code, output, errors } = scratch.run("--apply");
        let start = "overwrite \"plain\" on the right\nconflict: \"x\u{fffd}\" can't be synced ";
        assert!(code == 1 && output.starts_with(start) && output.lines().count() == 2, "{chosen:?}: {output}");
        assert_eq!(errors, "");
        assert!(paths.iter().all(|path| scratch.has(path) == chosen.contains(&path)));
    }
}
