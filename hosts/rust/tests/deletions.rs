//! Tries the limit on how many files one run may delete.

mod scratch;

use scratch::tool::printed;
use scratch::Scratch;
use std::fs;

fn numbered(prefix: &str, count: usize) -> Vec<String> {
    (0..count).map(|n| format!("{prefix}{n}")).collect()
}

fn with_photos() -> Scratch {
    Scratch::synced(&[vec!["notes".into()], numbered("photos/", 200)].concat())
}

/// The run changes nothing in any tree, and prints just one error, which is returned.
fn refusal(scratch: &Scratch, options: &str) -> String {
    let before = scratch.snapshot("");
    let run = scratch.run(options);
    assert_eq!(scratch.snapshot(""), before);
    run.only_error().into()
}

#[test]
fn a_mount_point_with_a_stray_file_doesnt_empty_the_other_side() {
    let scratch = with_photos();
    scratch.unmount("left");
    scratch.write("left/.DS_Store", "");
    for (options, limit) in [("--apply", 25), ("--apply --allow-deletes 200", 200)] {
        let expected = format!(
            "nothing was done, since the plan deletes 201 files on the right, and a side's limit is {limit}; \
             check that the folders are the ones you meant and their disks are mounted, \
             and then go ahead with --apply --allow-deletes 201"
        );
        assert_eq!(refusal(&scratch, options), expected);
    }

    let preview = scratch.run("");
    assert_eq!((preview.code, preview.output.lines().count()), (0, 203));
    assert_eq!(scratch.run("--apply --allow-deletes 201"), printed(0, preview.output));
    assert_eq!(scratch.snapshot("right"), scratch.snapshot("left"));
}

#[test]
fn an_unmounted_disk_inside_a_side_doesnt_empty_its_copy() {
    let scratch = with_photos();
    scratch.unmount("left/photos");
    assert!(refusal(&scratch, "--apply").contains(" 200 files on the right,"));
}

#[test]
fn a_record_given_another_side_doesnt_empty_the_first() {
    let scratch = with_photos();
    scratch.unmount("right");
    scratch.write("right/song", "");
    assert!(refusal(&scratch, "--apply").contains(" 201 files on the left,"));
}

/// The ways in which a side can come to lack its files.
#[derive(Clone, Copy, Debug)]
enum Loss {
    EachFile,
    WholeFolder,
    FolderBecomesFile,
    FilesBecomeFolders,
    FolderRenamed,
}

/// Each file is in a folder of its own, so that no folder has many, and as many folders may go as files.
fn files_lost_on(side: &str, count: usize) -> Vec<String> {
    (0..count).map(|n| format!("lost on {side}/{n}/file")).collect()
}

fn lose(scratch: &Scratch, side: &str, count: usize, loss: Loss) {
    let root = scratch.path(side);
    let folder = root.join(format!("lost on {side}"));
    let mut files = files_lost_on(side, count).into_iter().map(|file| root.join(file));
    match loss {
        Loss::EachFile => files.try_for_each(fs::remove_file),
        Loss::WholeFolder => fs::remove_dir_all(&folder),
        Loss::FolderBecomesFile => fs::remove_dir_all(&folder).and_then(|_| fs::write(&folder, "new")),
        Loss::FilesBecomeFolders => {
            files.try_for_each(|file| fs::remove_file(&file).and_then(|_| fs::create_dir(file)))
        }
        Loss::FolderRenamed => fs::rename(&folder, folder.with_extension("renamed")),
    }
    .unwrap();
}

#[test]
fn however_files_go_missing_a_run_does_all_if_each_side_is_within_the_limit_and_else_nothing() {
    use Loss::*;
    for loss in [EachFile, WholeFolder, FolderBecomesFile, FilesBecomeFolders, FolderRenamed] {
        for (options, limit) in [("--apply", 25), ("--apply --allow-deletes 2", 2)] {
            for (on_left, on_right) in [(limit, limit), (limit + 1, 1), (1, limit + 1), (limit + 2, limit + 1)] {
                // Files that are overwritten, or that both sides deleted, would be over the limit if they counted.
                let [edited, gone] = ["edited/", "gone "].map(|prefix| numbered(prefix, 3));
                let lost = [files_lost_on("right", on_left), files_lost_on("left", on_right)].concat();
                let scratch = Scratch::synced(&[&lost[..], &edited, &gone].concat());
                lose(&scratch, "right", on_left, loss);
                lose(&scratch, "left", on_right, loss);
                edited.iter().for_each(|file| scratch.write(format!("left/{file}"), "new"));
                for side in ["left", "right"] {
                    gone.iter().for_each(|file| scratch.remove(format!("{side}/{file}")));
                }

                let preview = scratch.run("").output;
                let most = on_left.max(on_right);
                let outcome = if most <= limit {
                    scratch.run(options)
                } else {
                    let report = refusal(&scratch, options);
                    for (count, side) in [(on_left, "left"), (on_right, "right")] {
                        assert_eq!(
                            report.contains(&format!(" {count} files on the {side}")),
                            count > limit,
                            "{report}"
                        );
                    }
                    assert!(report.ends_with(&format!(" --allow-deletes {most}")), "{report}");
                    scratch.run(format!("--apply --allow-deletes {most}"))
                };
                assert_eq!(outcome, printed(0, preview), "{loss:?} {on_left} {on_right}");
                assert_eq!(scratch.snapshot("left"), scratch.snapshot("right"));
            }
        }
    }
}

#[test]
fn twenty_five_deletions_on_each_side_go_ahead_and_one_more_holds_up_even_an_edit() {
    for has_one_more in [false, true] {
        let others = vec!["edited".into(), "one more".into()];
        let scratch = Scratch::synced(&[numbered("folder/", 25), numbered("loose ", 25), others].concat());
        scratch.remove("left/folder");
        scratch.write("left/edited", "new");
        numbered("right/loose ", 25).iter().for_each(|file| scratch.remove(file));
        if has_one_more {
            scratch.remove("left/one more");
            assert!(refusal(&scratch, "--apply").contains(" 26 files on the right,"));
        } else {
            assert_eq!(scratch.run("--apply").code, 0);
            assert_eq!([scratch.snapshot("left").len(), scratch.snapshot("right").len()], [2, 2]);
            assert_eq!(scratch.read("right/edited"), "new");
        }
    }
}

#[test]
fn the_limit_can_be_any_whole_number() {
    let scratch = Scratch::new(["", "a", "a"]);
    assert!(refusal(&scratch, "--apply --allow-deletes 0").contains(" 1 file on the right,"));
    let huge = "9".repeat(40);
    assert_eq!(scratch.run(format!("--apply --allow-deletes {huge}")), printed(0, "delete \"a\" on the right\n"));
    assert_eq!(scratch.run("--apply --allow-deletes 0"), printed(0, ""));
}

#[test]
fn a_refused_run_prints_no_stale_choice_and_no_conflict() {
    let scratch = Scratch::new(["n=mine", "a", "a n=yours"]);
    scratch.write("choices", "left abc");
    assert!(refusal(&scratch, "--choices choices --apply --allow-deletes 0").contains(" 1 file on the right,"));

    let output = "delete \"a\" on the right\nstale: abc\n\
                   conflict: \"n\" is new or changed on both sides, and they differ\n";
    assert_eq!(scratch.run("--choices choices --apply --allow-deletes 1"), printed(1, output));
}
