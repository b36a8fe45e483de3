//! Tries the limit on how many files one run may delete.

mod scratch;

use scratch::Scratch;
use std::fs;

fn numbered(prefix: &str, count: usize) -> Vec<String> {
    (0..count).map(|n| format!("{prefix}{n}")).collect()
}

fn synced(files: &[String]) -> Scratch {
    Scratch::synced(&Vec::from_iter(files.iter().map(String::as_str)))
}

fn with_photos() -> Scratch {
    synced(&[vec!["notes".into()], numbered("photos/", 200)].concat())
}

fn sync_with(scratch: &Scratch, options: &[&str]) -> (i32, String) {
    scratch.run(&[&["left", "right", "record", "--apply"], options].concat())
}

/// The run changes nothing in any tree, and prints just one error, which is returned.
fn refusal(scratch: &Scratch, options: &[&str]) -> String {
    let before = scratch.snapshot("");
    let (code, report) = sync_with(scratch, options);
    assert_eq!(code, 2, "{options:?}");
    assert!(report.starts_with("dirsync: ") && report.lines().count() == 1, "{report}");
    assert_eq!(scratch.snapshot(""), before);
    report
}

#[test]
fn a_mount_point_with_a_stray_file_doesnt_empty_the_other_side() {
    let scratch = with_photos();
    scratch.unmount("left");
    scratch.write("left/.DS_Store", "");
    for (options, limit) in [(&[][..], 25), (&["--allow-deletes", "200"], 200)] {
        let expected = format!(
            "dirsync: nothing was done, since the plan deletes 201 files on the right, and a side's limit is {limit}; \
             check that the folders are the ones you meant and their disks are mounted, \
             and then go ahead with --apply --allow-deletes 201\n"
        );
        assert_eq!(refusal(&scratch, options), expected);
    }

    let (code, preview) = scratch.run(&["left", "right", "record"]);
    assert_eq!((code, preview.lines().count()), (0, 203));
    assert_eq!(sync_with(&scratch, &["--allow-deletes", "201"]), (0, preview));
    assert_eq!(scratch.snapshot("right"), scratch.snapshot("left"));
}

#[test]
fn an_unmounted_disk_inside_a_side_doesnt_empty_its_copy() {
    let scratch = with_photos();
    scratch.unmount("left/photos");
    assert!(refusal(&scratch, &[]).contains(" 200 files on the right,"));
}

#[test]
fn a_record_given_another_side_doesnt_empty_the_first() {
    let scratch = with_photos();
    scratch.unmount("right");
    scratch.write("right/song", "");
    assert!(refusal(&scratch, &[]).contains(" 201 files on the left,"));
}

/// The ways in which a side can come to lack its files.
#[derive(Clone, Copy, Debug)]
enum Loss {
    EachFile,
    WholeFolder,
    FolderBecomesFile,
    FilesBecomeFolders,
    FolderRenamed,
}

/// Each file is in a folder of its own, so that no folder has many, and as many folders may go as files.
fn files_lost_on(side: &str, count: usize) -> Vec<String> {
    (0..count).map(|n| format!("lost on {side}/{n}/file")).collect()
}

fn lose(scratch: &Scratch, side: &str, count: usize, loss: Loss) {
    let root = scratch.path(side);
    let folder = root.join(format!("lost on {side}"));
    let mut files = files_lost_on(side, count).into_iter().map(|file| root.join(file));
    match loss {
        Loss::EachFile => files.try_for_each(fs::remove_file),
        Loss::WholeFolder => fs::remove_dir_all(&folder),
        Loss::FolderBecomesFile => fs::remove_dir_all(&folder).and_then(|_| fs::write(&folder, "new")),
        Loss::FilesBecomeFolders => {
            files.try_for_each(|file| fs::remove_file(&file).and_then(|_| fs::create_dir(file)))
        }
        Loss::FolderRenamed => fs::rename(&folder, folder.with_extension("renamed")),
    }
    .unwrap();
}

#[test]
fn however_files_go_missing_a_run_does_all_if_each_side_is_within_the_limit_and_else_nothing() {
    use Loss::*;
    for loss in [EachFile, WholeFolder, FolderBecomesFile, FilesBecomeFolders, FolderRenamed] {
        for (options, limit) in [(&[][..], 25), (&["--allow-deletes", "2"], 2)] {
            for (on_left, on_right) in [(limit, limit), (limit + 1, 1), (1, limit + 1), (limit + 2, limit + 1)] {
                // Files that are overwritten, or that both sides deleted, would be over the limit if they counted.
                let [edited, gone] = ["edited/", "gone "].map(|prefix| numbered(prefix, 3));
                let lost = [files_lost_on("right", on_left), files_lost_on("left", on_right)].concat();
                let scratch = synced(&[&lost[..], &edited, &gone].concat());
                lose(&scratch, "right", on_left, loss);
                lose(&scratch, "left", on_right, loss);
                edited.iter().for_each(|file| scratch.write(format!("left/{file}"), "new"));
                for side in ["left", "right"] {
                    gone.iter().for_each(|file| scratch.remove(format!("{side}/{file}")));
                }

                let (_, preview) = scratch.run(&["left", "right", "record"]);
                let most = on_left.max(on_right);
                let outcome = if most <= limit {
                    sync_with(&scratch, options)
                } else {
                    let report = refusal(&scratch, options);
                    for (count, side) in [(on_left, "left"), (on_right, "right")] {
                        assert_eq!(
                            report.contains(&format!(" {count} files on the {side}")),
                            count > limit,
                            "{report}"
                        );
                    }
                    assert!(report.ends_with(&format!(" --allow-deletes {most}\n")), "{report}");
                    sync_with(&scratch, &["--allow-deletes", &most.to_string()])
                };
                assert_eq!(outcome, (0, preview), "{loss:?} {on_left} {on_right}");
                assert_eq!(scratch.snapshot("left"), scratch.snapshot("right"));
            }
        }
    }
}

#[test]
fn twenty_five_deletions_on_each_side_go_ahead_and_one_more_holds_up_even_an_edit() {
    for has_one_more in [false, true] {
        let others = vec!["edited".into(), "one more".into()];
        let scratch = synced(&[numbered("folder/", 25), numbered("loose ", 25), others].concat());
        scratch.remove("left/folder");
        scratch.write("left/edited", "new");
        numbered("right/loose ", 25).iter().for_each(|file| scratch.remove(file));
        if has_one_more {
            scratch.remove("left/one more");
            assert!(refusal(&scratch, &[]).contains(" 26 files on the right,"));
        } else {
            assert_eq!(scratch.sync().0, 0);
            assert_eq!([scratch.snapshot("left").len(), scratch.snapshot("right").len()], [2, 2]);
            assert_eq!(scratch.read("right/edited"), "new");
        }
    }
}

fn with_one_deletion() -> Scratch {
    let scratch = Scratch::synced(&["a", "other"]);
    scratch.remove("left/a");
    scratch
}

#[test]
fn the_limit_can_be_any_whole_number() {
    let scratch = with_one_deletion();
    assert!(refusal(&scratch, &["--allow-deletes", "0"]).contains(" 1 file on the right,"));
    assert_eq!(sync_with(&scratch, &["--allow-deletes", &"9".repeat(40)]), (0, "delete \"a\" on the right\n".into()));
    assert_eq!(sync_with(&scratch, &["--allow-deletes", "0"]), (0, String::new()));
}

#[test]
fn any_other_use_of_the_option_is_a_usage_error() {
    let scratch = with_one_deletion();
    let before = scratch.snapshot("");
    let bad_numbers = ["-1", "+1", "1.5", "1e3", "many", ""].map(|n| format!("--apply --allow-deletes {n}"));
    let bad_forms = [
        "--allow-deletes",
        "--allow-deletes 1",
        "--allow-deletes 1 --apply",
        "--apply --allow-deletes",
        "--apply --allow-deletes=1",
        "--apply --allow-deletes 1 --allow-deletes 1",
    ];
    for options in bad_numbers.iter().map(String::as_str).chain(bad_forms) {
        let args = Vec::from_iter(["left", "right", "record"].into_iter().chain(options.split(' ')));
        let usage = "dirsync: usage: dirsync LEFT RIGHT RECORD [--ignore PATTERN]... \
                     [--ask | [--choices FILE] [--apply [--allow-deletes N]]]\n";
        assert_eq!(scratch.run(&args), (2, usage.into()), "{options}");
    }
    assert_eq!(scratch.snapshot(""), before);
}

#[test]
fn a_wholly_empty_side_waits_whatever_the_limit() {
    let scratch = synced(&numbered("", 26));
    scratch.unmount("left");
    let before = scratch.snapshot("");
    for options in [&[][..], &["--allow-deletes", "0"], &["--allow-deletes", "1000"]] {
        let (code, report) = sync_with(&scratch, options);
        assert!(code == 1 && report.starts_with("conflict: the root couldn't be listed on the left"), "{report}");
        assert_eq!(scratch.snapshot(""), before);
    }
}

#[test]
fn a_refused_run_prints_no_stale_choice_and_no_conflict() {
    let scratch = with_one_deletion();
    scratch.write("left/n", "mine");
    scratch.write("right/n", "yours");
    scratch.write("choices", "left abc");
    let before = scratch.snapshot("");
    let (code, output, errors) = scratch.run_after(":", "--choices choices --apply --allow-deletes 0");
    assert_eq!((code, output.as_str(), errors.lines().count()), (Some(2), "", 1));
    assert!(errors.contains(" 1 file on the right,"), "{errors}");
    assert_eq!(scratch.snapshot(""), before);

    let printed = "delete \"a\" on the right\nstale: abc\n\
                   conflict: \"n\" is new or changed on both sides, and they differ\n";
    assert_eq!(scratch.run_with(&["--choices", "choices", "--apply", "--allow-deletes", "1"]), (1, printed.into()));
}
