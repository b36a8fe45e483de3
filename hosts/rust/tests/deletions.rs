//! Tries the limit on how many files one run may delete.

mod scratch;

use scratch::Scratch;
use std::fs;

fn numbered(prefix: &str, count: usize) -> Vec<String> {
    (0..count).map(|n| format!("{prefix}{n}")).collect()
}

fn synced(test: &str, files: &[String]) -> Scratch {
    Scratch::synced(test, &Vec::from_iter(files.iter().map(String::as_str)))
}

fn with_photos(test: &str) -> Scratch {
    synced(test, &[vec!["notes".into()], numbered("photos/", 200)].concat())
}

/// Leaves an empty folder at the path, as a disk that isn't mounted does.
fn unmount(scratch: &Scratch, path: &str) {
    fs::rename(scratch.0.join(path), scratch.0.join("disk")).unwrap();
    fs::create_dir(scratch.0.join(path)).unwrap();
}

fn sync_with(scratch: &Scratch, options: &[&str]) -> (i32, String) {
    scratch.run(&[&["left", "right", "record", "--apply"], options].concat())
}

/// The run changes nothing in any tree, and prints just one error, which is returned.
fn refusal(scratch: &Scratch, options: &[&str]) -> String {
    let before = scratch.snapshot("");
    let (code, report) = sync_with(scratch, options);
    assert_eq!(code, 2, "{options:?}");
    assert!(report.starts_with("dirsync: ") && report.lines().count() == 1, "{report}");
    assert_eq!(scratch.snapshot(""), before);
    report
}

#[test]
fn a_mount_point_with_a_stray_file_doesnt_empty_the_other_side() {
    let scratch = with_photos("stray");
    unmount(&scratch, "left");
    scratch.write("left/.DS_Store", "");
    for (options, limit) in [(&[][..], 25), (&["--allow-deletes", "200"], 200)] {
        let expected = format!(
            "dirsync: nothing was done, since the plan deletes 201 files on the right, and a side's limit is {limit}; \
             check that the folders are the ones you meant and their disks are mounted, \
             and then go ahead with --apply --allow-deletes 201\n"
        );
        assert_eq!(refusal(&scratch, options), expected);
    }

    let (code, preview) = scratch.run(&["left", "right", "record"]);
    assert_eq!((code, preview.lines().count()), (0, 203));
    assert_eq!(sync_with(&scratch, &["--allow-deletes", "201"]), (0, preview));
    assert_eq!(scratch.snapshot("right"), scratch.snapshot("left"));
}

#[test]
fn an_unmounted_disk_inside_a_side_doesnt_empty_its_copy() {
    let scratch = with_photos("inner_disk");
    unmount(&scratch, "left/photos");
    assert!(refusal(&scratch, &[]).contains(" 200 files on the right,"));
}

#[test]
fn a_record_given_another_side_doesnt_empty_the_first() {
    let scratch = with_photos("another_side");
    unmount(&scratch, "right");
    scratch.write("right/song", "");
    assert!(refusal(&scratch, &[]).contains(" 201 files on the left,"));
}
