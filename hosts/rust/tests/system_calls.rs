//! Watches the tool's system calls, by standing in for the C library's functions in this program.

#![cfg(target_os = "linux")]

mod scratch;

use scratch::Scratch;
use std::ffi::{c_char, c_int, c_void, CStr};
use std::os::unix::fs::PermissionsExt;
use std::{cell::RefCell, fs, mem, path::Path, path::PathBuf, rc::Rc, sync::mpsc, time::SystemTime};
use stet_foldersync::{Choice, Keep};

type Watcher = Box<dyn FnMut(&CStr, PathBuf)>;

thread_local!(static WATCHER: RefCell<Option<Watcher>> = const { RefCell::new(None) });

/// Tells `watcher` the name and the file of each call that `work` makes, just before it's made.
fn watching<T>(watcher: impl FnMut(&CStr, PathBuf) + 'static, work: impl FnOnce() -> T) -> T {
    WATCHER.set(Some(Box::new(watcher)));
    let result = work();
    WATCHER.set(None);
    result
}

#[no_mangle]
extern "C" fn close(file: c_int) -> c_int {
    pass_on(c"close", file)
}

#[no_mangle]
extern "C" fn fsync(file: c_int) -> c_int {
    pass_on(c"fsync", file)
}

fn pass_on(name: &CStr, file: c_int) -> c_int {
    extern "C" {
        fn dlsym(library: isize, name: *const c_char) -> *const c_void;
    }
    const RTLD_NEXT: isize = -1;

    // The watcher is taken out meanwhile, so that it isn't told of its own calls.
    if let Ok(Some(mut watcher)) = WATCHER.try_with(RefCell::take) {
        watcher(name, fs::read_link(format!("/proc/self/fd/{file}")).unwrap());
        WATCHER.set(Some(watcher));
    }
    // Safety: the C library has each function that's stood in for here, with this signature.
    let real: extern "C" fn(c_int) -> c_int = unsafe { mem::transmute(dlsym(RTLD_NEXT, name.as_ptr())) };
    real(file)
}

#[test]
fn a_file_saved_while_it_is_being_checked_is_not_deleted() {
    let scratch = Scratch::new(["", "a", "a"]);
    let folders = scratch.folders();
    let planned = folders.plan().unwrap();

    let save = |_: &CStr, path: PathBuf| {
        if path.ends_with("right/a") {
            fs::write(path, "saved late").unwrap();
        }
    };
    assert!(watching(save, || folders.perform(&planned.actions[0])).is_err());
    assert_eq!(scratch.read("right/a"), "saved late");
}

#[test]
fn no_way_of_saving_during_the_check_is_lost_to_a_deletion_or_an_overwrite() {
    // What's saved is as long as what was agreed, and may even have the same date.
    fn write_dated(path: &Path, contents: &str) {
        fs::write(path, contents).unwrap();
        fs::File::open(path).unwrap().set_modified(SystemTime::UNIX_EPOCH).unwrap();
    }
    let in_place: fn(&Path) = |path| fs::write(path, "edited").unwrap();
    let by_renaming: fn(&Path) = |path| {
        write_dated(&path.with_extension("new"), "edited");
        fs::rename(path.with_extension("new"), path).unwrap();
    };

    for save in [in_place, by_renaming] {
        for (changed, saved) in [("left/a", "right/a"), ("right/a", "left/a")] {
            for is_deleted in [false, true] {
                let scratch = Scratch::synced(&["a", "other"]);
                write_dated(&scratch.path(saved), "agreed");
                scratch.write(changed, "new");
                if is_deleted {
                    scratch.remove(changed);
                }
                let folders = scratch.folders();
                let planned = folders.plan().unwrap();

                let watcher = move |_: &CStr, path: PathBuf| {
                    if path.ends_with(saved) {
                        save(&path);
                    }
                };
                let action = &planned.actions[0];
                assert!(watching(watcher, || folders.perform(action)).is_err(), "{action}");
                assert_eq!(scratch.read(saved), "edited");
            }
        }
    }
}

#[test]
fn a_file_that_is_made_private_during_its_overwrite_stays_private() {
    let scratch = Scratch::new(["a=new", "a", "a"]);
    let folders = scratch.folders();
    let planned = folders.plan().unwrap();

    let target = scratch.path("right/a");
    let watcher = move |name: &CStr, _| {
        if name == c"fsync" {
            fs::set_permissions(&target, fs::Permissions::from_mode(0o600)).unwrap();
        }
    };
    assert!(watching(watcher, || folders.perform(&planned.actions[0])).is_err());
    assert_eq!(scratch.mode("right/a"), 0o600);
}

#[test]
fn a_copy_that_was_made_by_hand_is_on_the_disk_once_it_is_recorded() {
    let scratch = Scratch::empty();
    scratch.write("left/a", "same");
    scratch.write("right/a", "same");
    let folders = scratch.folders();
    let planned = folders.plan().unwrap();

    let (sender, calls) = mpsc::channel();
    let watcher = move |name: &CStr, path| sender.send((name == c"fsync", path)).unwrap();
    watching(watcher, || folders.perform(&planned.actions[0])).unwrap();
    assert!(calls.iter().any(|(is_sync, path)| is_sync && path.ends_with("right/a")));
}

/// A power cut keeps only what was synced: a file's contents by syncing it, and its name by syncing its folder.
#[test]
fn at_every_step_both_sides_are_durable_before_the_record_changes_and_then_the_record_is() {
    let scratch = Rc::new(Scratch::new([
        "edited becomes_file/x becomes_folder/x=new same/x=new",
        "edited gone/deep/x both_deleted becomes_file/x becomes_folder",
        "edited=new gone/deep/x becomes_file=new becomes_folder same/x=new",
    ]));

    let folders = scratch.folders();
    for action in folders.plan().unwrap().actions {
        let [old_left, old_right, mut old_record] = ["left", "right", "record"].map(|root| scratch.snapshot(root));
        let path = PathBuf::from_iter(&action.path);
        let (watched, (sender, syncs)) = (scratch.clone(), mpsc::channel());
        let watcher = move |name: &CStr, path| {
            if name == c"fsync" {
                sender.send((path, ["left", "right", "record"].map(|root| watched.snapshot(root)))).unwrap();
            }
        };
        watching(watcher, || folders.perform(&action)).unwrap();

        let syncs = Vec::from_iter(syncs);
        let [left, right, mut new_record] = ["left", "right", "record"].map(|root| scratch.snapshot(root));

        // What's recorded is durably in doubt from before a side changes until the record has caught up.
        if old_record.contains_key(&path) && [&left, &right] != [&old_left, &old_right] {
            let is_mark = |path: &Path| path.to_str().unwrap().contains(".dirsync-doubt-");
            let (mark, _) = syncs.iter().find(|(path, _)| is_mark(path)).expect("a mark was synced");
            let name = mark.strip_prefix(scratch.path("record")).unwrap();
            assert!(!new_record.contains_key(name), "{action}");
            old_record.insert(name.into(), Some(vec![]));
            new_record.insert(name.into(), Some(vec![]));
            let is_in_time = syncs.iter().any(|(synced, [left, right, record])| {
                let are_unchanged = [left.get(&path), right.get(&path)] == [old_left.get(&path), old_right.get(&path)];
                synced == mark.parent().unwrap() && are_unchanged && *record == old_record
            });
            assert!(is_in_time, "{action}: its mark wasn't synced at the right time");
        }
        for (root, record) in [("left", &old_record), ("right", &old_record), ("record", &new_record)] {
            let item = scratch.path(root).join(action.path.join("/"));
            let folder = item.ancestors().skip(1).find(|above| above.is_dir()).unwrap();
            for needed in [&item, folder].into_iter().filter(|path| path.exists()) {
                let wanted = (needed.to_owned(), [left.clone(), right.clone(), record.clone()]);
                assert!(syncs.contains(&wanted), "{action}: {needed:?} wasn't synced at the right time");
            }
        }
    }
}

/// Does a choice's first action, and returns each folder that it synced, with which of these paths were there.
fn folder_syncs(scratch: Scratch, keep: Keep, paths: [&'static str; 3]) -> Vec<(String, [bool; 3])> {
    let folders = scratch.folders();
    let planned = folders.plan_with_choices(&[Choice { code: scratch.code(&[]), keep }]).unwrap().plan;
    let (top, (sender, syncs)) = (scratch.path(""), mpsc::channel());
    let watcher = move |name: &CStr, path: PathBuf| {
        if name == c"fsync" && path.parent() == Some(&top) {
            let root = path.file_name().unwrap().to_str().unwrap().to_owned();
            sender.send((root, paths.map(|path| top.join(path).exists()))).unwrap();
        }
    };
    watching(watcher, || folders.perform(&planned.actions[0])).unwrap();
    Vec::from_iter(syncs)
}

#[test]
fn a_folder_is_forgotten_for_good_before_it_is_restored() {
    let scratch = Scratch::new(["", "p/a", "p/a p/c=new"]);
    let expected = [
        ("record".into(), [false, true, true]), // This puts it in doubt.
        ("record".into(), [false, false, false]),
        ("left".into(), [true, false, false]),
        ("right".into(), [true, false, false]),
        ("record".into(), [true, true, false]),
    ];
    assert_eq!(folder_syncs(scratch, Keep::Right, ["left/p", "record/p", "record/p/a"]), expected);
}

#[test]
fn a_files_new_name_is_durable_before_its_old_one_goes_and_that_before_the_record_changes() {
    let scratch = Scratch::new(["a=mine", "a", "a=yours"]);
    let expected = [
        ("record".into(), [false, true, true]), // This puts it in doubt.
        ("right".into(), [true, true, true]),
        ("left".into(), [true, false, true]),
        ("right".into(), [true, false, true]),
        ("record".into(), [true, false, false]),
    ];
    assert_eq!(folder_syncs(scratch, Keep::BothLeft, ["right/a (conflict)", "right/a", "record/a"]), expected);
}
