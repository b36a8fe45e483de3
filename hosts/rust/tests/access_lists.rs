//! Checks that an overwrite lets nobody in, by a file's group or by its access list.
//! It goes by what's on the disk, and doesn't act as another user.

#![cfg(target_os = "linux")]

mod scratch;

use scratch::tool::KILLED;
use scratch::Scratch;
use std::ffi::{c_char, c_int, CStr, CString};
use std::os::unix::fs::{chown, MetadataExt};
use std::{fs, io, path::Path};

extern "C" {
    fn getxattr(path: *const c_char, name: *const c_char, value: *mut u8, size: usize) -> isize;
    fn setxattr(path: *const c_char, name: *const c_char, value: *const u8, size: usize, flags: c_int) -> c_int;
}

const ACCESS: &CStr = c"system.posix_acl_access";
const DEFAULT: &CStr = c"system.posix_acl_default";

/// An entry of a list: its kind, its permissions, and the user or group that it names.
type Entry = (u16, u16, u32);

const OWNER: u16 = 1;
const USER: u16 = 2;
const OWN_GROUP: u16 = 4;
const GROUP: u16 = 8;
const MASK: u16 = 16;
const OTHERS: u16 = 32;

/// The list that `chmod` and then `setfacl` would give.
fn list(mode: u16, named: &[Entry]) -> Vec<Entry> {
    let mask = named.iter().fold(mode >> 3 & 7, |mask, entry| mask | entry.1);
    let plain = [(OWNER, mode >> 6), (OWN_GROUP, mode >> 3 & 7), (MASK, mask), (OTHERS, mode & 7)];
    let mut entries = [&plain.map(|(kind, bits)| (kind, bits, u32::MAX)), named].concat();
    entries.sort();
    entries
}

fn c_path(path: &Path) -> CString {
    CString::new(path.to_str().unwrap()).unwrap()
}

fn set_list(path: &Path, name: &CStr, entries: &[Entry]) {
    let mut bytes = 2u32.to_le_bytes().to_vec();
    for (kind, bits, id) in entries {
        bytes.extend([&kind.to_le_bytes()[..], &bits.to_le_bytes(), &id.to_le_bytes()].concat());
    }
    // Safety: both names end in NUL, and the size is the buffer's.
    let result = unsafe { setxattr(c_path(path).as_ptr(), name.as_ptr(), bytes.as_ptr(), bytes.len(), 0) };
    assert_eq!(result, 0, "{}", io::Error::last_os_error());
}

#[derive(Clone, Debug, PartialEq)]
struct Access {
    owner: u32,
    group: u32,
    mode: u32,
    list: Vec<Entry>,
}

fn access(path: &Path) -> Access {
    let mut bytes = [0; 256];
    // Safety: both names end in NUL, and the size is the buffer's.
    let size = unsafe { getxattr(c_path(path).as_ptr(), ACCESS.as_ptr(), bytes.as_mut_ptr(), bytes.len()) };
    let entry = |it: &[u8]| (it[0].into(), it[2].into(), u32::from_le_bytes(it[4..].try_into().unwrap()));
    let list = bytes[4..size.max(4) as usize].chunks(8).map(entry).collect();
    let found = fs::metadata(path).unwrap();
    Access { owner: found.uid(), group: found.gid(), mode: found.mode() & 0o7777, list }
}

/// `pay` has been edited on the left, and has this mode and any such entries on both sides.
fn with_edited_pay(mode: u16, named: &[Entry]) -> Scratch {
    let scratch = Scratch::new(["pay=new", "pay", "pay"]);
    for path in ["left/pay", "right/pay"] {
        scratch.set_mode(path, mode.into());
        if !named.is_empty() {
            set_list(&scratch.path(path), ACCESS, &list(mode, named));
        }
    }
    scratch
}

/// Syncs, with any such fault, and returns the right's access before and after.
fn overwrite(scratch: &Scratch, fault: Option<&str>) -> (Access, Access) {
    let before = access(&scratch.path("right/pay"));
    let tool = scratch.tool("--apply");
    assert_eq!(if let Some(fault) = fault { tool.with_fault(fault) } else { tool }.run().code, 0);
    assert_eq!(scratch.read("right/pay"), "new");
    (before, access(&scratch.path("right/pay")))
}

#[test]
fn an_overwritten_file_keeps_its_group_or_else_only_its_owner_gets_access() {
    for is_refused in [false, true] {
        let scratch = with_edited_pay(0o660, &[]);
        if ["left/pay", "right/pay"].iter().any(|path| chown(scratch.path(path), None, Some(4242)).is_err()) {
            return eprintln!("not tried, since only root can give a file to any group");
        }
        if is_refused {
            assert_eq!(overwrite(&scratch, Some("break 1 fchown")).1.mode, 0o600);
        } else {
            let (_, after) = overwrite(&scratch, None);
            assert_eq!((after.mode, after.group), (0o660, 4242));
        }
    }
}

#[test]
fn an_overwritten_file_keeps_its_list() {
    for (mode, entry) in [(0o600, (USER, 6, 1234)), (0o644, (USER, 0, 1234))] {
        let (before, after) = overwrite(&with_edited_pay(mode, &[entry]), None);
        assert!(after == before && after.list.contains(&entry), "{before:?} {after:?}");
    }
}

#[test]
fn an_overwritten_file_doesnt_take_its_folders_list() {
    let scratch = with_edited_pay(0o640, &[]);
    set_list(&scratch.path("right"), DEFAULT, &list(0o755, &[(USER, 7, 1234)]));
    let (_, after) = overwrite(&scratch, None);
    assert_eq!((after.mode, after.list), (0o640, vec![]));
}

/// Whether Linux gives this person all of these permissions at once.
fn allows(file: &Access, user: u32, groups: &[u32], wanted: u32) -> bool {
    let has = |bits: u32| bits & wanted == wanted;
    if user == file.owner {
        return has(file.mode >> 6);
    }
    // The mode's middle bits are the mask, and Linux doesn't look at a list whose mask is empty.
    let mask = file.mode >> 3 & 7;
    if file.list.is_empty() || mask == 0 {
        return has(if groups.contains(&file.group) { mask } else { file.mode });
    }
    if let Some(entry) = file.list.iter().find(|entry| (entry.0, entry.2) == (USER, user)) {
        return has(u32::from(entry.1) & mask);
    }
    let is_mine =
        |it: &&Entry| it.0 == GROUP && groups.contains(&it.2) || it.0 == OWN_GROUP && groups.contains(&file.group);
    match Vec::from_iter(file.list.iter().filter(is_mine)) {
        mine if mine.is_empty() => has(file.mode),
        mine => mine.iter().any(|entry| has(u32::from(entry.1) & mask)),
    }
}

/// Tries the old owner, a user who's named and one who isn't, each in every mix of the groups.
fn expect_nobody_let_in(old: &Access, new: &Access, my_group: u32) {
    for (user, mix) in [1111, 1234, 9999].into_iter().flat_map(|user| (0..8).map(move |mix| (user, mix))) {
        let groups = Vec::from_iter((0..3).filter(|at| mix >> at & 1 == 1).map(|at| [my_group, 4242, 5678][at]));
        for wanted in 1..8 {
            let is_new = allows(new, user, &groups, wanted) && !allows(old, user, &groups, wanted);
            assert!(!is_new, "user {user} in {groups:?} gains {wanted}: {old:?} became {new:?}");
        }
    }
}

/// Edits files on the left, whose copies have every mix of some owners, groups, modes and lists.
/// It returns each one's name and its source's mode.
fn with_every_access(has_default: bool) -> (Scratch, Vec<(String, u32)>) {
    let lists: [&[Entry]; 5] =
        [&[], &[(USER, 6, 1234)], &[(USER, 0, 1234)], &[(GROUP, 0, 5678)], &[(USER, 4, 1111), (GROUP, 7, 5678)]];
    let mut mixes = vec![];
    for ids in [(None, None), (None, Some(4242)), (Some(1111), Some(4242))] {
        for mode in [0o600, 0o640, 0o604, 0o666, 0o466, 0o775] {
            mixes.extend(lists.iter().flat_map(|named| [0o777, 0o640, 0o606].map(|source| (ids, mode, named, source))));
        }
    }

    let (scratch, mut files) = (Scratch::empty(), vec![]);
    (0..mixes.len()).for_each(|at| scratch.write(format!("left/{at}"), "agreed"));
    assert_eq!(scratch.run("--apply").code, 0);
    for (at, ((owner, group), mode, named, source)) in mixes.into_iter().enumerate() {
        let target = scratch.path(format!("right/{at}"));
        scratch.write(format!("left/{at}"), "new");
        scratch.set_mode(&format!("left/{at}"), source);
        scratch.set_mode(&format!("right/{at}"), mode.into());
        if !named.is_empty() {
            set_list(&target, ACCESS, &list(mode, named));
        }
        let _ = chown(&target, owner, group); // Only root can, and the rest is worth trying without it.
        files.push((format!("right/{at}"), source));
    }
    if has_default {
        set_list(&scratch.path("right"), DEFAULT, &list(0o777, &[(USER, 7, 9999)]));
    }
    (scratch, files)
}

#[test]
fn whatever_a_files_access_and_whatever_is_refused_an_overwrite_lets_nobody_in() {
    for refused in ["nothing", "fchown", "getxattr", "fsetxattr", "fremovexattr"] {
        for has_default in [false, true] {
            let (scratch, files) = with_every_access(has_default);
            let me = access(&scratch.path(""));
            let before = Vec::from_iter(files.iter().map(|(path, _)| access(&scratch.path(path))));
            assert_eq!(scratch.tool("--apply").with_fault(format!("break 1 {refused}")).run().code, 0);

            for ((path, source), old) in files.iter().zip(before) {
                let new = access(&scratch.path(path));
                expect_nobody_let_in(&old, &new, me.group);
                assert_eq!((scratch.read(path), new.mode & (0o700 | !source)), ("new".into(), source & 0o700));

                // Shutting everyone out would pass so far, so what's kept is checked too.
                let unmasked = |it: &Access| {
                    Vec::from_iter(it.list.clone().into_iter().filter(|it| [USER, OWN_GROUP, GROUP].contains(&it.0)))
                };
                let is_kept = (new.group, unmasked(&new)) == (old.group, unmasked(&old));
                assert!(is_kept || refused != "nothing" && new.mode & 0o077 == 0, "{old:?} became {new:?}");
                if refused == "nothing" && old.owner == me.owner && source & 0o040 != 0 {
                    assert_eq!(new.mode & 0o077, old.mode & source & 0o077, "{old:?} became {new:?}");
                }
            }
        }
    }
}

#[test]
fn a_draft_is_never_open_to_more_people_than_the_finished_file() {
    for call in 1.. {
        let scratch = with_edited_pay(0o664, &[(USER, 6, 1234)]);
        scratch.set_mode("left/pay", 0o640);
        set_list(&scratch.path("right"), DEFAULT, &list(0o777, &[(USER, 7, 9999)]));
        let _ = chown(scratch.path("right/pay"), None, Some(4242));
        let old = access(&scratch.path("right/pay"));
        let run = scratch.tool("--apply").with_fault(format!("kill {call}")).run();

        for name in scratch.snapshot("right").keys().filter(|name| name.to_str().unwrap().starts_with(".dirsync-")) {
            let finished = Access { mode: 0o640, ..old.clone() };
            expect_nobody_let_in(
                &finished,
                &access(&scratch.path("right").join(name)),
                access(&scratch.path("")).group,
            );
        }
        if run.code != KILLED {
            break;
        }
    }
}
