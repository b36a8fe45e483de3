//! Checks that an overwrite lets nobody in, by a file's group or by its access list.
//! It goes by what's on the disk, and doesn't act as another user.

#![cfg(target_os = "linux")]

mod scratch;

use scratch::{fault, Scratch};
use std::ffi::{c_char, c_int, CStr, CString};
use std::os::unix::fs::{chown, MetadataExt, PermissionsExt};
use std::{fs, io, path::Path};

extern "C" {
    fn getxattr(path: *const c_char, name: *const c_char, value: *mut u8, size: usize) -> isize;
    fn setxattr(path: *const c_char, name: *const c_char, value: *const u8, size: usize, flags: c_int) -> c_int;
}

const ACCESS: &CStr = c"system.posix_acl_access";
const DEFAULT: &CStr = c"system.posix_acl_default";

/// An entry of a list: its kind, its permissions, and the user or group that it names.
type Entry = (u16, u16, u32);

const OWNER: u16 = 1;
const USER: u16 = 2;
const OWN_GROUP: u16 = 4;
const MASK: u16 = 16;
const OTHERS: u16 = 32;

/// The list that `chmod` and then `setfacl` would give.
fn list(mode: u16, named: &[Entry]) -> Vec<Entry> {
    let mask = named.iter().fold(mode >> 3 & 7, |mask, entry| mask | entry.1);
    let plain = [(OWNER, mode >> 6), (OWN_GROUP, mode >> 3 & 7), (MASK, mask), (OTHERS, mode & 7)];
    let mut entries = [&plain.map(|(kind, bits)| (kind, bits, u32::MAX)), named].concat();
    entries.sort();
    entries
}

fn c_path(path: &Path) -> CString {
    CString::new(path.to_str().unwrap()).unwrap()
}

fn set_list(path: &Path, name: &CStr, entries: &[Entry]) {
    let mut bytes = 2u32.to_le_bytes().to_vec();
    for (kind, bits, id) in entries {
        bytes.extend([&kind.to_le_bytes()[..], &bits.to_le_bytes(), &id.to_le_bytes()].concat());
    }
    // Safety: both names end in NUL, and the size is the buffer's.
    let result = unsafe { setxattr(c_path(path).as_ptr(), name.as_ptr(), bytes.as_ptr(), bytes.len(), 0) };
    assert_eq!(result, 0, "{}", io::Error::last_os_error());
}

#[derive(Clone, Debug, PartialEq)]
struct Access {
    owner: u32,
    group: u32,
    mode: u32,
    list: Vec<Entry>,
}

fn access(path: &Path) -> Access {
    let mut bytes = [0; 256];
    // Safety: both names end in NUL, and the size is the buffer's.
    let size = unsafe { getxattr(c_path(path).as_ptr(), ACCESS.as_ptr(), bytes.as_mut_ptr(), bytes.len()) };
    let entry = |it: &[u8]| (it[0].into(), it[2].into(), u32::from_le_bytes(it[4..].try_into().unwrap()));
    let list = bytes[4..size.max(4) as usize].chunks(8).map(entry).collect();
    let found = fs::metadata(path).unwrap();
    Access { owner: found.uid(), group: found.gid(), mode: found.mode() & 0o7777, list }
}

fn set_mode(path: &Path, mode: u16) {
    fs::set_permissions(path, fs::Permissions::from_mode(mode.into())).unwrap();
}

/// `pay` has been edited on the left, and has this mode and any such entries on both sides.
fn with_edited_pay(test: &str, mode: u16, named: &[Entry]) -> Scratch {
    let scratch = Scratch::synced(test, &["k", "pay"]);
    scratch.write("left/pay", "new");
    for path in ["left/pay", "right/pay"].map(|path| scratch.0.join(path)) {
        set_mode(&path, mode);
        if !named.is_empty() {
            set_list(&path, ACCESS, &list(mode, named));
        }
    }
    scratch
}

/// Syncs after this setup, and returns the right's access before and after.
fn overwrite(scratch: &Scratch, setup: &str) -> (Access, Access) {
    let before = access(&scratch.0.join("right/pay"));
    assert_eq!(scratch.sync_after(setup).0, Some(0));
    assert_eq!(scratch.read("right/pay"), "new");
    (before, access(&scratch.0.join("right/pay")))
}

#[test]
fn an_overwritten_file_keeps_its_group_or_else_only_its_owner_gets_access() {
    for is_refused in [false, true] {
        let scratch = with_edited_pay("group", 0o660, &[]);
        if ["left/pay", "right/pay"].iter().any(|path| chown(scratch.0.join(path), None, Some(4242)).is_err()) {
            return eprintln!("not tried, since only root can give a file to any group");
        }
        if is_refused {
            assert_eq!(overwrite(&scratch, &fault("break 1 fchown")).1.mode, 0o600);
        } else {
            let (_, after) = overwrite(&scratch, ":");
            assert_eq!((after.mode, after.group), (0o660, 4242));
        }
    }
}

#[test]
fn an_overwritten_file_keeps_its_list() {
    for (mode, entry) in [(0o600, (USER, 6, 1234)), (0o644, (USER, 0, 1234))] {
        let (before, after) = overwrite(&with_edited_pay("list", mode, &[entry]), ":");
        assert!(after == before && after.list.contains(&entry), "{before:?} {after:?}");
    }
}

#[test]
fn an_overwritten_file_doesnt_take_its_folders_list() {
    let scratch = with_edited_pay("default_list", 0o640, &[]);
    set_list(&scratch.0.join("right"), DEFAULT, &list(0o755, &[(USER, 7, 1234)]));
    let (_, after) = overwrite(&scratch, ":");
    assert_eq!((after.mode, after.list), (0o640, vec![]));
}
