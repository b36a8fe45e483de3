//! Who has access to a copy. A file that replaces another gets its group and access list, so that nobody new is let in.

use std::fs::{self, File, Metadata};
use std::os::unix::fs::{fchown, MetadataExt};
use std::{io, path::Path};

/// The permission bits that are about an item's owner.
pub const OWNER: u32 = 0o700;

/// Who may read, write and run it. Setuid and setgid are left out, since a copy may have another owner.
pub fn permissions_of(path: &Path) -> io::Result<u32> {
    Ok(fs::metadata(path)?.mode() & 0o777)
}

/// Returns the mode to give the draft, which is no wider than its source's. So far only its owner may have access.
pub fn pass_on(replaced: &Path, draft: &File, source_mode: u32) -> io::Result<u32> {
    let (old, new) = (fs::metadata(replaced)?, draft.metadata()?);
    let mut mode = source_mode & (OWNER | old.mode());
    if old.uid() != new.uid() {
        // The old owner now counts among the group or the others.
        mode &= OWNER | ((old.mode() & OWNER) / 0o100 * 0o011);
    }
    // Without the same group and list, the rest of the mode would be about other people.
    let kept =
        list::remove(draft).and_then(|_| keep_group(&old, draft)).and_then(|_| list::copy(replaced, draft, mode));
    Ok(kept.unwrap_or(mode & OWNER))
}

fn keep_group(old: &Metadata, draft: &File) -> io::Result<()> {
    if draft.metadata()?.gid() != old.gid() {
        fchown(draft, None, Some(old.gid()))?;
    }
    // Some disks ignore the change, and report no error.
    (draft.metadata()?.gid() == old.gid()).then_some(()).ok_or(io::ErrorKind::Unsupported.into())
}

/// A POSIX access list, as Linux keeps it in an extended attribute.
#[cfg(target_os = "linux")]
mod list {
    use std::ffi::{c_char, c_int, CStr, CString};
    use std::os::{fd::AsRawFd, unix::ffi::OsStrExt};
    use std::{fs::File, io, path::Path, ptr};

    extern "C" {
        fn getxattr(path: *const c_char, name: *const c_char, value: *mut u8, size: usize) -> isize;
        fn fgetxattr(file: c_int, name: *const c_char, value: *mut u8, size: usize) -> isize;
        fn fsetxattr(file: c_int, name: *const c_char, value: *const u8, size: usize, flags: c_int) -> c_int;
        fn fremovexattr(file: c_int, name: *const c_char) -> c_int;
    }

    const NAME: &CStr = c"system.posix_acl_access";
    const XATTR_SIZE_MAX: usize = 65_536;
    const ENODATA: i32 = 61;

    // After a header of four bytes, each entry has eight. Its first is one of these kinds, or the file's own group,
    // and its third has its permissions.
    const OWNER: u8 = 1;
    const NAMED_USER: u8 = 2;
    const NAMED_GROUP: u8 = 8;
    const MASK: u8 = 16;
    const OTHERS: u8 = 32;

    /// Takes away any list that a new file got from its folder.
    pub fn remove(file: &File) -> io::Result<()> {
        // Safety: the name ends in NUL, and with a size of 0 nothing is written.
        if size_of_list(unsafe { fgetxattr(file.as_raw_fd(), NAME.as_ptr(), ptr::null_mut(), 0) })?.is_some() {
            succeeded(unsafe { fremovexattr(file.as_raw_fd(), NAME.as_ptr()) })?;
        }
        Ok(())
    }

    /// Copies any list, narrowed to this mode, and returns the mode that goes with it.
    pub fn copy(from: &Path, to: &File, mode: u32) -> io::Result<u32> {
        let (from, mut list) = (CString::new(from.as_os_str().as_bytes())?, vec![0; XATTR_SIZE_MAX]);
        // Safety: the path and the name end in NUL, and each size is within the buffer.
        let found = unsafe { getxattr(from.as_ptr(), NAME.as_ptr(), list.as_mut_ptr(), list.len()) };
        let Some(size) = size_of_list(found)? else { return Ok(mode) };
        let mode = narrow(list[4..size].as_chunks_mut().0, mode);
        succeeded(unsafe { fsetxattr(to.as_raw_fd(), NAME.as_ptr(), list.as_ptr(), size, 0) })?;
        Ok(mode)
    }

    /// Does what `chmod` would. If that came later, someone could open the draft in between.
    fn narrow(entries: &mut [[u8; 8]], mode: u32) -> u32 {
        let [owner, mask, mut others] = [6, 3, 0].map(|shift| (mode >> shift & 7) as u8);

        // Linux doesn't look at a list whose mask is empty, so whoever it names then counts among the others.
        let old_mask = entries.iter().find(|entry| entry[0] == MASK).map_or(0, |entry| entry[2]);
        if mask == 0 && old_mask != 0 {
            let named = entries.iter().filter(|entry| matches!(entry[0], NAMED_USER | NAMED_GROUP));
            others = named.fold(others, |others, entry| others & entry[2] & old_mask);
        }
        for entry in entries {
            match entry[0] {
                OWNER => entry[2] = owner,
                MASK => entry[2] = mask,
                OTHERS => entry[2] = others,
                _ => {}
            }
        }
        mode & 0o770 | u32::from(others)
    }

    /// There's none if the file has no list, or its disk has none at all.
    fn size_of_list(result: isize) -> io::Result<Option<usize>> {
        match usize::try_from(result).map_err(|_| io::Error::last_os_error()) {
            Err(error) if error.raw_os_error() == Some(ENODATA) || error.kind() == io::ErrorKind::Unsupported => {
                Ok(None)
            }
            other => other.map(Some),
        }
    }

    fn succeeded(result: c_int) -> io::Result<()> {
        (result == 0).then_some(()).ok_or_else(io::Error::last_os_error)
    }
}

/// Other systems' lists aren't looked at.
#[cfg(not(target_os = "linux"))]
mod list {
    use std::{fs::File, io, path::Path};

    pub fn remove(_file: &File) -> io::Result<()> {
        Ok(())
    }

    pub fn copy(_from: &Path, _to: &File, mode: u32) -> io::Result<u32> {
        Ok(mode)
    }
}
