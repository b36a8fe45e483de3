//! Marks an item in the record as in doubt, while the sides may have moved on from it.
//!
//! A side and the record can't change in one step. If a run ended between the two, the record would still have the
//! old item, and a person who put that back would seem to have changed nothing, and lose it. An item that's in doubt
//! is listed as a file that neither side has, so the planner deletes and overwrites nothing there.
//!
//! The mark is an empty file beside the item, so it comes and goes in one step, even for a folder.

use crate::disk::{fingerprint, make_durable, metadata_of};
use std::fs::{self, File};
use std::io;
use std::{ffi::OsStr, path::Path, path::PathBuf};

const PREFIX: &str = ".dirsync-doubt-";

/// Where the mark for this item of the record goes. The item's own name may be too long to add to.
pub fn mark_for(item: &Path) -> io::Result<PathBuf> {
    let hash = fingerprint(item.file_name().expect("a root is never in doubt").as_encoded_bytes())?;
    Ok(item.with_file_name(hash[..8].iter().fold(PREFIX.to_owned(), |name, byte| name + &format!("{byte:02x}"))))
}

pub fn is_mark(name: &OsStr) -> bool {
    name.as_encoded_bytes().starts_with(PREFIX.as_bytes())
}

/// Puts whatever the record has at this path in doubt, durably.
pub fn raise(item: &Path) -> io::Result<()> {
    if metadata_of(item)?.is_none() {
        return Ok(());
    }
    let mark = mark_for(item)?;
    File::create(&mark)?;
    make_durable(&mark)
}

pub fn is_raised(item: &Path) -> io::Result<bool> {
    Ok(metadata_of(&mark_for(item)?)?.is_some())
}

/// This needn't be durable, since a mark that comes back costs a conflict at worst.
pub fn clear(item: &Path) -> io::Result<()> {
    if is_raised(item)? {
        fs::remove_file(mark_for(item)?)?;
    }
    Ok(())
}
