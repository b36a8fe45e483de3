//! Lists a side, and does each kind of step to it.

use crate::access::{self, OWNER};
use crate::change::{has_changed, Change, Seen};
use crate::disk::{fingerprint, ignore_missing, make_durable, read_plain_file, Root};
use crate::listing;
use std::fs::{self, DirBuilder, DirEntry, File, Permissions};
use std::io::{self, Write};
use std::os::unix::fs::{DirBuilderExt, OpenOptionsExt, PermissionsExt};
use std::path::Path;
use stet_foldersync::{Item, Listing, Side, Step};

/// Names that begin with this are the tool's own, and are never synced.
const RESERVED: &str = ".dirsync-";

pub fn list(side: &Root, folder: &[String]) -> Listing {
    listing::read(side.locate(folder).and_then(fs::read_dir), |found| listing::entries(found, examine))
}

fn examine(entry: &DirEntry) -> io::Result<Item> {
    if entry.file_name().to_string_lossy().starts_with(RESERVED) {
        Err(io::Error::other("this tool keeps such names for itself; if a stopped run left it, delete it"))
    } else if entry.file_type()?.is_dir() {
        // This tool keeps no index, so it has no fingerprints for folders, and none is skipped.
        Ok(Item::Folder(None))
    } else {
        Ok(Item::File(fingerprint(&read_plain_file(&entry.path())?)?))
    }
}

/// `left` and `right` are where the step's path is on each side.
pub fn perform(step: &Step, left: &Path, right: &Path, change: Change) -> io::Result<()> {
    let on = |side: &Side| if *side == Side::Left { left } else { right };
    let across_from = |side: &Side| if *side == Side::Left { right } else { left };
    match step {
        Step::CopyFile { to, version, replacing } => {
            copy(across_from(to), version, on(to), replacing.as_deref(), change)
        }
        Step::MakeFolder { on: side } | Step::RestoreFolder { on: side } => {
            let mode = OWNER | access::permissions_of(across_from(side))?;
            change.make(&[Seen::at(on(side))?], || DirBuilder::new().mode(mode).create(on(side)))
        }
        Step::DeleteFile { on: side, version } => {
            let seen = Seen::at(on(side))?;
            read_version(on(side), version)?;
            change.make(&[seen], || fs::remove_file(on(side)))
        }
        // This fails if something has arrived in it.
        Step::DeleteFolder { on: side } => change.make(&[Seen::at(on(side))?], || fs::remove_dir(on(side))),
        Step::Rename { on: side, to, version } => {
            let target = on(side).with_file_name(to.last().expect("a root isn't renamed"));
            change.make(&[Seen::at(on(side))?, Seen::at(&target)?], || match version {
                Some(version) => rename_file(on(side), version, &target),
                None => rename_folder(on(side), &target),
            })
        }
        Step::RecordFile { .. } | Step::RecordFolder | Step::Forget => Ok(()),
    }
}

/// Writes a draft beside the target first, so that the target never holds half a file.
fn copy(source: &Path, version: &[u8], target: &Path, replacing: Option<&[u8]>, change: Change) -> io::Result<()> {
    let contents = read_version(source, version)?;
    let seen = Seen::at(target)?;
    let mut drafts = (0..).map(|n| target.with_file_name(format!("{RESERVED}{}-{n}", std::process::id())));
    let draft = drafts.find(|draft| draft.symlink_metadata().is_err()).expect("the names don't run out");
    let mode = access::permissions_of(source)?;
    let mut file = File::options().write(true).create_new(true).mode(OWNER).open(&draft)?;
    let finish = || {
        let mode = if replacing.is_some() { access::pass_on(target, &file, mode)? } else { mode };
        file.set_permissions(Permissions::from_mode(mode))?;
        file.write_all(&contents)?;
        file.sync_all()?;
        match replacing {
            Some(old) => {
                read_version(target, old)?;
                change.make(&[seen], || fs::rename(&draft, target))
            }
            None => change.make(&[seen], || fs::hard_link(&draft, target)), // Unlike a rename, this never overwrites.
        }
    };
    finish().and(ignore_missing(fs::remove_file(&draft)).map(drop))
}

/// A plain rename would overwrite a file that has arrived at the target, and a link can't.
fn rename_file(source: &Path, version: &[u8], target: &Path) -> io::Result<()> {
    fs::hard_link(source, target)?;
    let moved = make_durable(target).and_then(|_| read_version(source, version)).and_then(|_| fs::remove_file(source));
    if moved.is_err() && source.exists() {
        fs::remove_file(target)?;
    }
    moved
}

/// A rename can replace an empty folder and nothing else, so this takes the name with one of its own.
fn rename_folder(source: &Path, target: &Path) -> io::Result<()> {
    DirBuilder::new().mode(OWNER).create(target)?;
    let moved = fs::rename(source, target);
    if moved.is_err() && source.exists() {
        fs::remove_dir(target)?;
    }
    moved
}

fn read_version(path: &Path, version: &[u8]) -> io::Result<Vec<u8>> {
    // Reading and hashing a large file takes seconds, and it may be saved again meanwhile.
    let seen = Seen::at(path)?;
    let contents = read_plain_file(path)?;
    if fingerprint(&contents)? != version {
        return Err(has_changed());
    }
    seen.check()?;
    Ok(contents)
}
