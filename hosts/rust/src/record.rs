//! The record of the last agreement. Only this file knows its format, which people have on their disks.
//!
//! A record is a folder with the same names as the sides:
//! - A folder stands for an agreed folder, and a file holds just the fingerprint of an agreed file.
//! - The label, an empty `.dirsync-record` at the top, tells it from any other folder. That matters because whatever
//!   else is in a record may be deleted unchecked.
//! - A mark, an empty `.dirsync-doubt-HASH` beside an item, puts that item in doubt. HASH is the first 8 bytes of the
//!   SHA-256 of the item's name, in hex, since the name itself may be too long to add to.

use crate::disk::{about, fingerprint, ignore_missing, make_durable, metadata_of, read_plain_file, Root};
use crate::listing;
use std::collections::BTreeSet;
use std::fs::{self, DirEntry, File, TryLockError};
use std::io;
use std::path::{Path, PathBuf};
use stet_foldersync::{Action, Item, Listing, Step};

const LABEL: &str = ".dirsync-record";
const MARK_PREFIX: &str = ".dirsync-doubt-";

pub fn is_record(folder: &Path) -> bool {
    folder.join(LABEL).is_file()
}

/// Fails unless the folder is a record, or is empty and so can become one.
pub fn check_usable(folder: &Path) -> io::Result<()> {
    // Another run may be starting this record. It makes the label first, so look for that last.
    let is_empty = fs::read_dir(folder).map(|mut entries| entries.next().is_none());
    if !is_record(folder) && !is_empty? {
        return Err(io::Error::other(format!("the third folder has to be empty or a record, and it has no {LABEL}")));
    }
    Ok(())
}

pub struct Record {
    root: Root,
}

impl Record {
    pub fn open(folder: PathBuf) -> io::Result<Self> {
        Ok(Record { root: Root::open(folder)? })
    }

    pub fn lock(&self) -> io::Result<()> {
        self.root.try_lock().map_err(|error| match error {
            TryLockError::WouldBlock => about(&self.root.path, "a sync with this record is already running"),
            TryLockError::Error(error) => about(&self.root.path, format!("it couldn't be locked: {error}")),
        })
    }

    pub fn list(&self, folder: &[String]) -> Listing {
        listing::read(self.root.locate(folder).and_then(fs::read_dir), |mut found| {
            found.retain(|entry| entry.file_name() != LABEL);
            let marks = BTreeSet::from_iter(found.extract_if(.., |entry| is_mark(entry)).map(|entry| entry.path()));
            listing::entries(found, |entry| examine(entry, &marks))
        })
    }

    /// Readies the record for an action, before either side changes.
    pub fn prepare_for<'a>(&self, action: &'a Action) -> io::Result<Update<'a>> {
        let item = self.root.locate(&action.path)?;
        self.label()?;

        // A restored folder starts empty. If a run stopped then, with the folder's files still recorded,
        // they would look deleted from it, and the other side would lose them.
        if let Step::RestoreFolder { .. } = action.step {
            write(&item, &Step::Forget)?;
        }

        // A choice can empty a folder where the record has a file, which a person might put back.
        // So it's that file that's in doubt, until the folder is gone.
        let file_above = item.ancestors().take(action.path.len()).find(|above| above.is_file());
        Ok(Update { doubt: Doubt(file_above.unwrap_or(&item).into()), item, step: &action.step })
    }

    fn label(&self) -> io::Result<()> {
        let label = self.root.locate(&[LABEL.into()])?;
        if !label.is_file() {
            File::create(&label)?;
            make_durable(&label)?;
        }
        Ok(())
    }
}

/// `marks` are those in the entry's folder.
fn examine(entry: &DirEntry, marks: &BTreeSet<PathBuf>) -> io::Result<Item> {
    if !marks.is_empty() && marks.contains(&mark_for(&entry.path())?) {
        Ok(Item::File(vec![])) // No file has this fingerprint.
    } else if entry.file_type()?.is_dir() {
        Ok(Item::Folder(None))
    } else {
        Ok(Item::File(read_plain_file(&entry.path())?))
    }
}

/// The change to the record that an action has yet to make.
pub struct Update<'a> {
    item: PathBuf,
    step: &'a Step,
    /// This has to be raised before a side changes.
    pub doubt: Doubt,
}

impl Update<'_> {
    pub fn finish(self) -> io::Result<()> {
        write(&self.item, self.step)
    }
}

/// Makes the item durably what the step says, and then ends any doubt about it.
fn write(item: &Path, step: &Step) -> io::Result<()> {
    let doubt = Doubt(item.into());
    if item.is_dir() {
        doubt.raise()?; // A mark inside it may be deleted before the item that it's for.
        ignore_missing(fs::remove_dir_all(item))?;
    } else {
        ignore_missing(fs::remove_file(item))?;
    }
    match step {
        Step::CopyFile { version, .. } | Step::RecordFile { version } => fs::write(item, version)?,
        Step::MakeFolder { .. } | Step::RestoreFolder { .. } | Step::RecordFolder => fs::create_dir(item)?,
        Step::DeleteFile { .. } | Step::DeleteFolder { .. } | Step::Forget | Step::Rename { .. } => {}
    }
    make_durable(item)?;
    doubt.clear()
}

/// Doubt about the record's item at this path, while the sides may have moved on from it.
///
/// A side and the record can't change in one step. If a run ended between the two, the record would still have the
/// old item, and a person who put that back would seem to have changed nothing, and lose it. An item that's in doubt
/// is listed as a file that neither side has, so the planner deletes and overwrites nothing there.
pub struct Doubt(PathBuf);

impl Doubt {
    /// Marks the item durably, if there is one.
    pub fn raise(&self) -> io::Result<()> {
        if metadata_of(&self.0)?.is_none() {
            return Ok(());
        }
        let mark = mark_for(&self.0)?;
        File::create(&mark)?;
        make_durable(&mark)
    }

    pub fn is_raised(&self) -> io::Result<bool> {
        Ok(metadata_of(&mark_for(&self.0)?)?.is_some())
    }

    /// This needn't be durable, since a mark that comes back costs a conflict at worst.
    pub fn clear(&self) -> io::Result<()> {
        if self.is_raised()? {
            fs::remove_file(mark_for(&self.0)?)?;
        }
        Ok(())
    }
}

/// A mark is beside its item, so that it comes and goes in one step, even for a folder.
fn mark_for(item: &Path) -> io::Result<PathBuf> {
    let hash = fingerprint(item.file_name().expect("a root is never in doubt").as_encoded_bytes())?;
    Ok(item.with_file_name(hash[..8].iter().fold(MARK_PREFIX.to_owned(), |name, byte| name + &format!("{byte:02x}"))))
}

fn is_mark(entry: &DirEntry) -> bool {
    entry.file_name().as_encoded_bytes().starts_with(MARK_PREFIX.as_bytes())
}
