//! Guards the moment at which a side changes, and keeps track of whether it did.

use crate::{disk::metadata_of, record::Doubt};
use std::{fs::Metadata, io, os::unix::fs::MetadataExt, path::Path};

/// What an action has done to its side so far.
pub enum Progress {
    Untouched,
    Unknown,
    Changed,
}

/// An action's one change to a side, which is only made while the record is in doubt at its path.
pub struct Change<'a> {
    pub doubt: &'a Doubt,
    pub progress: &'a mut Progress,
}

impl Change<'_> {
    /// Does `work`, which touches just these paths, if each is still as it was seen.
    /// Do anything slow before this, since a run that's killed in here can leave a conflict.
    pub fn make(self, paths: &[Seen], work: impl FnOnce() -> io::Result<()>) -> io::Result<()> {
        let was_in_doubt = self.doubt.is_raised()?;
        let result = self.doubt.raise().and_then(|_| paths.iter().try_for_each(Seen::check)).and_then(|_| {
            // A call can fail after it has done its work, as on a network disk.
            let result = work();
            *self.progress = match result {
                Ok(()) => Progress::Changed,
                Err(_) if paths.iter().all(Seen::is_in_place) => Progress::Untouched,
                Err(_) => Progress::Unknown,
            };
            result
        });
        if matches!(self.progress, Progress::Untouched) && !was_in_doubt {
            let _ = self.doubt.clear(); // The first error says more, and a mark that stays loses nothing.
        }
        result
    }
}

/// What a side had at a path, if anything, at one moment.
pub struct Seen<'a> {
    path: &'a Path,
    item: Option<Metadata>,
}

impl<'a> Seen<'a> {
    pub fn at(path: &'a Path) -> io::Result<Self> {
        Ok(Seen { path, item: metadata_of(path)? })
    }

    /// Fails if anything has been saved there since, or its permissions have changed.
    pub fn check(&self) -> io::Result<()> {
        let stamp = |it: &Metadata| (it.ino(), it.len(), it.modified().ok(), it.ctime(), it.ctime_nsec());
        if metadata_of(self.path)?.as_ref().map(stamp) != self.item.as_ref().map(stamp) {
            return Err(has_changed());
        }
        Ok(())
    }

    /// Whether the path is known to lead to the same item, or still to nothing.
    fn is_in_place(&self) -> bool {
        metadata_of(self.path).is_ok_and(|now| now.map(|it| it.ino()) == self.item.as_ref().map(|it| it.ino()))
    }
}

pub fn has_changed() -> io::Error {
    io::Error::other("it has changed since it was listed")
}
