//! Plain file handling, which is the same for a side and for the record.

use std::fmt::Display;
use std::fs::{self, File, Metadata, TryLockError};
use std::io;
use std::os::unix::fs::MetadataExt;
use std::path::{Path, PathBuf};
use stet_foldersync::file_fingerprint;

/// The top of a tree. It's held open, to tell whether its path still leads to the same folder.
pub struct Root {
    pub path: PathBuf,
    opened: File,
}

impl Root {
    pub fn open(path: PathBuf) -> io::Result<Self> {
        // With the dot only a folder opens. A named pipe would otherwise wait for a writer.
        Ok(Root { opened: File::open(path.join(".")).map_err(|error| about(&path, error))?, path })
    }

    /// Every path comes from here, so that none leads out of the tree that was listed.
    pub fn locate(&self, names: &[String]) -> io::Result<PathBuf> {
        let (then, now) = (self.opened.metadata()?, fs::metadata(&self.path)?);
        if (then.dev(), then.ino()) != (now.dev(), now.ino()) {
            return Err(about(&self.path, "it has been unmounted or replaced"));
        }
        let mut path = self.path.clone();
        for name in names {
            path.push(name);
            if path.is_symlink() {
                return Err(io::Error::other("a link has been put on its path"));
            }
        }
        Ok(path)
    }

    /// Keeps others from locking this folder until `self` is dropped, or the process ends in any way.
    pub fn try_lock(&self) -> Result<(), TryLockError> {
        self.opened.try_lock()
    }
}

pub fn about(path: &Path, problem: impl Display) -> io::Error {
    io::Error::other(format!("{}: {problem}", path.display()))
}

/// Syncs any item that's at the path, and the folder that says whether there is one.
pub fn make_durable(path: &Path) -> io::Result<()> {
    let item = (path.is_file() || path.is_dir()).then_some(path);
    let folder = path.ancestors().skip(1).find(|above| above.is_dir());
    item.into_iter().chain(folder).try_for_each(|path| match File::open(path)?.sync_all() {
        Err(error) if error.kind() == io::ErrorKind::InvalidInput => Ok(()), // A read-only disk may have no fsync.
        other => other,
    })
}

pub fn read_plain_file(path: &Path) -> io::Result<Vec<u8>> {
    if !fs::symlink_metadata(path)?.is_file() {
        return Err(io::Error::other("it isn't a plain file"));
    }
    fs::read(path)
}

pub fn fingerprint(contents: &[u8]) -> io::Result<Vec<u8>> {
    file_fingerprint(contents).map_err(io::Error::other)
}

pub fn metadata_of(path: &Path) -> io::Result<Option<Metadata>> {
    ignore_missing(fs::symlink_metadata(path))
}

/// Nothing is at a path either if there's a file where one of its folders would be.
pub fn ignore_missing<T>(result: io::Result<T>) -> io::Result<Option<T>> {
    match result {
        Err(error) if matches!(error.kind(), io::ErrorKind::NotFound | io::ErrorKind::NotADirectory) => Ok(None),
        other => other.map(Some),
    }
}
