//! Real folders for the tests to run the tool on.
//!
//! Start with `Scratch::new`, which takes three trees, and run the tool by `scratch.run`. For other folders,
//! a shell's setup or a fault, `scratch.tool` builds the run a part at a time.

#![allow(dead_code)] // Each file of tests uses only some of this.

pub mod outcomes;
pub mod situations;
pub mod tool;

use std::os::unix::fs::PermissionsExt;
use std::path::{Path, PathBuf};
use std::sync::atomic::{AtomicUsize, Ordering};
use std::{collections::BTreeMap, fs};
use stet_foldersync::Tree;

/// All that's in a folder, at any depth, with the contents of each file.
pub type Snapshot = BTreeMap<PathBuf, Option<Vec<u8>>>;

/// Each tree, with its folder's name and the words that a report has for it.
pub const TREES: [(Tree, &str, &str); 3] = [
    (Tree::Left, "left", "on the left"),
    (Tree::Right, "right", "on the right"),
    (Tree::Agreed, "record", "in the record"),
];

/// Reads words such as "a d/x=1 e/". Those are a file that holds "agreed", one that holds "1" with its folder,
/// and an empty folder. It adds the file `k`, so that no side is empty.
pub fn tree(words: &str) -> Snapshot {
    let mut items = Snapshot::new();
    for word in words.split_whitespace().chain(["k"]) {
        let (path, contents) = word.split_once('=').unwrap_or((word, "agreed"));
        items.extend(path.match_indices('/').map(|(at, _)| (path[..at].into(), None)));
        if !path.ends_with('/') {
            items.insert(path.into(), Some(contents.into()));
        }
    }
    items
}

/// A scratch folder that holds `left`, `right` and `record`. Its methods take paths such as "left/a".
pub struct Scratch {
    top: PathBuf,
}

impl Scratch {
    /// Starts with these three trees, each written as for `tree`.
    pub fn new([left, agreed, right]: [&str; 3]) -> Self {
        let scratch = Scratch::empty();
        scratch.restore("left", &tree(agreed));
        assert_eq!(scratch.run("--apply").code, 0);
        scratch.restore("left", &tree(left));
        scratch.restore("right", &tree(right));
        scratch
    }

    /// Starts with just these files on both sides, and agreed.
    pub fn synced(files: &[impl AsRef<Path>]) -> Self {
        let scratch = Scratch::empty();
        files.iter().for_each(|file| scratch.write(Path::new("left").join(file), "agreed"));
        assert_eq!(scratch.run("--apply").code, 0);
        scratch
    }

    /// Starts with three empty folders, as before a first sync.
    pub fn empty() -> Self {
        static COUNT: AtomicUsize = AtomicUsize::new(0);
        let name = format!("scratch-{}-{}", std::process::id(), COUNT.fetch_add(1, Ordering::Relaxed));
        let scratch = Scratch { top: Path::new(env!("CARGO_TARGET_TMPDIR")).canonicalize().unwrap().join(name) };
        for root in ["left", "right", "record"] {
            scratch.make_folder(root);
        }
        scratch
    }

    /// The absolute path, as the tool would have it.
    pub fn path(&self, path: impl AsRef<Path>) -> PathBuf {
        self.top.join(path)
    }

    pub fn has(&self, path: impl AsRef<Path>) -> bool {
        self.path(path).exists()
    }

    pub fn read(&self, path: impl AsRef<Path>) -> String {
        fs::read_to_string(self.path(path)).unwrap()
    }

    /// Makes any folders above it too.
    pub fn write(&self, path: impl AsRef<Path>, contents: impl AsRef<[u8]>) {
        self.make_folder(path.as_ref().parent().unwrap());
        fs::write(self.path(path), contents).unwrap();
    }

    pub fn make_folder(&self, path: impl AsRef<Path>) {
        fs::create_dir_all(self.path(path)).unwrap();
    }

    pub fn make_link(&self, path: &str, target: &str) {
        std::os::unix::fs::symlink(target, self.path(path)).unwrap();
    }

    /// Deletes a file, or a folder with all that's in it.
    pub fn remove(&self, path: impl AsRef<Path>) {
        let path = self.path(path);
        if path.is_dir() { fs::remove_dir_all(path) } else { fs::remove_file(path) }.unwrap();
    }

    pub fn rename(&self, from: impl AsRef<Path>, to: impl AsRef<Path>) {
        fs::rename(self.path(from), self.path(to)).unwrap();
    }

    /// Leaves an empty folder at the path, as a disk that isn't mounted does.
    pub fn unmount(&self, path: &str) {
        self.rename(path, disk_for(path));
        self.make_folder(path);
    }

    pub fn mount_again(&self, path: &str) {
        self.rename(disk_for(path), path);
    }

    pub fn mode(&self, path: &str) -> u32 {
        fs::metadata(self.path(path)).unwrap().permissions().mode() & 0o7777
    }

    pub fn set_mode(&self, path: &str, mode: u32) {
        fs::set_permissions(self.path(path), fs::Permissions::from_mode(mode)).unwrap();
    }

    pub fn snapshot(&self, root: &str) -> Snapshot {
        let root = self.path(root);
        let (mut found, mut pending) = (BTreeMap::new(), vec![root.clone()]);
        while let Some(folder) = pending.pop() {
            for path in fs::read_dir(folder).unwrap().map(|entry| entry.unwrap().path()) {
                let contents = path.is_file().then(|| fs::read(&path).unwrap());
                found.insert(path.strip_prefix(&root).unwrap().into(), contents);
                if path.is_dir() {
                    pending.push(path);
                }
            }
        }
        found
    }

    /// Makes the folder just as it was in the snapshot.
    pub fn restore(&self, root: &str, snapshot: &Snapshot) {
        let root = self.path(root);
        fs::remove_dir_all(&root).and_then(|_| fs::create_dir(&root)).unwrap();
        for (path, contents) in snapshot {
            let path = root.join(path);
            contents.as_ref().map_or_else(|| fs::create_dir(&path), |contents| fs::write(&path, contents)).unwrap();
        }
    }

    pub fn folders(&self) -> dirsync::Folders {
        let [left, right, record] = ["left", "right", "record"].map(|root| self.path(root));
        dirsync::Folders::open([&left, &right, &record], dirsync::Ignoring::new(&[]).unwrap()).unwrap()
    }
}

/// Where what was at the path is kept while it's unmounted.
fn disk_for(path: &str) -> String {
    format!("disk-{}", path.replace('/', "-"))
}

impl Drop for Scratch {
    fn drop(&mut self) {
        fs::remove_dir_all(&self.top).unwrap();
    }
}
