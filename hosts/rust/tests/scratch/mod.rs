//! Real folders for the tests to run the tool on.

#![allow(dead_code)] // Each file of tests uses only some of this.

use std::os::unix::fs::PermissionsExt;
use std::path::{Path, PathBuf};
use std::sync::atomic::{AtomicUsize, Ordering};
use std::{collections::BTreeMap, fs, process::Command, sync::OnceLock};
use stet_foldersync::Tree;

/// All that's in a folder, at any depth, with the contents of each file.
pub type Snapshot = BTreeMap<PathBuf, Option<Vec<u8>>>;

/// Each tree, with its folder's name and the words that a report has for it.
pub const TREES: [(Tree, &str, &str); 3] = [
    (Tree::Left, "left", "on the left"),
    (Tree::Right, "right", "on the right"),
    (Tree::Agreed, "record", "in the record"),
];

/// A scratch folder that holds `left`, `right` and `record`. Its methods take paths such as "left/a".
pub struct Scratch {
    top: PathBuf,
}

impl Scratch {
    /// Starts with these files on both sides, and agreed.
    pub fn synced(files: &[&str]) -> Self {
        static COUNT: AtomicUsize = AtomicUsize::new(0);
        let name = format!("scratch-{}-{}", std::process::id(), COUNT.fetch_add(1, Ordering::Relaxed));
        let scratch = Scratch { top: Path::new(env!("CARGO_TARGET_TMPDIR")).canonicalize().unwrap().join(name) };
        for root in ["left", "right", "record"] {
            scratch.make_folder(root);
        }
        for file in files {
            scratch.write(&format!("left/{file}"), "agreed");
        }
        assert_eq!(scratch.sync().0, 0);
        scratch
    }

    /// The absolute path, as the tool would have it.
    pub fn path(&self, path: impl AsRef<Path>) -> PathBuf {
        self.top.join(path)
    }

    pub fn has(&self, path: impl AsRef<Path>) -> bool {
        self.path(path).exists()
    }

    pub fn read(&self, path: impl AsRef<Path>) -> String {
        fs::read_to_string(self.path(path)).unwrap()
    }

    /// Makes any folders above it too.
    pub fn write(&self, path: impl AsRef<Path>, contents: impl AsRef<[u8]>) {
        self.make_folder(path.as_ref().parent().unwrap());
        fs::write(self.path(path), contents).unwrap();
    }

    pub fn make_folder(&self, path: impl AsRef<Path>) {
        fs::create_dir_all(self.path(path)).unwrap();
    }

    pub fn make_link(&self, path: &str, target: &str) {
        std::os::unix::fs::symlink(target, self.path(path)).unwrap();
    }

    /// Deletes a file, or a folder with all that's in it.
    pub fn remove(&self, path: impl AsRef<Path>) {
        let path = self.path(path);
        if path.is_dir() { fs::remove_dir_all(path) } else { fs::remove_file(path) }.unwrap();
    }

    pub fn rename(&self, from: impl AsRef<Path>, to: impl AsRef<Path>) {
        fs::rename(self.path(from), self.path(to)).unwrap();
    }

    /// Leaves an empty folder at the path, as a disk that isn't mounted does.
    pub fn unmount(&self, path: &str) {
        self.rename(path, disk_for(path));
        self.make_folder(path);
    }

    pub fn mount_again(&self, path: &str) {
        self.rename(disk_for(path), path);
    }

    pub fn mode(&self, path: &str) -> u32 {
        fs::metadata(self.path(path)).unwrap().permissions().mode() & 0o7777
    }

    pub fn set_mode(&self, path: &str, mode: u32) {
        fs::set_permissions(self.path(path), fs::Permissions::from_mode(mode)).unwrap();
    }

    pub fn snapshot(&self, root: &str) -> Snapshot {
        let root = self.path(root);
        let (mut found, mut pending) = (BTreeMap::new(), vec![root.clone()]);
        while let Some(folder) = pending.pop() {
            for path in fs::read_dir(folder).unwrap().map(|entry| entry.unwrap().path()) {
                let contents = path.is_file().then(|| fs::read(&path).unwrap());
                found.insert(path.strip_prefix(&root).unwrap().into(), contents);
                if path.is_dir() {
                    pending.push(path);
                }
            }
        }
        found
    }

    /// Makes the folder just as it was in the snapshot.
    pub fn restore(&self, root: &str, snapshot: &Snapshot) {
        let root = self.path(root);
        fs::remove_dir_all(&root).and_then(|_| fs::create_dir(&root)).unwrap();
        for (path, contents) in snapshot {
            let path = root.join(path);
            contents.as_ref().map_or_else(|| fs::create_dir(&path), |contents| fs::write(&path, contents)).unwrap();
        }
    }

    pub fn run(&self, args: &[&str]) -> (i32, String) {
        let output = Command::new(env!("CARGO_BIN_EXE_dirsync")).args(args).current_dir(&self.top).output().unwrap();
        (output.status.code().unwrap(), String::from_utf8([output.stdout, output.stderr].concat()).unwrap())
    }

    pub fn run_with(&self, options: &[&str]) -> (i32, String) {
        self.run(&[&["left", "right", "record"], options].concat())
    }

    /// The code of the one conflict that has any.
    pub fn code(&self) -> String {
        let (_, questions) = self.run_with(&["--ask"]);
        assert_eq!(questions.lines().count(), 1, "{questions}");
        questions.split(' ').nth(1).unwrap().into()
    }

    /// Saves this choice for the one conflict that has a code, in the file `choices`, and returns the code.
    pub fn choose(&self, choice: &str) -> String {
        let code = self.code();
        self.write("choices", &format!("{choice} {code}\n"));
        code
    }

    pub fn sync(&self) -> (i32, String) {
        self.run(&["left", "right", "record", "--apply"])
    }

    pub fn sync_after(&self, setup: &str) -> (Option<i32>, String, String) {
        self.run_after(setup, "--apply")
    }

    /// Runs from a shell, after these commands. It returns the exit code, unless the tool was killed,
    /// and then its output and its errors.
    pub fn run_after(&self, setup: &str, options: &str) -> (Option<i32>, String, String) {
        let script = format!("ulimit -c 0; {setup}; exec \"$0\" left right record {options}");
        let mut shell = Command::new("sh");
        let output =
            shell.args(["-c", &script, env!("CARGO_BIN_EXE_dirsync")]).current_dir(&self.top).output().unwrap();
        (output.status.code(), String::from_utf8(output.stdout).unwrap(), String::from_utf8(output.stderr).unwrap())
    }

    /// Runs once for each call that a fault of this kind can strike, each time from the folders as they are now.
    /// It returns all that each run left, with its errors, and then puts the folders back.
    pub fn run_with_each_fault(&self, kind: &str, options: &str) -> Vec<(Snapshot, String)> {
        let (before, mut outcomes) = (self.snapshot(""), vec![]);
        loop {
            let (_, _, errors) = self.run_after(&fault(&format!("{kind} {}", outcomes.len() + 1)), options);
            let after = self.snapshot("");
            self.restore("", &before);
            let Some(errors) = errors.strip_prefix("[fault]\n") else {
                assert!(errors.is_empty() && !outcomes.is_empty(), "{errors}");
                return outcomes;
            };
            outcomes.push((after, errors.into()));
        }
    }

    pub fn folders(&self) -> dirsync::Folders {
        let [left, right, record] = ["left", "right", "record"].map(|root| self.path(root));
        dirsync::Folders::open([&left, &right, &record], dirsync::Ignoring::new(&[]).unwrap()).unwrap()
    }
}

/// Where what was at the path is kept while it's unmounted.
fn disk_for(path: &str) -> String {
    format!("disk-{}", path.replace('/', "-"))
}

impl Drop for Scratch {
    fn drop(&mut self) {
        fs::remove_dir_all(&self.top).unwrap();
    }
}

/// Builds faults.c as a library to load into the tool, and returns its path.
pub fn faults_library() -> &'static str {
    static BUILT: OnceLock<String> = OnceLock::new();
    BUILT.get_or_init(|| {
        let path = format!("{}/faults-{}.so", env!("CARGO_TARGET_TMPDIR"), env!("CARGO_CRATE_NAME"));
        let args = ["-shared", "-fPIC", "tests/faults.c", "-ldl", "-o", &path];
        assert!(Command::new("cc").args(args).status().unwrap().success());
        path
    })
}

/// The shell's command to have the tool meet this fault, as faults.c describes it.
pub fn fault(fault: &str) -> String {
    format!("export LD_PRELOAD='{}' FAULT='{fault}'", faults_library())
}
