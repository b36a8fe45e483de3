//! Real folders for the tests to run the tool on.

#![allow(dead_code)] // Each file of tests uses only some of this.

use std::{collections::BTreeMap, fs, path::PathBuf, process::Command};
use stet_foldersync::Tree;

/// Each tree, with its folder's name and the words that a report has for it.
pub const TREES: [(Tree, &str, &str); 3] = [
    (Tree::Left, "left", "on the left"),
    (Tree::Right, "right", "on the right"),
    (Tree::Agreed, "record", "in the record"),
];

/// A scratch folder that holds `left`, `right` and `record`.
pub struct Scratch(pub PathBuf);

impl Scratch {
    /// Starts with these files on both sides, and agreed.
    pub fn synced(test: &str, files: &[&str]) -> Self {
        let scratch =
            Scratch(PathBuf::from(env!("CARGO_TARGET_TMPDIR")).join(format!("{test}-{}", std::process::id())));
        for root in ["left", "right", "record"] {
            fs::create_dir_all(scratch.0.join(root)).unwrap();
        }
        for file in files {
            scratch.write(&format!("left/{file}"), "agreed");
        }
        assert_eq!(scratch.sync().0, 0);
        scratch
    }

    pub fn write(&self, path: &str, contents: &str) {
        let path = self.0.join(path);
        fs::create_dir_all(path.parent().unwrap()).unwrap();
        fs::write(path, contents).unwrap();
    }

    pub fn read(&self, path: &str) -> String {
        fs::read_to_string(self.0.join(path)).unwrap()
    }

    /// All that's in a folder, at any depth, with the contents of each file.
    pub fn snapshot(&self, root: &str) -> BTreeMap<PathBuf, Option<Vec<u8>>> {
        let root = self.0.join(root);
        let (mut found, mut pending) = (BTreeMap::new(), vec![root.clone()]);
        while let Some(folder) = pending.pop() {
            for path in fs::read_dir(folder).unwrap().map(|entry| entry.unwrap().path()) {
                let contents = path.is_file().then(|| fs::read(&path).unwrap());
                found.insert(path.strip_prefix(&root).unwrap().into(), contents);
                if path.is_dir() {
                    pending.push(path);
                }
            }
        }
        found
    }

    pub fn run(&self, args: &[&str]) -> (i32, String) {
        let output = Command::new(env!("CARGO_BIN_EXE_dirsync")).args(args).current_dir(&self.0).output().unwrap();
        (output.status.code().unwrap(), String::from_utf8([output.stdout, output.stderr].concat()).unwrap())
    }

    pub fn run_with(&self, options: &[&str]) -> (i32, String) {
        self.run(&[&["left", "right", "record"], options].concat())
    }

    /// The code of the one conflict that has any.
    pub fn code(&self) -> String {
        let (_, questions) = self.run_with(&["--ask"]);
        assert_eq!(questions.lines().count(), 1, "{questions}");
        questions.split(' ').nth(1).unwrap().into()
    }

    /// Saves this choice for the one conflict that has a code, in the file `choices`, and returns the code.
    pub fn choose(&self, choice: &str) -> String {
        let code = self.code();
        self.write("choices", &format!("{choice} {code}\n"));
        code
    }

    pub fn sync(&self) -> (i32, String) {
        self.run(&["left", "right", "record", "--apply"])
    }

    pub fn sync_after(&self, setup: &str) -> (Option<i32>, String, String) {
        self.run_after(setup, "--apply")
    }

    /// Runs from a shell, after these commands. It returns the exit code, unless the tool was killed,
    /// and then its output and its errors.
    pub fn run_after(&self, setup: &str, options: &str) -> (Option<i32>, String, String) {
        let script = format!("ulimit -c 0; {setup}; exec \"$0\" left right record {options}");
        let mut shell = Command::new("sh");
        let output = shell.args(["-c", &script, env!("CARGO_BIN_EXE_dirsync")]).current_dir(&self.0).output().unwrap();
        (output.status.code(), String::from_utf8(output.stdout).unwrap(), String::from_utf8(output.stderr).unwrap())
    }

    pub fn folders(&self) -> dirsync::Folders {
        dirsync::Folders::open(self.0.join("left"), self.0.join("right"), self.0.join("record")).unwrap()
    }
}

impl Drop for Scratch {
    fn drop(&mut self) {
        fs::remove_dir_all(&self.0).unwrap();
    }
}
