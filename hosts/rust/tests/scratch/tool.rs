//! Runs the built tool in a scratch folder.

use super::{Scratch, Snapshot};
use std::{ffi::OsStr, os::unix::ffi::OsStrExt, process::Command, sync::OnceLock};

/// How a run ended.
#[derive(Clone, Debug, PartialEq)]
pub struct Run {
    pub code: i32,
    pub output: String,
    pub errors: String,
}

/// The code of a run that a signal ended.
pub const KILLED: i32 = -1;

/// A run that had no errors.
pub fn printed(code: i32, output: impl Into<String>) -> Run {
    Run { code, output: output.into(), errors: String::new() }
}

pub fn failed(output: impl Into<String>, errors: impl Into<String>) -> Run {
    Run { code: 2, output: output.into(), errors: errors.into() }
}

impl Run {
    /// The run has to have failed with one line of error and nothing else. This returns what follows "dirsync: ".
    #[track_caller]
    pub fn only_error(&self) -> &str {
        assert!(self.code == 2 && self.output.is_empty() && self.errors.lines().count() == 1, "{self:?}");
        self.errors.strip_prefix("dirsync: ").and_then(|line| line.strip_suffix('\n')).unwrap()
    }
}

/// A run that's yet to start.
#[derive(Clone)]
pub struct Tool<'a> {
    scratch: &'a Scratch,
    folders: [&'a str; 3],
    options: Vec<u8>,
    setup: Option<String>,
    fault: Option<String>,
}

impl Scratch {
    /// The options are words with spaces between them, where `''` is an empty one.
    pub fn tool(&self, options: impl AsRef<[u8]>) -> Tool<'_> {
        let folders = ["left", "right", "record"];
        Tool { scratch: self, folders, options: options.as_ref().into(), setup: None, fault: None }
    }

    pub fn run(&self, options: impl AsRef<[u8]>) -> Run {
        self.tool(options).run()
    }

    /// Saves this choice in the file `choices`, and returns its code.
    /// Just one conflict may have a code, while these patterns are ignored.
    pub fn choose(&self, choice: &str, patterns: &[&str]) -> String {
        let code = self.code(patterns);
        self.write("choices", format!("{choice} {code}\n"));
        code
    }

    /// The code of the one conflict that has any, while these patterns are ignored.
    pub fn code(&self, patterns: &[&str]) -> String {
        let asked = self.run(String::from_iter(patterns.iter().map(|it| format!("--ignore {it} "))) + "--ask");
        assert!(asked.output.lines().count() == 1 && asked.errors.is_empty(), "{asked:?}");
        asked.output.split(' ').nth(1).unwrap().into()
    }
}

impl<'a> Tool<'a> {
    /// Gives it these in place of `left`, `right` and `record`.
    pub fn on(self, folders: [&'a str; 3]) -> Self {
        Tool { folders, ..self }
    }

    /// Starts it from a shell, after these commands.
    pub fn after(self, setup: impl Into<String>) -> Self {
        Tool { setup: Some(setup.into()), ..self }
    }

    /// Has it meet this fault, as faults.c describes it.
    pub fn with_fault(self, fault: impl Into<String>) -> Self {
        Tool { fault: Some(fault.into()), ..self }
    }

    /// Has it fail to make, replace or delete these paths.
    pub fn with_stuck(self, paths: &[&str]) -> Self {
        self.with_fault(format!("stuck :{}:", paths.join(":")))
    }

    pub fn run(&self) -> Run {
        self.run_and_see_if_struck().0
    }

    /// Runs once for each call that a fault of this kind can strike, each time from the folders as they are now.
    /// It returns all that each run left, with its errors, and then puts the folders back.
    pub fn run_with_each_fault(&self, kind: &str) -> Vec<(Snapshot, String)> {
        let (before, mut outcomes) = (self.scratch.snapshot(""), vec![]);
        loop {
            let tool = self.clone().with_fault(format!("{kind} {}", outcomes.len() + 1));
            let (run, was_struck) = tool.run_and_see_if_struck();
            let after = self.scratch.snapshot("");
            self.scratch.restore("", &before);
            if !was_struck {
                assert!(run.errors.is_empty() && !outcomes.is_empty(), "{run:?}");
                return outcomes;
            }
            outcomes.push((after, run.errors));
        }
    }

    /// For a test that has to act while the run is going.
    pub fn command(&self) -> Command {
        let mut words = vec![];
        if let Some(setup) = &self.setup {
            words.extend(["sh".into(), "-c".into(), format!("ulimit -c 0; {setup}; exec \"$0\" \"$@\"")]);
        }
        if let Some(fault) = &self.fault {
            words.extend(["env".into(), format!("LD_PRELOAD={}", faults_library()), format!("FAULT={fault}")]);
        }
        words.push(env!("CARGO_BIN_EXE_dirsync").to_owned());

        let mut command = Command::new(&words[0]);
        command.args(&words[1..]).args(self.folders).current_dir(self.scratch.path(""));
        for word in self.options.split(|byte| *byte == b' ').filter(|word| !word.is_empty()) {
            command.arg(OsStr::from_bytes(if word == b"''" { b"" } else { word }));
        }
        command
    }

    fn run_and_see_if_struck(&self) -> (Run, bool) {
        let ended = self.command().output().unwrap();
        let [output, errors] = [ended.stdout, ended.stderr].map(|bytes| String::from_utf8(bytes).unwrap());
        let after_fault = errors.strip_prefix("[fault]\n");
        let run =
            Run { code: ended.status.code().unwrap_or(KILLED), output, errors: after_fault.unwrap_or(&errors).into() };
        (run, after_fault.is_some())
    }
}

/// Builds faults.c as a library to load into the tool, and returns its path.
fn faults_library() -> &'static str {
    static BUILT: OnceLock<String> = OnceLock::new();
    BUILT.get_or_init(|| {
        let path = format!("{}/faults-{}.so", env!("CARGO_TARGET_TMPDIR"), env!("CARGO_CRATE_NAME"));
        let args = ["-shared", "-fPIC", "tests/scratch/faults.c", "-ldl", "-o", &path];
        assert!(Command::new("cc").args(args).status().unwrap().success());
        path
    })
}
