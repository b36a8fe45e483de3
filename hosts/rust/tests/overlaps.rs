//! Starts the tool while another run of it is going.

#![cfg(target_os = "linux")]

mod scratch;

use scratch::{library, Scratch};
use std::process::{Child, Command, Stdio};
use std::{fs, os::unix::fs::symlink, thread, time::Duration};

/// A run that has been stopped at one of its calls. It's killed if it's dropped.
struct Paused(Child);

impl Paused {
    /// `at` picks a call, as in faults.c. There's no run to return if it ended before that call.
    fn start(scratch: &Scratch, at: &str, options: &[&str]) -> Option<Paused> {
        let mut tool = Command::new(env!("CARGO_BIN_EXE_dirsync"));
        tool.args(["left", "right", "record"]).args(options).current_dir(&scratch.0);
        tool.env("LD_PRELOAD", library("faults")).env("FAULT", format!("pause {at}"));
        let mut run = Paused(tool.stdout(Stdio::null()).stderr(Stdio::null()).spawn().unwrap());
        while run.0.try_wait().unwrap().is_none() {
            if fs::read_to_string(format!("/proc/{}/status", run.0.id())).unwrap().contains("State:\tT") {
                return Some(run);
            }
            thread::sleep(Duration::from_millis(1));
        }
        None
    }

    fn finish(mut self) -> Option<i32> {
        assert!(Command::new("sh").args(["-c", &format!("kill -CONT {}", self.0.id())]).status().unwrap().success());
        self.0.wait().unwrap().code()
    }
}

impl Drop for Paused {
    fn drop(&mut self) {
        self.0.kill().and_then(|_| self.0.wait()).unwrap();
    }
}

fn expect_refused(scratch: &Scratch, args: &[&str]) {
    let before = scratch.snapshot("");
    let (code, report) = scratch.run(args);
    assert!(code == 2 && report.lines().count() == 1 && report.contains("already running"), "{code}: {report}");
    assert_eq!(scratch.snapshot(""), before);
}

#[test]
fn a_second_run_with_the_same_record_does_nothing_and_other_runs_go_ahead() {
    let copied = (0, "copy \"thesis.txt\" to the right\n".to_string());
    for is_killed in [false, true] {
        let [scratch, other] = ["second_run", "other_record"].map(|test| Scratch::synced(test, &["k"]));
        scratch.write("left/thesis.txt", "new");
        other.write("left/thesis.txt", "new");
        symlink("record", scratch.0.join("link")).unwrap();

        let first = Paused::start(&scratch, "1 /right", &["--apply"]).unwrap();
        expect_refused(&scratch, &["left", "right", "link", "--apply"]);
        assert_eq!([scratch.run_with(&[]), other.sync()], [copied.clone(), copied.clone()]);

        if is_killed {
            drop(first);
            assert_eq!(scratch.sync(), copied);
        } else {
            assert_eq!(first.finish(), Some(0));
        }
        assert_eq!([scratch.read("left/thesis.txt"), scratch.read("right/thesis.txt")], ["new", "new"]);
    }
}
