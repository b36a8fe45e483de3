//! Starts the tool while another run of it is going.

#![cfg(target_os = "linux")]

mod scratch;

use scratch::tool::printed;
use scratch::Scratch;
use std::process::{Child, Command, Stdio};
use std::{fs, thread, time::Duration};

/// A run that has been stopped at one of its calls. It's killed if it's dropped.
struct Paused(Child);

impl Paused {
    /// `at` picks a call, as in faults.c. There's no run to return if it ended before that call.
    fn start(scratch: &Scratch, at: &str, options: &str) -> Option<Paused> {
        let mut tool = scratch.tool(options).with_fault(format!("pause {at}")).command();
        let mut run = Paused(tool.stdout(Stdio::null()).stderr(Stdio::null()).spawn().unwrap());
        while run.0.try_wait().unwrap().is_none() {
            if fs::read_to_string(format!("/proc/{}/status", run.0.id())).unwrap().contains("State:\tT") {
                return Some(run);
            }
            thread::sleep(Duration::from_millis(1));
        }
        None
    }

    fn finish(mut self) -> Option<i32> {
        assert!(Command::new("sh").args(["-c", &format!("kill -CONT {}", self.0.id())]).status().unwrap().success());
        self.0.wait().unwrap().code()
    }
}

impl Drop for Paused {
    fn drop(&mut self) {
        self.0.kill().and_then(|_| self.0.wait()).unwrap();
    }
}

fn expect_refused(scratch: &Scratch, folders: [&str; 3], options: &str) {
    let before = scratch.snapshot("");
    let run = scratch.tool(options).on(folders).run();
    assert!(run.only_error().contains("already running"), "{run:?}");
    assert_eq!(scratch.snapshot(""), before);
}

#[test]
fn a_second_run_with_the_same_record_does_nothing_and_other_runs_go_ahead() {
    let copied = printed(0, "copy \"thesis.txt\" to the right\n");
    for is_killed in [false, true] {
        let [scratch, other] = [["thesis.txt=new", "", ""]; 2].map(Scratch::new);
        scratch.make_link("link", "record");

        let first = Paused::start(&scratch, "1 /right", "--apply").unwrap();
        expect_refused(&scratch, ["left", "right", "link"], "--apply");
        assert_eq!([scratch.run(""), other.run("--apply")], [copied.clone(), copied.clone()]);

        if is_killed {
            drop(first);
            assert_eq!(scratch.run("--apply"), copied);
        } else {
            assert_eq!(first.finish(), Some(0));
        }
        assert_eq!([scratch.read("left/thesis.txt"), scratch.read("right/thesis.txt")], ["new", "new"]);
    }
}

/// A first sync, or one that deletes, overwrites and copies.
fn with_work_to_do(is_first: bool) -> Scratch {
    let scratch = if is_first { Scratch::empty() } else { Scratch::new(["edited gone/x", "edited gone/x", "edited"]) };
    for path in ["left/edited", "right/new/x", "choices"] {
        scratch.write(path, "\n");
    }
    scratch
}

#[test]
fn from_a_runs_first_listing_to_its_last_write_no_other_changes_its_record() {
    for is_first in [false, true] {
        let (expected, scratch) = (with_work_to_do(is_first), with_work_to_do(is_first));
        assert_eq!(expected.run("--apply").code, 0);
        let before = scratch.snapshot("");

        // A run's first two calls check that its third folder is a record, and lock it.
        for call in 3.. {
            scratch.restore("", &before);
            let Some(first) = Paused::start(&scratch, &call.to_string(), "--apply") else {
                assert!(call > 21);
                break;
            };
            expect_refused(&scratch, ["left", "right", "record"], "--apply");
            expect_refused(&scratch, ["right", "left", "left/../record/"], "--choices choices --apply");
            for options in ["", "--ask", "--choices choices"] {
                assert_ne!(scratch.run(options).code, 2, "{call}: {options:?}");
            }
            assert_eq!(first.finish(), Some(0), "{call}");
            assert_eq!(scratch.snapshot(""), expected.snapshot(""), "{call}");
        }
    }
}

#[test]
fn a_run_that_only_looks_holds_up_no_other_and_isnt_refused_for_one() {
    for (is_first, options) in [false, true].into_iter().flat_map(|it| [(it, ""), (it, "--ask")]) {
        for call in 1.. {
            let scratch = with_work_to_do(is_first);
            let Some(looking) = Paused::start(&scratch, &call.to_string(), options) else {
                assert!(call > 3);
                break;
            };
            assert_eq!(scratch.run("--apply").code, 0, "{call}: {options:?}");
            assert!(matches!(looking.finish(), Some(0 | 1)), "{call}: {options:?}");
        }
    }
}

#[test]
fn a_disk_without_locks_can_be_looked_at_but_not_synced() {
    let scratch = Scratch::new(["z", "", ""]);
    let before = scratch.snapshot("");
    let run = scratch.tool("--apply").with_fault("break 1 flock").run();
    assert!(run.only_error().contains("it couldn't be locked") && !run.errors.contains("already running"), "{run:?}");
    assert_eq!(scratch.snapshot(""), before);
    assert_eq!(scratch.tool("").with_fault("break 1 flock").run(), printed(0, "copy \"z\" to the right\n"));
}
