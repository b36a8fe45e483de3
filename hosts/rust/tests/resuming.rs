//! Stops or fails a run, and checks that the next sync finishes its work.

mod scratch;

use scratch::outcomes::target;
use scratch::situations::EVERY_ORDINARY_STEP;
use scratch::tool::{printed, Run, KILLED};
use scratch::Scratch;

#[test]
fn half_a_copy_from_a_run_that_was_killed_is_not_synced() {
    let scratch = Scratch::empty();
    scratch.write("left/big", "x".repeat(10_000));
    let before = scratch.snapshot("left");
    assert_eq!(scratch.tool("--apply").after("ulimit -f 1").run().code, KILLED); // It's killed for writing more than a block.

    let Run { code, output: report, .. } = scratch.run("--apply");
    assert_eq!(Vec::from_iter(scratch.snapshot("left").keys()), Vec::from_iter(before.keys()));
    assert_eq!(code, 1);
    assert!(report.starts_with("copy \"big\" to the right\nconflict: \".dirsync-"), "{report}");
}

fn with_files_of_three_sizes() -> Scratch {
    let scratch = Scratch::synced(&["d/edited"]);
    for (path, size) in [("left/new", 700), ("right/d/edited", 3000), ("left/e/new", 10_000)] {
        scratch.write(path, "x".repeat(size));
    }
    scratch
}

#[test]
fn wherever_a_kill_or_a_full_disk_stops_a_write_the_next_run_ends_the_same() {
    let expected = with_files_of_three_sizes();
    assert_eq!(expected.run("--apply").code, 0);

    for (signal, code, leftovers) in [("-", KILLED, 1), ("''", 2, 0)] {
        for blocks in 0..10 {
            let scratch = with_files_of_three_sizes();
            assert_eq!(
                scratch.tool("--apply").after(format!("trap {signal} XFSZ; ulimit -f {blocks}")).run().code,
                code
            );
            let report = scratch.run("--apply").output;

            // All that's extra is what was reported, and the person can just delete that.
            let mut extra = scratch.snapshot("");
            let wanted = expected.snapshot("");
            extra.retain(|path, _| !wanted.contains_key(path));
            assert_eq!((extra.len(), report.matches("conflict:").count()), (leftovers, leftovers), "{report}");
            extra.keys().for_each(|path| scratch.remove(path));
            assert_eq!(scratch.snapshot(""), wanted);
            assert_eq!(scratch.run("--apply"), printed(0, ""));
        }
    }
}

/// In a container, each run may get the same process id.
#[test]
fn a_draft_from_a_run_with_the_same_process_id_is_not_in_the_way() {
    let scratch = Scratch::empty();
    scratch.write("left/a", "new");
    assert_eq!(scratch.tool("--apply").after("touch right/.dirsync-$$ right/.dirsync-$$-0").run().code, 1);
    assert_eq!(scratch.read("right/a"), "new");
}

/// The side changes first, so these actions fail when they're half done.
#[test]
#[cfg(target_os = "linux")]
fn an_action_that_cant_be_recorded_loses_nothing_and_only_a_replacement_then_needs_a_person() {
    let expected = Scratch::new(EVERY_ORDINARY_STEP);
    let planned = expected.folders().plan().unwrap();
    assert_eq!(expected.run("--apply").code, 1);

    // The record's folders are deleted by other calls, which can't be made to fail here.
    for action in planned.actions.iter().filter(|action| !["docs", "old"].contains(&&*action.path.join("/"))) {
        let (scratch, path) = (Scratch::new(EVERY_ORDINARY_STEP), action.path.join("/"));
        let Run { code, errors, .. } = scratch.tool("--apply").with_stuck(&[&format!("record/{path}")]).run();
        assert_eq!(code, 2, "{action}");
        assert_eq!(errors.contains("dirsync: did "), !target(action).starts_with("record/"), "{errors}");
        let report = scratch.run("--apply").output;
        if path == "file" {
            assert!(report.contains("\"file\" was deleted on the right, but changed on the left"), "{report}");
            scratch.remove("record/file");
            assert_eq!(scratch.run("--apply").code, 1);
        }
        assert_eq!(scratch.snapshot(""), expected.snapshot(""), "{action}");
    }
}
