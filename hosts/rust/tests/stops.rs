//! Stops the tool in the middle of its work.

mod scratch;

use scratch::tool::{printed, Run, KILLED};
use scratch::Scratch;

#[test]
fn half_a_copy_from_a_run_that_was_killed_is_not_synced() {
    let scratch = Scratch::empty();
    scratch.write("left/big", "x".repeat(10_000));
    let before = scratch.snapshot("left");
    assert_eq!(scratch.tool("--apply").after("ulimit -f 1").run().code, KILLED); // It's killed for writing more than a block.

    let Run { code, output: report, .. } = scratch.run("--apply");
    assert_eq!(Vec::from_iter(scratch.snapshot("left").keys()), Vec::from_iter(before.keys()));
    assert_eq!(code, 1);
    assert!(report.starts_with("copy \"big\" to the right\nconflict: \".dirsync-"), "{report}");
}

fn with_files_of_three_sizes() -> Scratch {
    let scratch = Scratch::synced(&["d/edited"]);
    for (path, size) in [("left/new", 700), ("right/d/edited", 3000), ("left/e/new", 10_000)] {
        scratch.write(path, "x".repeat(size));
    }
    scratch
}

#[test]
fn wherever_a_kill_or_a_full_disk_stops_a_write_the_next_run_ends_the_same() {
    let expected = with_files_of_three_sizes();
    assert_eq!(expected.run("--apply").code, 0);

    for (signal, code, leftovers) in [("-", KILLED, 1), ("''", 2, 0)] {
        for blocks in 0..10 {
            let scratch = with_files_of_three_sizes();
            assert_eq!(
                scratch.tool("--apply").after(format!("trap {signal} XFSZ; ulimit -f {blocks}")).run().code,
                code
            );
            let report = scratch.run("--apply").output;

            // All that's extra is what was reported, and the person can just delete that.
            let mut extra = scratch.snapshot("");
            let wanted = expected.snapshot("");
            extra.retain(|path, _| !wanted.contains_key(path));
            assert_eq!((extra.len(), report.matches("conflict:").count()), (leftovers, leftovers), "{report}");
            extra.keys().for_each(|path| scratch.remove(path));
            assert_eq!(scratch.snapshot(""), wanted);
            assert_eq!(scratch.run("--apply"), printed(0, ""));
        }
    }
}

/// In a container, each run may get the same process id.
#[test]
fn a_draft_from_a_run_with_the_same_process_id_is_not_in_the_way() {
    let scratch = Scratch::empty();
    scratch.write("left/a", "new");
    assert_eq!(scratch.tool("--apply").after("touch right/.dirsync-$$ right/.dirsync-$$-0").run().code, 1);
    assert_eq!(scratch.read("right/a"), "new");
}

#[test]
#[cfg(target_os = "linux")]
fn a_report_that_cant_be_written_is_an_error_like_any_other() {
    for setup in ["exec >/dev/full", "exec >/dev/full 2>&1"] {
        for new in ["left/action", "left/.dirsync-conflict"] {
            let scratch = Scratch::empty();
            scratch.write(new, "new");
            assert_eq!(scratch.tool("--apply").after(setup).run().code, 2, "{setup}: {new}");
        }
    }
}
