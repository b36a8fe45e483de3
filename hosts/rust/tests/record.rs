//! Pins the record's format, which people already have on their disks.

mod scratch;

use scratch::tool::printed;
use scratch::Scratch;

/// The SHA-256 of "agreed".
const FINGERPRINT: &str = "9eace41237dcecc2fd793cf88494b80062add70fac8358316003ac38866257da";

#[test]
fn a_record_and_a_mark_of_doubt_that_were_written_by_hand_are_understood() {
    let scratch = Scratch::empty();
    for path in ["left/k", "right/k", "left/thesis"] {
        scratch.write(path, "agreed");
    }
    let bytes = Vec::from_iter((0..32).map(|at| u8::from_str_radix(&FINGERPRINT[2 * at..][..2], 16).unwrap()));
    scratch.write("record/.dirsync-record", "");
    for path in ["record/k", "record/thesis"] {
        scratch.write(path, &bytes);
    }
    let by_hand = scratch.snapshot("record");
    assert_eq!(scratch.run(""), printed(0, "delete \"thesis\" on the left\n"));

    scratch.write("record/.dirsync-doubt-2863229379aa76de", "");
    let conflict = "conflict: \"thesis\" was deleted on the right, but changed on the left\n";
    assert_eq!(scratch.run(""), printed(1, conflict));

    // A mark beside nothing has no effect, and goes once its item is recorded.
    scratch.remove("record/thesis");
    assert_eq!(scratch.run("--apply"), printed(0, "copy \"thesis\" to the right\n"));
    assert_eq!(scratch.snapshot("record"), by_hand);
}
