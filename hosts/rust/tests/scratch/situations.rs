//! Starting points that several files of tests share. Each has the left, what was agreed and the right.

use super::Scratch;

/// This needs every kind of step that a plan without choices has, and has one conflict.
pub const EVERY_ORDINARY_STEP: [&str; 3] = [
    "disputed=left DOCS/a edited file/x=new old/x same/x=same",
    "both_deleted disputed docs/a edited file old/x",
    "disputed=right docs/a edited=new file old=new same/x=same",
];

/// The right edited `p/b` and added `p/c`, and the left has this in place of the folder.
pub fn with_kept_folder(left: &str) -> Scratch {
    Scratch::new([left, "p/a p/b", "p/a p/b=edited p/c=new"])
}

/// Each comes with a choice if it's a conflict. Between them they take every step that changes a side,
/// with a file, a folder and nothing in the record.
pub const SMALL_CHANGES: [([&str; 3], Option<&str>); 17] = [
    (["a=1", "", ""], None),
    (["a=2", "a=1", "a=1"], None),
    (["a=1", "a=1", ""], None),
    (["", "a/ a/x=1 a/y/", "a/ a/x=1 a/y/"], None),
    (["a=1", "a=1", "a/ a/x=1"], None),
    (["a=1", "a/ a/x=1", "a/ a/x=1"], None),
    (["a=2", "a=1", "a=3"], Some("right")),
    (["a=2", "a=1", "a=3"], Some("both-left")),
    (["a=2", "a=1", ""], Some("left")),
    (["a=2", "a=1", ""], Some("right")),
    (["a=2", "a/ a/x=1", ""], Some("left")),
    (["a/", "a=1", "a=2"], Some("both-right")),
    (["a=2", "a=1", "a/ a/x=1"], Some("left")),
    (["", "a/ a/x=1 a/y=1", "a/ a/x=2"], Some("left")),
    (["", "a/ a/x=1", "a/ a/x=2"], Some("right")),
    (["", "a/ a/x=1", "a/ a/x=2"], Some("both-left")),
    (["a=1", "a/ a/x=1", "a/ a/x=2"], Some("right")),
];

/// The file `choices` holds the choice, or else is empty.
pub fn with_choice(trees: [&str; 3], choice: Option<&str>) -> Scratch {
    let scratch = Scratch::new(trees);
    scratch.write("choices", "");
    if let Some(choice) = choice {
        scratch.choose(choice, &[]);
    }
    scratch
}
