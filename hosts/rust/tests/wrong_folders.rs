//! Gives the tool folders that aren't the ones that it synced before.

mod scratch;

use scratch::Scratch;

#[test]
fn a_folder_of_documents_given_as_the_record_is_not_wiped() {
    let scratch = Scratch::synced("documents", &[]);
    scratch.write("documents/tax/return", "mine");
    let refusal = "dirsync: the third folder has to be empty or a record, and it has no .dirsync-record\n";
    assert_eq!(scratch.run(&["left", "right", "documents", "--apply"]), (2, refusal.into()));
    assert_eq!(scratch.read("documents/tax/return"), "mine");
}
