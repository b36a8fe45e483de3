//! Checks that a sync gives nobody more access than they had.

mod scratch;

use scratch::Scratch;

#[test]
fn what_is_private_stays_so_and_no_copy_runs_as_the_person_who_synced() {
    let scratch = Scratch::new(["private/diary=new notes=new program=new", "notes", "notes"]);
    for (path, bits) in
        [("left/private", 0o700), ("right/notes", 0o600), ("left/notes", 0o644), ("left/program", 0o6755)]
    {
        scratch.set_mode(path, bits);
    }
    assert_eq!(scratch.run("--apply").code, 0);
    let modes = ["right/private", "right/notes", "right/program"].map(|path| format!("{:o}", scratch.mode(path)));
    assert_eq!(modes, ["700", "600", "755"]);
}

#[test]
fn no_permission_is_given_that_the_source_or_the_overwritten_file_lacked() {
    // The owner can always read these, so that the test needn't run as root.
    let modes = Vec::from_iter((0..12).flat_map(|bit| [0o500 | 1 << bit, 0o500 | 0o7777 & !(1 << bit)]).enumerate());
    let names = Vec::from_iter(modes.iter().flat_map(|(n, _)| [format!("edited{n}"), format!("guarded{n}")]));
    let scratch = Scratch::synced(&names);
    for &(n, bits) in &modes {
        scratch.make_folder(format!("left/folder{n}"));
        scratch.set_mode(&format!("left/folder{n}"), bits);
        for (name, source, old) in [("new", bits, None), ("edited", bits, Some(0o777)), ("guarded", 0o777, Some(bits))]
        {
            scratch.write(format!("left/{name}{n}"), "new");
            scratch.set_mode(&format!("left/{name}{n}"), source);
            old.into_iter().for_each(|old| scratch.set_mode(&format!("right/{name}{n}"), old));
        }
    }
    assert_eq!(scratch.run("--apply").code, 0);

    for (n, bits) in modes {
        let [new, edited, guarded, folder] =
            ["new", "edited", "guarded", "folder"].map(|name| scratch.mode(&format!("right/{name}{n}")));
        assert_eq!([new, edited, guarded], [bits & 0o777, bits & 0o777, 0o700 | bits & 0o077], "{bits:o}");
        // The owner has to be able to fill a folder, and the umask may take more from the others.
        assert_eq!(folder & (0o700 | 0o077 & !bits), 0o700, "{bits:o}");
    }
}

#[test]
fn a_copied_folder_is_open_to_its_owner_and_narrowed_by_the_umask_but_a_file_isnt() {
    let scratch = Scratch::new(["d/f=new ro/g=new", "", ""]);
    for (path, bits) in [("left/d", 0o2770), ("left/d/f", 0o664), ("left/ro", 0o555)] {
        scratch.set_mode(path, bits);
    }
    assert_eq!(scratch.tool("--apply").after("umask 022").run().code, 0);
    scratch.set_mode("left/ro", 0o755); // Only root could clear it away otherwise.

    let modes = ["right/d", "right/d/f", "right/ro"].map(|path| format!("{:o}", scratch.mode(path)));
    assert_eq!(modes, ["750", "664", "755"]);
    assert_eq!(scratch.read("right/ro/g"), "new");
}
