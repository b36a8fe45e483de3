//! Checks that a sync gives nobody more access than they had.

mod scratch;

use scratch::Scratch;
use std::{fs, os::unix::fs::PermissionsExt};

fn mode(scratch: &Scratch, path: &str) -> u32 {
    fs::metadata(scratch.0.join(path)).unwrap().permissions().mode() & 0o7777
}

fn set_mode(scratch: &Scratch, path: &str, mode: u32) {
    fs::set_permissions(scratch.0.join(path), fs::Permissions::from_mode(mode)).unwrap();
}

#[test]
fn what_is_private_stays_so_and_no_copy_runs_as_the_person_who_synced() {
    let scratch = Scratch::synced("private", &["notes"]);
    for path in ["left/private/diary", "left/notes", "left/program"] {
        scratch.write(path, "new");
    }
    for (path, bits) in
        [("left/private", 0o700), ("right/notes", 0o600), ("left/notes", 0o644), ("left/program", 0o6755)]
    {
        set_mode(&scratch, path, bits);
    }
    assert_eq!(scratch.sync().0, 0);
    let modes = ["right/private", "right/notes", "right/program"].map(|path| format!("{:o}", mode(&scratch, path)));
    assert_eq!(modes, ["700", "600", "755"]);
}

#[test]
fn no_permission_is_given_that_the_source_or_the_overwritten_file_lacked() {
    // The owner can always read these, so that the test needn't run as root.
    let modes = Vec::from_iter((0..12).flat_map(|bit| [0o500 | 1 << bit, 0o500 | 0o7777 & !(1 << bit)]).enumerate());
    let names = Vec::from_iter(modes.iter().flat_map(|(n, _)| [format!("edited{n}"), format!("guarded{n}")]));
    let scratch = Scratch::synced("modes", &Vec::from_iter(names.iter().map(String::as_str)));
    for &(n, bits) in &modes {
        fs::create_dir(scratch.0.join(format!("left/folder{n}"))).unwrap();
        set_mode(&scratch, &format!("left/folder{n}"), bits);
        for (name, source, old) in [("new", bits, None), ("edited", bits, Some(0o777)), ("guarded", 0o777, Some(bits))]
        {
            scratch.write(&format!("left/{name}{n}"), "new");
            set_mode(&scratch, &format!("left/{name}{n}"), source);
            old.into_iter().for_each(|old| set_mode(&scratch, &format!("right/{name}{n}"), old));
        }
    }
    assert_eq!(scratch.sync().0, 0);

    for (n, bits) in modes {
        let [new, edited, guarded, folder] =
            ["new", "edited", "guarded", "folder"].map(|name| mode(&scratch, &format!("right/{name}{n}")));
        assert_eq!([new, edited, guarded], [bits & 0o777, bits & 0o777, 0o700 | bits & 0o077], "{bits:o}");
        // The owner has to be able to fill a folder, and the umask may take more from the others.
        assert_eq!(folder & (0o700 | 0o077 & !bits), 0o700, "{bits:o}");
    }
}

#[test]
fn a_copied_folder_is_open_to_its_owner_and_narrowed_by_the_umask_but_a_file_isnt() {
    let scratch = Scratch::synced("umask", &["k"]);
    scratch.write("left/d/f", "new");
    scratch.write("left/ro/g", "new");
    for (path, bits) in [("left/d", 0o2770), ("left/d/f", 0o664), ("left/ro", 0o555)] {
        set_mode(&scratch, path, bits);
    }
    assert_eq!(scratch.sync_after("umask 022").0, Some(0));
    set_mode(&scratch, "left/ro", 0o755); // Only root could clear it away otherwise.

    let modes = ["right/d", "right/d/f", "right/ro"].map(|path| format!("{:o}", mode(&scratch, path)));
    assert_eq!(modes, ["750", "664", "755"]);
    assert_eq!(scratch.read("right/ro/g"), "new");
}
