//! Runs the tool with `--ignore` on real folders.

mod scratch;

use scratch::tool::printed;
use scratch::Scratch;

#[test]
fn an_ignored_file_is_no_conflict_until_the_pattern_is_left_out() {
    let scratch = Scratch::new(["docs/k docs/a docs/.DS_Store=1", "docs/k", "docs/k docs/.DS_Store=2"]);
    let copied = printed(0, "copy \"docs/a\" to the right\n");
    assert_eq!(scratch.run("--ignore .DS_Store"), copied);
    assert_eq!(scratch.run("--ignore .DS_Store --apply"), copied);
    assert_eq!(scratch.run("--ignore .DS_Store --apply"), printed(0, ""));

    let report = "conflict: \"docs/.DS_Store\" is new or changed on both sides, and they differ\n";
    assert_eq!(scratch.run(""), printed(1, report));
}

#[test]
fn build_output_isnt_copied() {
    let scratch = Scratch::new(["app/main.c app/main.o app/node_modules/x/y app/obj/b.o", "", ""]);
    let plan = "make the folder \"app\" on the right\n\
                copy \"app/main.c\" to the right\n\
                make the folder \"app/obj\" on the right\n";
    assert_eq!(scratch.run("--ignore node_modules --ignore *.o --ignore node_modules"), printed(0, plan));
    assert_eq!(scratch.run("--ignore *.o --ignore node_modules --apply"), printed(0, plan));
    assert_eq!(scratch.run("--ignore *.o --ignore node_modules"), printed(0, ""));
    assert_eq!(scratch.snapshot("right/app").len(), 2);
}

#[test]
fn what_was_synced_before_stays_in_the_record() {
    let scratch = Scratch::new(["b.log", "a.log b.log", "a.log b.log=new"]);
    let before = scratch.snapshot("");
    assert_eq!(scratch.run("--ignore *.log --apply"), printed(0, ""));
    assert_eq!(scratch.run("--ignore * --apply --allow-deletes 0"), printed(0, ""));
    assert_eq!(scratch.snapshot(""), before);
    assert_eq!(scratch.run(""), printed(0, "delete \"a.log\" on the right\noverwrite \"b.log\" on the left\n"));
}

#[test]
fn an_ignored_link_is_no_conflict() {
    let scratch = Scratch::synced(&["k"]);
    scratch.make_link("left/latest", "k");
    assert_eq!(scratch.run("").code, 1);
    assert_eq!(scratch.run("--ignore latest"), printed(0, ""));
    assert_eq!(scratch.run("--ignore latest --ask"), printed(0, ""));
}

#[test]
fn an_ignored_item_isnt_asked_about_and_its_choice_is_stale() {
    let scratch = Scratch::new(["notes.txt=1 .DS_Store=1", "", "notes.txt=2 .DS_Store=2"]);
    let asked = scratch.run("--ask").output;
    let [store, notes] = Vec::from_iter(asked.lines())[..] else { panic!("{asked}") };
    scratch.write("choices", asked.replace("? ", "left "));
    assert_eq!(scratch.run("--ignore .DS_Store --ask"), printed(1, format!("{notes}\n")));

    let report = format!("overwrite \"notes.txt\" on the right\nstale: {}\n", store.split(' ').nth(1).unwrap());
    assert_eq!(scratch.run("--ignore .DS_Store --choices choices"), printed(0, report));
}

#[test]
fn a_deleted_folder_waits_until_its_ignored_item_is_gone() {
    let scratch = Scratch::new(["", "p/a", "p/a p/.DS_Store"]);
    let code = scratch.choose("left", &[".DS_Store"]);

    let before = scratch.snapshot("");
    let why = "it holds something that's ignored";
    let report = format!(
        "refused: {code} the folder \"p\" can't be deleted on the right, since {why}\n\
         conflict: the folder \"p\" was deleted on the left, but is kept on the right: {why}\n"
    );
    assert_eq!(scratch.run("--ignore .DS_Store --choices choices --apply"), printed(1, report));
    assert_eq!(scratch.snapshot(""), before);

    scratch.remove("right/p/.DS_Store");
    let deleted = "delete \"p/a\" on the right\ndelete the folder \"p\" on the right\n";
    assert_eq!(scratch.run("--ignore .DS_Store --apply"), printed(0, deleted));
}
