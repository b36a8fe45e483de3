//! Calls the library on made-up trees, some of them very large.

use std::{thread, time::Instant};
use stet_foldersync::{
    ask, ask_ignoring, folder_fingerprint, plan, plan_ignoring, plan_with_choices, plan_with_choices_ignoring,
    stet::BoxError, Action, Backlog, Choice, Entry, Item, Keep, Listing, Patterns, Plan, Reason, Side, Step, Tree,
    Trees,
};

/// Answers each listing with a closure.
struct MadeUp<F>(F);

impl<F: FnMut(Tree, &[String]) -> Vec<Entry>> Trees for MadeUp<F> {
    fn list(&mut self, tree: Tree, folder: Vec<String>) -> Result<Listing, BoxError> {
        Ok(Listing::Entries(self.0(tree, &folder)))
    }
}

fn plan_for(list: impl FnMut(Tree, &[String]) -> Vec<Entry>) -> Plan {
    plan(&mut MadeUp(list)).unwrap()
}

fn files(count: usize) -> Vec<Entry> {
    (0..count).map(|n| Entry { name: format!("file {n}"), item: Item::File(vec![1; 32]) }).collect()
}

fn folder(name: impl ToString, fingerprint: Option<Vec<u8>>) -> Entry {
    Entry { name: name.to_string(), item: Item::Folder(fingerprint) }
}

#[test]
fn an_error_from_the_callback_gives_no_plan() {
    struct Canceled;
    impl Trees for Canceled {
        fn list(&mut self, _: Tree, _: Vec<String>) -> Result<Listing, BoxError> {
            Err("canceled".into())
        }
    }
    assert_eq!(plan(&mut Canceled).unwrap_err().cause.unwrap().to_string(), "canceled");
    assert_eq!(ask(&mut Canceled).unwrap_err().cause.unwrap().to_string(), "canceled");
}

#[test]
fn one_edit_among_a_million_files_takes_six_listings() {
    let mut edited = files(1000);
    edited[7].item = Item::File(vec![2; 32]);
    let [before, after] = [folder_fingerprint(&files(1000)).unwrap(), folder_fingerprint(&edited).unwrap()];
    let mut listings = 0;
    let planned = plan_for(|tree, path| {
        listings += 1;
        match (tree, path) {
            (_, []) => (0..1000)
                .map(|n| folder(n, if (tree, n) == (Tree::Left, 500) { &after } else { &before }.clone()))
                .collect(),
            (Tree::Left, _) => edited.clone(),
            _ => files(1000),
        }
    });
    assert_eq!(listings, 6);
    assert_eq!(planned.actions.len(), 1);
    assert_eq!(planned.actions[0].to_string(), "overwrite \"500/file 7\" on the right");
}

#[test]
fn a_million_new_files_in_one_folder_are_copied() {
    let planned = plan_for(|tree, _| files(if tree == Tree::Left { 1_000_000 } else { 0 }));
    assert_eq!((planned.actions.len(), planned.conflicts.len()), (1_000_000, 0));
}

#[test]
fn a_deleted_folder_of_a_million_files_is_emptied_first() {
    let planned = plan_for(|tree, path| match path.len() {
        0 if tree == Tree::Left => vec![],
        0 => vec![folder("top", None)],
        1 => (0..1000).map(|n| folder(n, None)).collect(),
        _ => files(1000),
    });
    assert_eq!(planned.actions.len(), 1_001_001);
    assert_eq!(planned.actions[1_001_000].to_string(), "delete the folder \"top\" on the right");
}

#[test]
fn every_spelling_of_one_name_is_a_clash() {
    let spelling = |bits: u32| (0..16).map(|at| if bits >> at & 1 == 1 { 'é' } else { 'É' }).collect::<String>();
    let count = |tree| if tree == Tree::Left { 1 << 16 } else { 0 };
    let planned = plan_for(|tree, _| (0..count(tree)).map(|bits| folder(spelling(bits), None)).collect());
    assert_eq!((planned.actions.len(), planned.conflicts.len()), (0, 1 << 16));
    assert!(planned.conflicts.iter().all(|conflict| matches!(conflict.reason, Reason::CaseClash { .. })));
}

#[test]
fn a_very_deep_tree_fits_on_a_small_stack() {
    const DEPTH: usize = 2048; // The most that a path of 4,096 bytes can have.
    for (trees_with_it, step) in [
        (vec![Tree::Left], Step::MakeFolder { on: Side::Right }),
        (vec![Tree::Left, Tree::Agreed], Step::DeleteFolder { on: Side::Left }),
    ] {
        let list = move |tree, path: &[String]| {
            Vec::from_iter((trees_with_it.contains(&tree) && path.len() < DEPTH).then(|| folder("d", None)))
        };
        let small = thread::Builder::new().stack_size(256 << 10);
        let planned = small.spawn(|| plan_for(list)).unwrap().join().unwrap();
        assert_eq!(planned.actions.len(), DEPTH);
        assert!(planned.actions.iter().all(|action| action.step == step));
    }
}

/// Fails every action that's tried, and returns how many were.
fn fail_all(paths: impl Iterator<Item = Vec<String>>) -> usize {
    let (mut backlog, mut tried, start) = (Backlog::new().unwrap(), 0, Instant::now());
    for action in paths.map(|path| Action { path, step: Step::Forget }) {
        if backlog.admit(&action).unwrap() {
            backlog.note_failure(&action).unwrap();
            tried += 1;
        }
    }
    assert!(start.elapsed().as_secs() < 20, "{:?}", start.elapsed()); // It takes under one.
    tried
}

#[test]
fn a_hundred_thousand_actions_that_fail_or_wait_take_seconds() {
    let files = || (0..100_000).map(|n| vec!["Été".to_string(), format!("Fête {n}")]);
    assert_eq!(fail_all(files()), 100_000);
    assert_eq!(fail_all([vec!["été".into()]].into_iter().chain(files())), 1);
}

#[test]
fn failures_in_a_very_deep_tree_take_seconds_too() {
    let beside_each_folder = (0..2048).rev().map(|depth| [vec!["d".to_string(); depth], vec!["file".into()]].concat());
    assert_eq!(fail_all(beside_each_folder), 2048);
}

/// Asks, and plans again with this choice for every conflict, which has to settle them all.
fn choose_all(keep: Keep, list: impl FnMut(Tree, &[String]) -> Vec<Entry>) -> Vec<Action> {
    let (mut trees, start) = (MadeUp(list), Instant::now());
    let codes = ask(&mut trees).unwrap().into_iter().map(|question| question.code.unwrap());
    let choices = Vec::from_iter(codes.map(|code| Choice { code, keep }));
    let settled = plan_with_choices(&choices, &mut trees).unwrap();
    assert!(start.elapsed().as_secs() < 60, "{:?}", start.elapsed()); // It takes a few.
    assert!(settled.plan.conflicts.is_empty() && settled.ignored.is_empty());
    settled.plan.actions
}

/// Files that the record lacks, and that differ between the sides.
fn disputed(tree: Tree, names: impl Iterator<Item = String>) -> Vec<Entry> {
    let item = Item::File(vec![u8::from(tree == Tree::Left); 32]);
    names.filter(|_| tree != Tree::Agreed).map(|name| Entry { name, item: item.clone() }).collect()
}

#[test]
fn asking_about_a_hundred_thousand_conflicts_and_settling_them_takes_seconds() {
    for (keep, actions) in [(Keep::Left, 100_000), (Keep::BothRight, 300_000)] {
        let list = |tree, _: &[String]| disputed(tree, (0..100_000).map(|n| format!("Fête {n}.txt")));
        assert_eq!(choose_all(keep, list).len(), actions);
    }
}

#[test]
fn every_spelling_of_one_name_gets_its_own_new_name() {
    let spelling = |bits: u32| (0..16).map(|at| if bits >> at & 1 == 1 { 'a' } else { 'A' }).collect::<String>();
    let actions = choose_all(Keep::BothLeft, |tree, _| disputed(tree, (0..1 << 16).map(spelling)));
    assert_eq!(actions.last().unwrap().path, ["aaaaaaaaaaaaaaaa (conflict 65536)"]);
}

#[test]
fn a_very_deep_folder_is_settled_on_a_small_stack() {
    let list = |tree, path: &[String]| match tree {
        Tree::Left => disputed(tree, ["d".into()].into_iter()),
        Tree::Right => Vec::from_iter((path.len() < 2048).then(|| folder("d", None))),
        Tree::Agreed => vec![],
    };
    for (keep, actions) in [(Keep::Left, 2049), (Keep::BothLeft, 2050)] {
        let small = thread::Builder::new().stack_size(256 << 10);
        assert_eq!(small.spawn(move || choose_all(keep, list)).unwrap().join().unwrap().len(), actions);
    }
}

/// Twenty patterns, which between them match the names that end in 0.
fn every_tenth_file() -> Patterns {
    Patterns::new(&Vec::from_iter((1..20).map(|n| format!("*.x{n}*")).chain(["file *0".into()]))).unwrap()
}

#[test]
fn a_million_names_are_matched_against_twenty_patterns() {
    let list = |tree, _: &[String]| files(if tree == Tree::Left { 1_000_000 } else { 0 });
    let planned = plan_ignoring(&every_tenth_file(), &mut MadeUp(list)).unwrap();
    assert_eq!((planned.actions.len(), planned.conflicts.len()), (900_000, 0));
}

#[test]
fn a_large_folder_is_brought_back_without_its_ignored_files() {
    let patterns = every_tenth_file();
    let mut trees = MadeUp(|tree, path: &[String]| match path {
        [] => Vec::from_iter((tree != Tree::Left).then(|| folder("top", None))),
        _ => files(100_000),
    });
    let code = ask_ignoring(&patterns, &mut trees).unwrap().remove(0).code.unwrap();
    let settled = plan_with_choices_ignoring(&[Choice { code, keep: Keep::Right }], &patterns, &mut trees).unwrap();
    assert_eq!((settled.plan.actions.len(), settled.plan.conflicts.len()), (90_001, 0));
}
