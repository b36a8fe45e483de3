//! A small sync tool. It does all the disk access, and leaves the planning to the library.

mod choices;

use dirsync::Folders;
use std::ffi::{OsStr, OsString};
use std::io::{self, Write};
use std::{env, error::Error, process::ExitCode};
use stet_foldersync::{Action, Backlog, Patterns, Settlement, Side, Step};

const USAGE: &str =
    "usage: dirsync LEFT RIGHT RECORD [--ignore PATTERN]... [--ask | [--choices FILE] [--apply [--allow-deletes N]]]";

/// How many files a run may delete on each side, unless it's given another number.
const DELETION_LIMIT: usize = 25;

fn main() -> ExitCode {
    run().unwrap_or_else(|error| {
        let _ = writeln!(io::stderr(), "dirsync: {error}"); // If this fails, the code still tells.
        ExitCode::from(2)
    })
}

fn run() -> Result<ExitCode, Box<dyn Error>> {
    let args: Vec<_> = env::args_os().skip(1).collect();
    let [left, right, record, options @ ..] = &args[..] else { return Err(USAGE.into()) };
    let (words, options) = split_patterns(options);
    let open = || -> Result<Folders, Box<dyn Error>> {
        let mut folders = Folders::open(left, right, record)?;
        if !words.is_empty() {
            folders.ignore(patterns(&words)?);
        }
        Ok(folders)
    };
    let (file, options) = match options {
        [option] if option == "--ask" => return ask(&patterns(&words)?, &mut open()?),
        [option, file, rest @ ..] if option == "--choices" => (Some(file), rest),
        _ => (None, options),
    };
    let (should_apply, limit) = match options {
        [] => (false, DELETION_LIMIT),
        [apply] if apply == "--apply" => (true, DELETION_LIMIT),
        [apply, allow, n] if apply == "--apply" && allow == "--allow-deletes" => (true, whole_number(n).ok_or(USAGE)?),
        _ => return Err(USAGE.into()),
    };

    let patterns = patterns(&words)?;
    let mut folders = open()?;
    if should_apply {
        folders.lock()?;
    }
    let Settlement { plan, ignored } = match file {
        Some(file) => {
            stet_foldersync::plan_with_choices_ignoring(&choices::read(file.as_ref())?, &patterns, &mut folders)?
        }
        None => Settlement { plan: stet_foldersync::plan_ignoring(&patterns, &mut folders)?, ignored: vec![] },
    };
    let has_failures = if should_apply {
        check_deletions(&plan.actions, limit)?;
        apply(&folders, &plan.actions)?
    } else {
        plan.actions.iter().try_for_each(|action| writeln!(io::stdout(), "{action}"))?;
        false
    };
    ignored.iter().try_for_each(|choice| writeln!(io::stdout(), "{choice}"))?;
    for conflict in &plan.conflicts {
        writeln!(io::stdout(), "conflict: {conflict}")?;
    }
    Ok(ExitCode::from(if has_failures { 2 } else { u8::from(!plan.conflicts.is_empty()) }))
}

/// The word after each `--ignore` that the options begin with, and then the other options.
fn split_patterns(mut options: &[OsString]) -> (Vec<&OsStr>, &[OsString]) {
    let mut words = vec![];
    while let [option, word, rest @ ..] = options {
        if option != "--ignore" {
            break;
        }
        words.push(word.as_os_str());
        options = rest;
    }
    (words, options)
}

fn patterns(words: &[&OsStr]) -> Result<Patterns, Box<dyn Error>> {
    let text = |word: &&OsStr| word.to_str().map(String::from).ok_or(format!("the pattern {word:?} isn't UTF-8"));
    Ok(Patterns::new(&words.iter().map(text).collect::<Result<Vec<_>, _>>()?)?)
}

fn ask(patterns: &Patterns, folders: &mut Folders) -> Result<ExitCode, Box<dyn Error>> {
    let questions = stet_foldersync::ask_ignoring(patterns, folders)?;
    for question in &questions {
        if let Some(code) = &question.code {
            writeln!(io::stdout(), "? {code} {}", question.conflict)?;
        }
    }
    Ok(ExitCode::from(u8::from(!questions.is_empty())))
}

/// Tries each action that doesn't have to wait, and returns whether any failed.
fn apply(folders: &Folders, actions: &[Action]) -> Result<bool, Box<dyn Error>> {
    let (mut backlog, mut has_failures) = (Backlog::new()?, false);
    for action in actions {
        if !backlog.admit(action)? {
            writeln!(io::stdout(), "waiting: {action}")?;
        } else if let Err(error) = folders.perform(action) {
            backlog.note_failure(action)?;
            has_failures = true;
            writeln!(io::stderr(), "dirsync: {error}")?;
        } else {
            writeln!(io::stdout(), "{action}")?;
        }
    }
    Ok(has_failures)
}

/// A number that's too large to hold is more than any plan's deletions, and so is the largest that fits.
fn whole_number(word: &OsStr) -> Option<usize> {
    let digits = word.to_str().filter(|text| !text.is_empty() && text.bytes().all(|byte| byte.is_ascii_digit()))?;
    Some(digits.parse().unwrap_or(usize::MAX))
}

/// No listing can tell a wrong folder or an unmounted disk from real deletions, so many need a person's word.
fn check_deletions(actions: &[Action], limit: usize) -> Result<(), String> {
    let (mut excesses, mut needed) = (vec![], limit);
    for (side, name) in [(Side::Left, "left"), (Side::Right, "right")] {
        let count = actions.iter().filter(|it| matches!(&it.step, Step::DeleteFile { on, .. } if *on == side)).count();
        if count > limit {
            excesses.push(format!("{count} {} on the {name}", if count == 1 { "file" } else { "files" }));
            needed = needed.max(count);
        }
    }
    if excesses.is_empty() {
        return Ok(());
    }
    Err(format!(
        "nothing was done, since the plan deletes {}, and a side's limit is {limit}; \
         check that the folders are the ones you meant and their disks are mounted, \
         and then go ahead with --apply --allow-deletes {needed}",
        excesses.join(" and ")
    ))
}
