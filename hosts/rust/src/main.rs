//! A small sync tool. It does all the disk access, and leaves the planning to the library.

mod choices;
mod options;

use dirsync::{Folders, Ignoring};
use options::Job;
use std::io::{self, Write};
use std::{env, path::Path, process::ExitCode};
use stet_foldersync::{stet::BoxError, Action, Backlog, Settlement, Side, Step};

/// The exit code for any error. Without one, the code is 1 if there are conflicts, and else 0.
const ERROR: u8 = 2;

fn main() -> ExitCode {
    run().unwrap_or_else(|error| {
        let _ = writeln!(io::stderr(), "dirsync: {error}"); // If this fails, the code still tells.
        ExitCode::from(ERROR)
    })
}

fn run() -> Result<ExitCode, BoxError> {
    let args = Vec::from_iter(env::args_os().skip(1));
    let options = options::parse(&args)?;
    let folders = Folders::open(options.folders, Ignoring::new(&options.patterns)?)?;
    match options.job {
        Job::Ask => ask(&folders),
        Job::Preview { choices } => preview(&folders, choices),
        Job::Apply { choices, deletion_limit } => apply(&folders, choices, deletion_limit),
    }
}

fn ask(folders: &Folders) -> Result<ExitCode, BoxError> {
    let questions = folders.ask()?;
    for question in &questions {
        if let Some(code) = &question.code {
            writeln!(io::stdout(), "? {code} {}", question.conflict)?;
        }
    }
    Ok(ExitCode::from(u8::from(!questions.is_empty())))
}

fn preview(folders: &Folders, choices: Option<&Path>) -> Result<ExitCode, BoxError> {
    let settlement = plan(folders, choices)?;
    settlement.plan.actions.iter().try_for_each(|action| writeln!(io::stdout(), "{action}"))?;
    Ok(report_unsettled(&settlement)?)
}

fn apply(folders: &Folders, choices: Option<&Path>, deletion_limit: usize) -> Result<ExitCode, BoxError> {
    folders.lock()?;
    let settlement = plan(folders, choices)?;
    check_deletions(&settlement.plan.actions, deletion_limit)?;
    let has_failures = perform_all(folders, &settlement.plan.actions)?;
    let code = report_unsettled(&settlement)?;
    Ok(if has_failures { ExitCode::from(ERROR) } else { code })
}

fn plan(folders: &Folders, choices: Option<&Path>) -> Result<Settlement, BoxError> {
    match choices {
        Some(file) => folders.plan_with_choices(&choices::read(file)?),
        None => Ok(Settlement { plan: folders.plan()?, ignored: vec![] }),
    }
}

/// Prints the choices that do nothing and the conflicts that remain, and returns the exit code for those.
fn report_unsettled(settlement: &Settlement) -> io::Result<ExitCode> {
    let conflicts = &settlement.plan.conflicts;
    settlement.ignored.iter().try_for_each(|choice| writeln!(io::stdout(), "{choice}"))?;
    conflicts.iter().try_for_each(|conflict| writeln!(io::stdout(), "conflict: {conflict}"))?;
    Ok(ExitCode::from(u8::from(!conflicts.is_empty())))
}

/// Tries each action that doesn't have to wait, and returns whether any failed.
fn perform_all(folders: &Folders, actions: &[Action]) -> Result<bool, BoxError> {
    let (mut backlog, mut has_failures) = (Backlog::new()?, false);
    for action in actions {
        if !backlog.admit(action)? {
            writeln!(io::stdout(), "waiting: {action}")?;
        } else if let Err(error) = folders.perform(action) {
            backlog.note_failure(action)?;
            has_failures = true;
            writeln!(io::stderr(), "dirsync: {error}")?;
        } else {
            writeln!(io::stdout(), "{action}")?;
        }
    }
    Ok(has_failures)
}

/// No listing can tell a wrong folder or an unmounted disk from real deletions, so many need a person's word.
fn check_deletions(actions: &[Action], limit: usize) -> Result<(), String> {
    let (mut excesses, mut needed) = (vec![], limit);
    for (side, name) in [(Side::Left, "left"), (Side::Right, "right")] {
        let count = actions.iter().filter(|it| matches!(&it.step, Step::DeleteFile { on, .. } if *on == side)).count();
        if count > limit {
            excesses.push(format!("{count} {} on the {name}", if count == 1 { "file" } else { "files" }));
            needed = needed.max(count);
        }
    }
    if excesses.is_empty() {
        return Ok(());
    }
    Err(format!(
        "nothing was done, since the plan deletes {}, and a side's limit is {limit}; \
         check that the folders are the ones you meant and their disks are mounted, \
         and then go ahead with --apply --allow-deletes {needed}",
        excesses.join(" and ")
    ))
}
