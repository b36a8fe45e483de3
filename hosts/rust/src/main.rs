//! A small sync tool. It does all the disk access, and leaves every decision to the library.

use dirsync::Folders;
use std::io::{self, Write};
use std::{env, error::Error, process::ExitCode};

fn main() -> ExitCode {
    run().unwrap_or_else(|error| {
        let _ = writeln!(io::stderr(), "dirsync: {error}"); // If this fails, the code still tells.
        ExitCode::from(2)
    })
}

fn run() -> Result<ExitCode, Box<dyn Error>> {
    let args: Vec<_> = env::args_os().skip(1).collect();
    let (mut folders, should_apply) = match &args[..] {
        [left, right, record] => (Folders::open(left, right, record)?, false),
        [left, right, record, flag] if flag == "--apply" => (Folders::open(left, right, record)?, true),
        _ => return Err("usage: dirsync LEFT RIGHT RECORD [--apply]".into()),
    };

    let plan = stet_foldersync::plan(&mut folders)?;
    for action in &plan.actions {
        // Later actions rely on earlier ones, so the first failure ends the run.
        if should_apply {
            folders.perform(action).map_err(|error| format!("couldn't {action}: {error}"))?;
        }
        writeln!(io::stdout(), "{action}")?;
    }
    for conflict in &plan.conflicts {
        writeln!(io::stdout(), "conflict: {conflict}")?;
    }
    Ok(ExitCode::from(u8::from(!plan.conflicts.is_empty())))
}
