//! Reads the command line. It opens nothing, so a mistake in usage is reported before any other.

use std::ffi::{OsStr, OsString};
use std::path::Path;

const USAGE: &str =
    "usage: dirsync LEFT RIGHT RECORD [--ignore PATTERN]... [--ask | [--choices FILE] [--apply [--allow-deletes N]]]";

/// How many files a run may delete on each side, unless it's given another number.
const DELETION_LIMIT: usize = 25;

pub struct Options<'a> {
    /// The left, the right and the record.
    pub folders: [&'a Path; 3],
    pub patterns: Vec<&'a OsStr>,
    pub job: Job<'a>,
}

pub enum Job<'a> {
    Ask,
    Preview { choices: Option<&'a Path> },
    Apply { choices: Option<&'a Path>, deletion_limit: usize },
}

pub fn parse(args: &[OsString]) -> Result<Options<'_>, &'static str> {
    let [left, right, record, options @ ..] = args else { return Err(USAGE) };
    let (patterns, options) = split_patterns(options);
    Ok(Options { folders: [left, right, record].map(Path::new), patterns, job: parse_job(options).ok_or(USAGE)? })
}

/// The word after each `--ignore` that the options begin with, and then the other options.
fn split_patterns(mut options: &[OsString]) -> (Vec<&OsStr>, &[OsString]) {
    let mut words = vec![];
    while let [option, word, rest @ ..] = options {
        if option != "--ignore" {
            break;
        }
        words.push(word.as_os_str());
        options = rest;
    }
    (words, options)
}

fn parse_job(options: &[OsString]) -> Option<Job<'_>> {
    let (choices, options) = match options {
        [option, file, rest @ ..] if option == "--choices" => (Some(Path::new(file)), rest),
        _ => (None, options),
    };
    match options {
        [] => Some(Job::Preview { choices }),
        [ask] if ask == "--ask" && choices.is_none() => Some(Job::Ask),
        [apply] if apply == "--apply" => Some(Job::Apply { choices, deletion_limit: DELETION_LIMIT }),
        [apply, allow, n] if apply == "--apply" && allow == "--allow-deletes" => {
            Some(Job::Apply { choices, deletion_limit: whole_number(n)? })
        }
        _ => None,
    }
}

/// A number that's too large to hold is more than any plan's deletions, and so is the largest that fits.
fn whole_number(word: &OsStr) -> Option<usize> {
    let digits = word.to_str().filter(|text| !text.is_empty() && text.bytes().all(|byte| byte.is_ascii_digit()))?;
    Some(digits.parse().unwrap_or(usize::MAX))
}
