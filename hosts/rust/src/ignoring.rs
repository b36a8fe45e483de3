//! The names that a run leaves alone.

use std::ffi::OsStr;
use stet_foldersync::{stet::BoxError, Listing, Patterns};

/// A run's patterns, which the planner and the check for an unmounted disk share.
pub struct Ignoring {
    pub(crate) patterns: Patterns,
    pub(crate) has_patterns: bool,
}

impl Ignoring {
    pub fn new(words: &[&OsStr]) -> Result<Self, BoxError> {
        let text = |word: &&OsStr| word.to_str().map(String::from).ok_or(format!("the pattern {word:?} isn't UTF-8"));
        let patterns = Patterns::new(&words.iter().map(text).collect::<Result<Vec<_>, _>>()?)?;
        Ok(Ignoring { patterns, has_patterns: !words.is_empty() })
    }

    /// Whether the folder is known to hold nothing but what's ignored.
    pub(crate) fn covers(&self, listing: &Listing) -> Result<bool, BoxError> {
        let Listing::Entries(entries) = listing else { return Ok(false) };
        for entry in entries {
            if !self.patterns.matches(&entry.name)? {
                return Ok(false);
            }
        }
        Ok(true)
    }
}
