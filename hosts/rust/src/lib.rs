//! Lists real folders, and does a plan's actions on them.

mod access;
mod change;
mod disk;
mod listing;
mod record;
mod side;

use change::{Change, Progress};
use disk::{about, make_durable, Root};
use record::Record;
use std::io;
use std::path::{Path, PathBuf};
use stet_foldersync::{stet::BoxError, Action, Listing, Patterns, Tree, Trees};

pub struct Folders {
    left: Root,
    right: Root,
    record: Record,
    patterns: Option<Patterns>,
}

impl Trees for Folders {
    fn list(&mut self, tree: Tree, folder: Vec<String>) -> Result<Listing, BoxError> {
        let found = match tree {
            Tree::Left => side::list(&self.left, &folder),
            Tree::Right => side::list(&self.right, &folder),
            Tree::Agreed => return Ok(self.record.list(&folder)),
        };
        if folder.is_empty() && self.looks_unmounted(&found)? {
            let why = match self.patterns {
                None => "it's empty, so its disk may not be mounted; if you emptied it, put any file in it",
                Some(_) => {
                    "it's empty but for anything that's ignored, so its disk may not be mounted; \
                            if you emptied it, put in a file that isn't ignored"
                }
            };
            return Ok(Listing::Failed(why.into()));
        }
        Ok(found)
    }
}

impl Folders {
    pub fn open(left: impl AsRef<Path>, right: impl AsRef<Path>, record: impl AsRef<Path>) -> io::Result<Self> {
        let [left, right, record] = [resolve(left.as_ref())?, resolve(right.as_ref())?, resolve(record.as_ref())?];
        let overlap = |a: &Path, b: &Path| a.starts_with(b) || b.starts_with(a);
        if overlap(&left, &right) || overlap(&left, &record) || overlap(&right, &record) {
            return Err(io::Error::other("none of the three folders may be inside another"));
        }
        record::check_usable(&record)?;
        if record::is_record(&left) || record::is_record(&right) {
            return Err(io::Error::other("a record can only be the third folder"));
        }
        Ok(Folders {
            left: Root::open(left)?,
            right: Root::open(right)?,
            record: Record::open(record)?,
            patterns: None,
        })
    }

    /// Give it the patterns that you plan with, so that what's ignored can't make a side look mounted.
    pub fn ignore(&mut self, patterns: Patterns) {
        self.patterns = Some(patterns);
    }

    /// Keeps other runs from locking this record until `self` is dropped, or the process ends in any way.
    /// Call it before planning what you'll perform, since another run's work would outdate the plan.
    pub fn lock(&self) -> io::Result<()> {
        self.record.lock()
    }

    /// Changes a side, and then the record. An error names the action, and says how far it got.
    pub fn perform(&self, action: &Action) -> io::Result<()> {
        let mut progress = Progress::Untouched;
        self.attempt(action, &mut progress).map_err(|error| {
            let words = match progress {
                Progress::Untouched => format!("couldn't {action}"),
                Progress::Unknown => format!("tried to {action}, and may have done so"),
                Progress::Changed => format!("did {action}, but failed to record it"),
            };
            io::Error::new(error.kind(), format!("{words}: {error}"))
        })
    }

    /// The order keeps files safe wherever a run stops. What's recorded is put in doubt, the side changes,
    /// both sides are made durable, and only then does the record catch up and the doubt end.
    fn attempt(&self, action: &Action, progress: &mut Progress) -> io::Result<()> {
        let (left, right) = (self.left.locate(&action.path)?, self.right.locate(&action.path)?);
        let update = self.record.prepare_for(action)?;
        side::perform(&action.step, &left, &right, Change { doubt: &update.doubt, progress })?;

        // If a power cut kept the record but lost what either side has here, whoever wrote it,
        // the next plan would take that loss for a change, and carry it to the other side.
        make_durable(&left)?;
        make_durable(&right)?;
        update.finish()
    }

    /// A disk that isn't mounted leaves a folder with nothing to sync, which would look like a deletion of everything.
    fn looks_unmounted(&self, top: &Listing) -> Result<bool, BoxError> {
        if !self.is_all_ignored(top)? {
            return Ok(false);
        }
        let (recorded, nothing) = (self.record.list(&[]), Listing::Entries(vec![]));
        Ok(if *top == nothing { recorded != nothing } else { !self.is_all_ignored(&recorded)? })
    }

    fn is_all_ignored(&self, listing: &Listing) -> Result<bool, BoxError> {
        let Listing::Entries(entries) = listing else { return Ok(false) };
        let Some(patterns) = &self.patterns else { return Ok(entries.is_empty()) };
        for entry in entries {
            if !patterns.matches(&entry.name)? {
                return Ok(false);
            }
        }
        Ok(true)
    }
}

fn resolve(root: &Path) -> io::Result<PathBuf> {
    root.canonicalize().map_err(|error| about(root, error))
}
