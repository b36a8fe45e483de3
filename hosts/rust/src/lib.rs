//! Lists real folders, and does a plan's actions on them.

mod access;
mod change;
mod disk;
mod ignoring;
mod listing;
mod record;
mod side;
mod unmounted;

pub use ignoring::Ignoring;

use change::{Change, Progress};
use disk::{about, make_durable, Root};
use record::Record;
use std::io;
use std::path::{Path, PathBuf};
use stet_foldersync::{stet::BoxError, Action, Choice, Listing, Plan, Question, Settlement, Tree, Trees};
use unmounted::looks_unmounted;

/// The two sides and their record, as a run with these patterns sees them.
pub struct Folders {
    left: Root,
    right: Root,
    record: Record,
    ignoring: Ignoring,
}

impl Trees for &Folders {
    fn list(&mut self, tree: Tree, folder: Vec<String>) -> Result<Listing, BoxError> {
        let found = match tree {
            Tree::Left => side::list(&self.left, &folder),
            Tree::Right => side::list(&self.right, &folder),
            Tree::Agreed => return Ok(self.record.list(&folder)),
        };
        if folder.is_empty() && looks_unmounted(&found, &self.record, &self.ignoring)? {
            return Ok(Listing::Failed(unmounted::advice(self.ignoring.has_patterns).into()));
        }
        Ok(found)
    }
}

impl Folders {
    pub fn open([left, right, record]: [&Path; 3], ignoring: Ignoring) -> io::Result<Self> {
        let [left, right, record] = [resolve(left)?, resolve(right)?, resolve(record)?];
        let overlap = |a: &Path, b: &Path| a.starts_with(b) || b.starts_with(a);
        if overlap(&left, &right) || overlap(&left, &record) || overlap(&right, &record) {
            return Err(io::Error::other("none of the three folders may be inside another"));
        }
        record::check_usable(&record)?;
        if record::is_record(&left) || record::is_record(&right) {
            return Err(io::Error::other("a record can only be the third folder"));
        }
        Ok(Folders { left: Root::open(left)?, right: Root::open(right)?, record: Record::open(record)?, ignoring })
    }

    /// Keeps other runs from locking this record until `self` is dropped, or the process ends in any way.
    /// Call it before planning what you'll perform, since another run's work would outdate the plan.
    pub fn lock(&self) -> io::Result<()> {
        self.record.lock()
    }

    pub fn plan(&self) -> Result<Plan, BoxError> {
        Ok(stet_foldersync::plan_ignoring(&self.ignoring.patterns, &mut &*self)?)
    }

    pub fn ask(&self) -> Result<Vec<Question>, BoxError> {
        Ok(stet_foldersync::ask_ignoring(&self.ignoring.patterns, &mut &*self)?)
    }

    pub fn plan_with_choices(&self, choices: &[Choice]) -> Result<Settlement, BoxError> {
        Ok(stet_foldersync::plan_with_choices_ignoring(choices, &self.ignoring.patterns, &mut &*self)?)
    }

    /// Changes a side, and then the record. An error names the action, and says how far it got.
    pub fn perform(&self, action: &Action) -> io::Result<()> {
        let mut progress = Progress::Untouched;
        self.attempt(action, &mut progress).map_err(|error| {
            let words = match progress {
                Progress::Untouched => format!("couldn't {action}"),
                Progress::Unknown => format!("tried to {action}, and may have done so"),
                Progress::Changed => format!("did {action}, but failed to record it"),
            };
            io::Error::new(error.kind(), format!("{words}: {error}"))
        })
    }

    /// The order keeps files safe wherever a run stops. What's recorded is put in doubt, the side changes,
    /// both sides are made durable, and only then does the record catch up and the doubt end.
    fn attempt(&self, action: &Action, progress: &mut Progress) -> io::Result<()> {
        let (left, right) = (self.left.locate(&action.path)?, self.right.locate(&action.path)?);
        let update = self.record.prepare_for(action)?;
        side::perform(&action.step, &left, &right, Change { doubt: &update.doubt, progress })?;

        // If a power cut kept the record but lost what either side has here, whoever wrote it,
        // the next plan would take that loss for a change, and carry it to the other side.
        make_durable(&left)?;
        make_durable(&right)?;
        update.finish()
    }
}

fn resolve(root: &Path) -> io::Result<PathBuf> {
    root.canonicalize().map_err(|error| about(root, error))
}

/// Has `cargo test` run the Rust example in README.md.
#[cfg(doctest)]
#[doc = include_str!("../../../README.md")]
struct Readme;
