//! Lists real folders, and does a plan's actions on them.

mod access;
mod disk;
mod listing;
mod record;

use access::OWNER;
use disk::{about, fingerprint, ignore_missing, make_durable, metadata_of, read_plain_file, Root};
use record::{Doubt, Record};
use std::fs::{self, DirBuilder, DirEntry, File, Metadata, Permissions};
use std::io::{self, Write};
use std::os::unix::fs::{DirBuilderExt, MetadataExt, OpenOptionsExt, PermissionsExt};
use std::path::{Path, PathBuf};
use stet_foldersync::{stet::BoxError, Action, Item, Listing, Patterns, Side, Step, Tree, Trees};

/// Names that begin with this are the tool's own, and are never synced.
const RESERVED: &str = ".dirsync-";

pub struct Folders {
    left: Root,
    right: Root,
    record: Record,
    patterns: Option<Patterns>,
}

impl Trees for Folders {
    fn list(&mut self, tree: Tree, folder: Vec<String>) -> Result<Listing, BoxError> {
        let found = match tree {
            Tree::Left => list_side(&self.left, &folder),
            Tree::Right => list_side(&self.right, &folder),
            Tree::Agreed => return Ok(self.record.list(&folder)),
        };
        if folder.is_empty() && self.looks_unmounted(&found)? {
            let why = match self.patterns {
                None => "it's empty, so its disk may not be mounted; if you emptied it, put any file in it",
                Some(_) => {
                    "it's empty but for anything that's ignored, so its disk may not be mounted; \
                            if you emptied it, put in a file that isn't ignored"
                }
            };
            return Ok(Listing::Failed(why.into()));
        }
        Ok(found)
    }
}

fn list_side(side: &Root, folder: &[String]) -> Listing {
    listing::read(side.locate(folder).and_then(fs::read_dir), |found| listing::entries(found, examine))
}

fn examine(entry: &DirEntry) -> io::Result<Item> {
    if entry.file_name().to_string_lossy().starts_with(RESERVED) {
        Err(io::Error::other("this tool keeps such names for itself; if a stopped run left it, delete it"))
    } else if entry.file_type()?.is_dir() {
        // This tool keeps no index, so it has no fingerprints for folders, and none is skipped.
        Ok(Item::Folder(None))
    } else {
        Ok(Item::File(fingerprint(&read_plain_file(&entry.path())?)?))
    }
}

impl Folders {
    pub fn open(left: impl AsRef<Path>, right: impl AsRef<Path>, record: impl AsRef<Path>) -> io::Result<Self> {
        let [left, right, record] = [resolve(left.as_ref())?, resolve(right.as_ref())?, resolve(record.as_ref())?];
        let overlap = |a: &Path, b: &Path| a.starts_with(b) || b.starts_with(a);
        if overlap(&left, &right) || overlap(&left, &record) || overlap(&right, &record) {
            return Err(io::Error::other("none of the three folders may be inside another"));
        }
        record::check_usable(&record)?;
        if record::is_record(&left) || record::is_record(&right) {
            return Err(io::Error::other("a record can only be the third folder"));
        }
        Ok(Folders {
            left: Root::open(left)?,
            right: Root::open(right)?,
            record: Record::open(record)?,
            patterns: None,
        })
    }

    /// Give it the patterns that you plan with, so that what's ignored can't make a side look mounted.
    pub fn ignore(&mut self, patterns: Patterns) {
        self.patterns = Some(patterns);
    }

    /// Keeps other runs from locking this record until `self` is dropped, or the process ends in any way.
    /// Call it before planning what you'll perform, since another run's work would outdate the plan.
    pub fn lock(&self) -> io::Result<()> {
        self.record.lock()
    }

    /// Changes a side, and then the record. An error names the action, and says how far it got.
    pub fn perform(&self, action: &Action) -> io::Result<()> {
        let mut progress = Progress::Untouched;
        self.attempt(action, &mut progress).map_err(|error| {
            let words = match progress {
                Progress::Untouched => format!("couldn't {action}"),
                Progress::Unknown => format!("tried to {action}, and may have done so"),
                Progress::Changed => format!("did {action}, but failed to record it"),
            };
            io::Error::new(error.kind(), format!("{words}: {error}"))
        })
    }

    /// The order keeps files safe wherever a run stops. What's recorded is put in doubt, the side changes,
    /// both sides are made durable, and only then does the record catch up and the doubt end.
    fn attempt(&self, action: &Action, progress: &mut Progress) -> io::Result<()> {
        let (left, right) = (self.left.locate(&action.path)?, self.right.locate(&action.path)?);
        let update = self.record.prepare_for(action)?;
        change_side(&action.step, &left, &right, Change { doubt: &update.doubt, progress })?;

        // If a power cut kept the record but lost what either side has here, whoever wrote it,
        // the next plan would take that loss for a change, and carry it to the other side.
        make_durable(&left)?;
        make_durable(&right)?;
        update.finish()
    }

    /// A disk that isn't mounted leaves a folder with nothing to sync, which would look like a deletion of everything.
    fn looks_unmounted(&self, top: &Listing) -> Result<bool, BoxError> {
        if !self.is_all_ignored(top)? {
            return Ok(false);
        }
        let (recorded, nothing) = (self.record.list(&[]), Listing::Entries(vec![]));
        Ok(if *top == nothing { recorded != nothing } else { !self.is_all_ignored(&recorded)? })
    }

    fn is_all_ignored(&self, listing: &Listing) -> Result<bool, BoxError> {
        let Listing::Entries(entries) = listing else { return Ok(false) };
        let Some(patterns) = &self.patterns else { return Ok(entries.is_empty()) };
        for entry in entries {
            if !patterns.matches(&entry.name)? {
                return Ok(false);
            }
        }
        Ok(true)
    }
}

fn resolve(root: &Path) -> io::Result<PathBuf> {
    root.canonicalize().map_err(|error| about(root, error))
}

/// What an action has done to its side so far.
enum Progress {
    Untouched,
    Unknown,
    Changed,
}

/// An action's one change to a side, which is only made while the record is in doubt at its path.
struct Change<'a> {
    doubt: &'a Doubt,
    progress: &'a mut Progress,
}

impl Change<'_> {
    /// Does `work`, which touches just these paths, if each is still as it was seen.
    /// Do anything slow before this, since a run that's killed in here can leave a conflict.
    fn make(self, paths: &[Seen], work: impl FnOnce() -> io::Result<()>) -> io::Result<()> {
        let was_in_doubt = self.doubt.is_raised()?;
        let result = self.doubt.raise().and_then(|_| paths.iter().try_for_each(Seen::check)).and_then(|_| {
            // A call can fail after it has done its work, as on a network disk.
            let result = work();
            *self.progress = match result {
                Ok(()) => Progress::Changed,
                Err(_) if paths.iter().all(Seen::is_in_place) => Progress::Untouched,
                Err(_) => Progress::Unknown,
            };
            result
        });
        if matches!(self.progress, Progress::Untouched) && !was_in_doubt {
            let _ = self.doubt.clear(); // The first error says more, and a mark that stays loses nothing.
        }
        result
    }
}

/// What a side had at a path, if anything, at one moment.
struct Seen<'a> {
    path: &'a Path,
    item: Option<Metadata>,
}

impl<'a> Seen<'a> {
    fn at(path: &'a Path) -> io::Result<Self> {
        Ok(Seen { path, item: metadata_of(path)? })
    }

    /// Fails if anything has been saved there since, or its permissions have changed.
    fn check(&self) -> io::Result<()> {
        let stamp = |it: &Metadata| (it.ino(), it.len(), it.modified().ok(), it.ctime(), it.ctime_nsec());
        if metadata_of(self.path)?.as_ref().map(stamp) != self.item.as_ref().map(stamp) {
            return Err(has_changed());
        }
        Ok(())
    }

    /// Whether the path is known to lead to the same item, or still to nothing.
    fn is_in_place(&self) -> bool {
        metadata_of(self.path).is_ok_and(|now| now.map(|it| it.ino()) == self.item.as_ref().map(|it| it.ino()))
    }
}

fn change_side(step: &Step, left: &Path, right: &Path, change: Change) -> io::Result<()> {
    let on = |side: &Side| if *side == Side::Left { left } else { right };
    let across_from = |side: &Side| if *side == Side::Left { right } else { left };
    match step {
        Step::CopyFile { to, version, replacing } => {
            copy(across_from(to), version, on(to), replacing.as_deref(), change)
        }
        Step::MakeFolder { on: side } | Step::RestoreFolder { on: side } => {
            let mode = OWNER | access::permissions_of(across_from(side))?;
            change.make(&[Seen::at(on(side))?], || DirBuilder::new().mode(mode).create(on(side)))
        }
        Step::DeleteFile { on: side, version } => {
            let seen = Seen::at(on(side))?;
            read_version(on(side), version)?;
            change.make(&[seen], || fs::remove_file(on(side)))
        }
        // This fails if something has arrived in it.
        Step::DeleteFolder { on: side } => change.make(&[Seen::at(on(side))?], || fs::remove_dir(on(side))),
        Step::Rename { on: side, to, version } => {
            let target = on(side).with_file_name(to.last().expect("a root isn't renamed"));
            change.make(&[Seen::at(on(side))?, Seen::at(&target)?], || match version {
                Some(version) => rename_file(on(side), version, &target),
                None => rename_folder(on(side), &target),
            })
        }
        Step::RecordFile { .. } | Step::RecordFolder | Step::Forget => Ok(()),
    }
}

/// Writes a draft beside the target first, so that the target never holds half a file.
fn copy(source: &Path, version: &[u8], target: &Path, replacing: Option<&[u8]>, change: Change) -> io::Result<()> {
    let contents = read_version(source, version)?;
    let seen = Seen::at(target)?;
    let mut drafts = (0..).map(|n| target.with_file_name(format!("{RESERVED}{}-{n}", std::process::id())));
    let draft = drafts.find(|draft| draft.symlink_metadata().is_err()).expect("the names don't run out");
    let mode = access::permissions_of(source)?;
    let mut file = File::options().write(true).create_new(true).mode(OWNER).open(&draft)?;
    let finish = || {
        let mode = if replacing.is_some() { access::pass_on(target, &file, mode)? } else { mode };
        file.set_permissions(Permissions::from_mode(mode))?;
        file.write_all(&contents)?;
        file.sync_all()?;
        match replacing {
            Some(old) => {
                read_version(target, old)?;
                change.make(&[seen], || fs::rename(&draft, target))
            }
            None => change.make(&[seen], || fs::hard_link(&draft, target)), // Unlike a rename, this never overwrites.
        }
    };
    finish().and(ignore_missing(fs::remove_file(&draft)).map(drop))
}

/// A plain rename would overwrite a file that has arrived at the target, and a link can't.
fn rename_file(source: &Path, version: &[u8], target: &Path) -> io::Result<()> {
    fs::hard_link(source, target)?;
    let moved = make_durable(target).and_then(|_| read_version(source, version)).and_then(|_| fs::remove_file(source));
    if moved.is_err() && source.exists() {
        fs::remove_file(target)?;
    }
    moved
}

/// A rename can replace an empty folder and nothing else, so this takes the name with one of its own.
fn rename_folder(source: &Path, target: &Path) -> io::Result<()> {
    DirBuilder::new().mode(OWNER).create(target)?;
    let moved = fs::rename(source, target);
    if moved.is_err() && source.exists() {
        fs::remove_dir(target)?;
    }
    moved
}

fn read_version(path: &Path, version: &[u8]) -> io::Result<Vec<u8>> {
    // Reading and hashing a large file takes seconds, and it may be saved again meanwhile.
    let seen = Seen::at(path)?;
    let contents = read_plain_file(path)?;
    if fingerprint(&contents)? != version {
        return Err(has_changed());
    }
    seen.check()?;
    Ok(contents)
}

fn has_changed() -> io::Error {
    io::Error::other("it has changed since it was listed")
}
