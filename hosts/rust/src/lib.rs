//! Lists real folders, and does a plan's actions on them.
//!
//! The record is a third folder with the same names, where each file holds just its fingerprint.

mod access;
mod disk;
mod doubt;

use access::OWNER;
use disk::{about, fingerprint, ignore_missing, make_durable, metadata_of, read_plain_file, Root};
use std::collections::BTreeSet;
use std::fs::{self, DirBuilder, DirEntry, File, Metadata, Permissions, TryLockError};
use std::io::{self, Write};
use std::os::unix::fs::{DirBuilderExt, MetadataExt, OpenOptionsExt, PermissionsExt};
use std::path::{Path, PathBuf};
use stet_foldersync::{stet::BoxError, Action, Entry, Item, Listing, Patterns, Side, Step, Tree, Trees};

/// Names that begin with this are the tool's own, and are never synced.
const RESERVED: &str = ".dirsync-";

/// An empty file at the top of every record. Whatever else is in a record may be deleted unchecked.
const MARKER: &str = ".dirsync-record";

pub struct Folders {
    left: Root,
    right: Root,
    record: Root,
    patterns: Option<Patterns>,
}

impl Trees for Folders {
    fn list(&mut self, tree: Tree, folder: Vec<String>) -> Result<Listing, BoxError> {
        let found = listing(tree, self.locate(tree, &folder).and_then(fs::read_dir));
        if tree != Tree::Agreed && folder.is_empty() && self.looks_unmounted(&found)? {
            let why = match self.patterns {
                None => "it's empty, so its disk may not be mounted; if you emptied it, put any file in it",
                Some(_) => {
                    "it's empty but for anything that's ignored, so its disk may not be mounted; \
                            if you emptied it, put in a file that isn't ignored"
                }
            };
            return Ok(Listing::Failed(why.into()));
        }
        Ok(found)
    }
}

/// An error at any point fails the whole listing, since a missing name means "deleted".
fn listing(tree: Tree, opened: io::Result<impl Iterator<Item = io::Result<DirEntry>>>) -> Listing {
    let mut found: Vec<DirEntry> = match opened.and_then(Iterator::collect) {
        Ok(found) => found,
        Err(error) => return Listing::Failed(error.to_string()),
    };
    found.retain(|entry| tree != Tree::Agreed || entry.file_name() != MARKER);
    let marks = found.extract_if(.., |entry| tree == Tree::Agreed && doubt::is_mark(&entry.file_name()));
    let marks = BTreeSet::from_iter(marks.map(|entry| entry.path()));

    // Several names can turn into the same text if any isn't UTF-8. One entry stands for them all,
    // since a name that came twice would fail the listing.
    let name_of = |entry: &DirEntry| entry.file_name().to_string_lossy().into_owned();
    let garbled = BTreeSet::from_iter(found.iter().filter(|entry| entry.file_name().to_str().is_none()).map(name_of));
    found.retain(|entry| !garbled.contains(&name_of(entry)));

    let items = found.iter().map(|entry| (name_of(entry), examine(tree, entry, &marks)));
    let refused = garbled.into_iter().map(|name| (name, Err(io::Error::other("its name isn't UTF-8"))));
    Listing::Entries(items.chain(refused).map(|(name, item)| describe(name, item)).collect())
}

fn describe(name: String, item: io::Result<Item>) -> Entry {
    Entry { name, item: item.unwrap_or_else(|error| Item::Unreadable(error.to_string())) }
}

/// `marks` are those in the entry's folder.
fn examine(tree: Tree, entry: &DirEntry, marks: &BTreeSet<PathBuf>) -> io::Result<Item> {
    if tree != Tree::Agreed && entry.file_name().to_string_lossy().starts_with(RESERVED) {
        Err(io::Error::other("this tool keeps such names for itself; if a stopped run left it, delete it"))
    } else if !marks.is_empty() && marks.contains(&doubt::mark_for(&entry.path())?) {
        Ok(Item::File(vec![])) // No file has this fingerprint.
    } else if entry.file_type()?.is_dir() {
        // This tool keeps no index, so it has no fingerprints for folders, and none is skipped.
        Ok(Item::Folder(None))
    } else if tree == Tree::Agreed {
        Ok(Item::File(read_plain_file(&entry.path())?))
    } else {
        Ok(Item::File(fingerprint(&read_plain_file(&entry.path())?)?))
    }
}

impl Folders {
    pub fn open(left: impl AsRef<Path>, right: impl AsRef<Path>, record: impl AsRef<Path>) -> io::Result<Self> {
        let [left, right, record] = [resolve(left.as_ref())?, resolve(right.as_ref())?, resolve(record.as_ref())?];
        let overlap = |a: &Path, b: &Path| a.starts_with(b) || b.starts_with(a);
        if overlap(&left, &right) || overlap(&left, &record) || overlap(&right, &record) {
            return Err(io::Error::other("none of the three folders may be inside another"));
        }

        // Another run may be starting this record. It makes the marker first, so look for that last.
        let is_empty = fs::read_dir(&record).map(|mut entries| entries.next().is_none());
        if !record.join(MARKER).is_file() && !is_empty? {
            return Err(io::Error::other(format!(
                "the third folder has to be empty or a record, and it has no {MARKER}"
            )));
        }
        if left.join(MARKER).is_file() || right.join(MARKER).is_file() {
            return Err(io::Error::other("a record can only be the third folder"));
        }
        Ok(Folders { left: Root::open(left)?, right: Root::open(right)?, record: Root::open(record)?, patterns: None })
    }

    /// Give it the patterns that you plan with, so that what's ignored can't make a side look mounted.
    pub fn ignore(&mut self, patterns: Patterns) {
        self.patterns = Some(patterns);
    }

    /// Keeps other runs from locking this record until `self` is dropped, or the process ends in any way.
    /// Call it before planning what you'll perform, since another run's work would outdate the plan.
    pub fn lock(&self) -> io::Result<()> {
        self.record.try_lock().map_err(|error| match error {
            TryLockError::WouldBlock => about(&self.record.path, "a sync with this record is already running"),
            TryLockError::Error(error) => about(&self.record.path, format!("it couldn't be locked: {error}")),
        })
    }

    /// Changes a side, and then the record. An error names the action, and says how far it got.
    pub fn perform(&self, action: &Action) -> io::Result<()> {
        let mut progress = Progress::Untouched;
        self.attempt(action, &mut progress).map_err(|error| {
            let words = match progress {
                Progress::Untouched => format!("couldn't {action}"),
                Progress::Unknown => format!("tried to {action}, and may have done so"),
                Progress::Changed => format!("did {action}, but failed to record it"),
            };
            io::Error::new(error.kind(), format!("{words}: {error}"))
        })
    }

    fn attempt(&self, action: &Action, progress: &mut Progress) -> io::Result<()> {
        let (left, right) = (self.left.locate(&action.path)?, self.right.locate(&action.path)?);
        let record = self.record.locate(&action.path)?;
        self.mark_record()?;
        if let Step::RestoreFolder { .. } = action.step {
            change_record(&Step::Forget, &record)?;
        }

        // A choice can empty a folder where the record has a file. That stays in doubt until the folder is gone.
        let recorded = record.ancestors().take(action.path.len()).find(|above| above.is_file()).unwrap_or(&record);
        change_side(&action.step, &left, &right, Change { record: recorded, progress })?;

        // If a power cut kept the record but lost what either side has here, whoever wrote it,
        // the next plan would take that loss for a change, and carry it to the other side.
        make_durable(&left)?;
        make_durable(&right)?;
        change_record(&action.step, &record)
    }

    /// A disk that isn't mounted leaves a folder with nothing to sync, which would look like a deletion of everything.
    fn looks_unmounted(&mut self, top: &Listing) -> Result<bool, BoxError> {
        if !self.is_all_ignored(top)? {
            return Ok(false);
        }
        let (recorded, nothing) = (self.list(Tree::Agreed, vec![])?, Listing::Entries(vec![]));
        Ok(if *top == nothing { recorded != nothing } else { !self.is_all_ignored(&recorded)? })
    }

    fn is_all_ignored(&self, listing: &Listing) -> Result<bool, BoxError> {
        let Listing::Entries(entries) = listing else { return Ok(false) };
        let Some(patterns) = &self.patterns else { return Ok(entries.is_empty()) };
        for entry in entries {
            if !patterns.matches(&entry.name)? {
                return Ok(false);
            }
        }
        Ok(true)
    }

    fn mark_record(&self) -> io::Result<()> {
        let marker = self.record.locate(&[MARKER.into()])?;
        if !marker.is_file() {
            File::create(&marker)?;
            make_durable(&marker)?;
        }
        Ok(())
    }

    fn locate(&self, tree: Tree, path: &[String]) -> io::Result<PathBuf> {
        let root = match tree {
            Tree::Left => &self.left,
            Tree::Right => &self.right,
            Tree::Agreed => &self.record,
        };
        root.locate(path)
    }
}

fn resolve(root: &Path) -> io::Result<PathBuf> {
    root.canonicalize().map_err(|error| about(root, error))
}

/// What an action has done to its side so far.
enum Progress {
    Untouched,
    Unknown,
    Changed,
}

/// An action's one change to a side, which is only made while the record is in doubt at its path.
struct Change<'a> {
    record: &'a Path,
    progress: &'a mut Progress,
}

impl Change<'_> {
    /// Does `work`, which touches just these paths, if each is still as it was seen.
    /// Do anything slow before this, since a run that's killed in here can leave a conflict.
    fn make(self, paths: &[Seen], work: impl FnOnce() -> io::Result<()>) -> io::Result<()> {
        let was_in_doubt = doubt::is_raised(self.record)?;
        let result = doubt::raise(self.record).and_then(|_| paths.iter().try_for_each(Seen::check)).and_then(|_| {
            // A call can fail after it has done its work, as on a network disk.
            let result = work();
            *self.progress = match result {
                Ok(()) => Progress::Changed,
                Err(_) if paths.iter().all(Seen::is_in_place) => Progress::Untouched,
                Err(_) => Progress::Unknown,
            };
            result
        });
        if matches!(self.progress, Progress::Untouched) && !was_in_doubt {
            let _ = doubt::clear(self.record); // The first error says more, and a mark that stays loses nothing.
        }
        result
    }
}

/// What a side had at a path, if anything, at one moment.
struct Seen<'a> {
    path: &'a Path,
    item: Option<Metadata>,
}

impl<'a> Seen<'a> {
    fn at(path: &'a Path) -> io::Result<Self> {
        Ok(Seen { path, item: metadata_of(path)? })
    }

    /// Fails if anything has been saved there since, or its permissions have changed.
    fn check(&self) -> io::Result<()> {
        let stamp = |it: &Metadata| (it.ino(), it.len(), it.modified().ok(), it.ctime(), it.ctime_nsec());
        if metadata_of(self.path)?.as_ref().map(stamp) != self.item.as_ref().map(stamp) {
            return Err(has_changed());
        }
        Ok(())
    }

    /// Whether the path is known to lead to the same item, or still to nothing.
    fn is_in_place(&self) -> bool {
        metadata_of(self.path).is_ok_and(|now| now.map(|it| it.ino()) == self.item.as_ref().map(|it| it.ino()))
    }
}

fn change_side(step: &Step, left: &Path, right: &Path, change: Change) -> io::Result<()> {
    let on = |side: &Side| if *side == Side::Left { left } else { right };
    let across_from = |side: &Side| if *side == Side::Left { right } else { left };
    match step {
        Step::CopyFile { to, version, replacing } => {
            copy(across_from(to), version, on(to), replacing.as_deref(), change)
        }
        Step::MakeFolder { on: side } | Step::RestoreFolder { on: side } => {
            let mode = OWNER | access::permissions_of(across_from(side))?;
            change.make(&[Seen::at(on(side))?], || DirBuilder::new().mode(mode).create(on(side)))
        }
        Step::DeleteFile { on: side, version } => {
            let seen = Seen::at(on(side))?;
            read_version(on(side), version)?;
            change.make(&[seen], || fs::remove_file(on(side)))
        }
        // This fails if something has arrived in it.
        Step::DeleteFolder { on: side } => change.make(&[Seen::at(on(side))?], || fs::remove_dir(on(side))),
        Step::Rename { on: side, to, version } => {
            let target = on(side).with_file_name(to.last().expect("a root isn't renamed"));
            change.make(&[Seen::at(on(side))?, Seen::at(&target)?], || match version {
                Some(version) => rename_file(on(side), version, &target),
                None => rename_folder(on(side), &target),
            })
        }
        Step::RecordFile { .. } | Step::RecordFolder | Step::Forget => Ok(()),
    }
}

/// Makes the record's item durably what the step says, and then ends any doubt about it.
fn change_record(step: &Step, record: &Path) -> io::Result<()> {
    if record.is_dir() {
        doubt::raise(record)?; // A mark inside it may be deleted before the item that it's for.
        ignore_missing(fs::remove_dir_all(record))?;
    } else {
        ignore_missing(fs::remove_file(record))?;
    }
    match step {
        Step::CopyFile { version, .. } | Step::RecordFile { version } => fs::write(record, version)?,
        Step::MakeFolder { .. } | Step::RestoreFolder { .. } | Step::RecordFolder => fs::create_dir(record)?,
        Step::DeleteFile { .. } | Step::DeleteFolder { .. } | Step::Forget | Step::Rename { .. } => {}
    }
    make_durable(record)?;
    doubt::clear(record)
}

/// Writes a draft beside the target first, so that the target never holds half a file.
fn copy(source: &Path, version: &[u8], target: &Path, replacing: Option<&[u8]>, change: Change) -> io::Result<()> {
    let contents = read_version(source, version)?;
    let seen = Seen::at(target)?;
    let mut drafts = (0..).map(|n| target.with_file_name(format!("{RESERVED}{}-{n}", std::process::id())));
    let draft = drafts.find(|draft| draft.symlink_metadata().is_err()).expect("the names don't run out");
    let mode = access::permissions_of(source)?;
    let mut file = File::options().write(true).create_new(true).mode(OWNER).open(&draft)?;
    let finish = || {
        let mode = if replacing.is_some() { access::pass_on(target, &file, mode)? } else { mode };
        file.set_permissions(Permissions::from_mode(mode))?;
        file.write_all(&contents)?;
        file.sync_all()?;
        match replacing {
            Some(old) => {
                read_version(target, old)?;
                change.make(&[seen], || fs::rename(&draft, target))
            }
            None => change.make(&[seen], || fs::hard_link(&draft, target)), // Unlike a rename, this never overwrites.
        }
    };
    finish().and(ignore_missing(fs::remove_file(&draft)).map(drop))
}

/// A plain rename would overwrite a file that has arrived at the target, and a link can't.
fn rename_file(source: &Path, version: &[u8], target: &Path) -> io::Result<()> {
    fs::hard_link(source, target)?;
    let moved = make_durable(target).and_then(|_| read_version(source, version)).and_then(|_| fs::remove_file(source));
    if moved.is_err() && source.exists() {
        fs::remove_file(target)?;
    }
    moved
}

/// A rename can replace an empty folder and nothing else, so this takes the name with one of its own.
fn rename_folder(source: &Path, target: &Path) -> io::Result<()> {
    DirBuilder::new().mode(OWNER).create(target)?;
    let moved = fs::rename(source, target);
    if moved.is_err() && source.exists() {
        fs::remove_dir(target)?;
    }
    moved
}

fn read_version(path: &Path, version: &[u8]) -> io::Result<Vec<u8>> {
    // Reading and hashing a large file takes seconds, and it may be saved again meanwhile.
    let seen = Seen::at(path)?;
    let contents = read_plain_file(path)?;
    if fingerprint(&contents)? != version {
        return Err(has_changed());
    }
    seen.check()?;
    Ok(contents)
}

fn has_changed() -> io::Error {
    io::Error::other("it has changed since it was listed")
}

#[test]
fn an_error_partway_through_a_folder_fails_its_listing() {
    let found = || fs::read_dir(concat!(env!("CARGO_MANIFEST_DIR"), "/src")).unwrap();
    for good in 0..=found().count() {
        let broken = found().take(good).chain([Err(io::Error::other("bad sector"))]).chain(found().skip(good));
        assert_eq!(listing(Tree::Left, Ok(broken)), Listing::Failed("bad sector".into()));
    }
}
