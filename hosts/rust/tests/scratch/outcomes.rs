//! Looks at what runs that went wrong have left.

use super::{Scratch, Snapshot};
use std::{collections::BTreeSet, path::Path};
use stet_foldersync::{Action, Side, Step};

/// Each way in which a run can leave the folders, with its errors. A draft's name differs from run to run, so
/// drafts are deleted, as the next run would ask.
pub fn outcomes(scratch: &Scratch, options: &str) -> BTreeSet<(Snapshot, String)> {
    let mut found =
        ["kill", "fail", "break", "lie"].map(|kind| scratch.tool(options).run_with_each_fault(kind)).concat();
    for (trees, _) in &mut found {
        trees.retain(|path, _| path.starts_with("record") || !path.to_str().unwrap().contains("/.dirsync-"));
    }
    found.into_iter().collect()
}

pub fn contents<'a>(trees: &'a Snapshot, path: &str) -> Option<&'a [u8]> {
    trees.get(Path::new(path))?.as_deref()
}

/// Whether either side differs between the two at this path.
pub fn differs_at(before: &Snapshot, after: &Snapshot, path: &Path) -> bool {
    ["left", "right"].map(|side| Path::new(side).join(path)).iter().any(|path| before.get(path) != after.get(path))
}

/// The path that an action changes first.
pub fn target(action: &Action) -> String {
    let root = match &action.step {
        Step::CopyFile { to: on, .. } | Step::MakeFolder { on } | Step::RestoreFolder { on } => Some(on),
        Step::DeleteFile { on, .. } | Step::DeleteFolder { on } | Step::Rename { on, .. } => Some(on),
        Step::RecordFile { .. } | Step::RecordFolder | Step::Forget => None,
    };
    let root = root.map_or("record", |side| if *side == Side::Left { "left" } else { "right" });
    format!("{root}/{}", action.path.join("/"))
}
