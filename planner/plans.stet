// What the planner returns.

part explain

import ./trees { Faults, Fingerprint, Side, TreePath }

pub data Plan {
  // To be done in this order. It's safe to stop after any of them, and plan again. To go on
  // after one fails, use a `Backlog`.
  actions: List<Action> = [],
  // In order of path. No action touches a conflict's path, or anything inside it.
  conflicts: List<Conflict> = [],
}

pub data Action { path: TreePath, step: Step }
pub data Conflict { path: TreePath, reason: Reason }

// One thing for the tool to do at a path. Each step also says what the record has there once the
// step has worked. A side can change after it was listed, so check that it's still as the step
// says. A step also outdates the fingerprint of every folder above its path, in the record too.
//
// A tool can be stopped between a side and the record. So before it changes a side, it has to put
// anything that's recorded at the path in doubt, durably, or any file that's recorded above it:
// until a step records that item anew, it lists it as a file whose fingerprint no file has.
// Otherwise, if a person put the old item back, it would look unchanged, and be lost.
//
// A choice's step may find anything in the record, and replaces all that's there. If it deletes
// inside a folder, the record may have nothing or a file above it, and then stays as it is.
pub type Step =
  // Copy the other side's file, which is `version`, and record it. It overwrites the file
  // `replacing`, or else there must be nothing in its way.
  | copy_file(to: Side, version: Fingerprint, replacing: Fingerprint?)
  // Make an empty folder where there's nothing, and record it.
  | make_folder(on: Side)
  // Delete the file, which is `version`, and forget it.
  | delete_file(on: Side, version: Fingerprint)
  // Delete a folder that earlier steps have emptied, and forget it with all that's recorded in it.
  // Never delete it recursively.
  | delete_folder(on: Side)
  // Both sides have this file already. Record it, in place of whatever is recorded there.
  | record_file(version: Fingerprint)
  // Both sides have a folder already. Record an empty one, in place of any file recorded there.
  | record_folder
  // Both sides deleted it. Forget it, with all that's recorded in it.
  | forget
  // Only choices give this. It's like `make_folder`, but the record has to change first: forget all
  // that's recorded here, and make that durable. Otherwise, after a stop, the folder would look as
  // if its recorded files had been deleted from it, and the other side would lose them.
  | restore_folder(on: Side)
  // Only choices give this. Rename the file, which is `version`, or the folder if there's no
  // version, and then forget its old path with all that's recorded in it. Don't record the new
  // path, which is in the same folder. It must never overwrite anything.
  | rename(on: Side, to: TreePath, version: Fingerprint?)

// Why a path needs a person.
pub type Reason =
  // The sides have different files, and neither is the one that was agreed.
  | different_files
  // One side deleted it, and the other changed it.
  | deleted_and_changed(deleted_on: Side)
  // One side has a file and the other has a folder, and neither is what was agreed.
  | file_and_folder(file_on: Side)
  // One side deleted this folder or replaced it with a file, but the other's can't be deleted.
  | folder_kept(removed_on: Side, is_replaced: Bool, obstacles: List<Obstacle>)
  // It's new, but `rival` is in the same folder on some side, and differs only in letter case.
  | case_clash(new_on: Side, rival: Text)
  // This folder couldn't be listed.
  | unlisted(Faults)
  // A listing gave it as unreadable.
  | unreadable(Faults)

// Something that keeps a folder from being deleted.
pub type Obstacle =
  // This is new, changed or unreadable.
  | changed(TreePath)
  // This folder couldn't be listed, so it may hold changes.
  | unlisted(path: TreePath, faults: Faults)
  // This is ignored, so no action may delete it.
  | ignored(TreePath)

// Why a person's choice does nothing.
pub type Ignored =
  // No present conflict has this code.
  | stale(code: Text)
  // It would give a side a new name, beside another spelling of it.
  | refused(code: Text, clash: Clash)
  // It's refused, since it would need an action at an ignored path.
  | blocked(code: Text, snag: Snag)

pub type Snag =
  // It would delete this folder, which holds something that's ignored.
  | holds_ignored(folder: TreePath, on: Side)
  // It would rename an item to this path, which a pattern matches.
  | ignored_name(TreePath)

// `path` would be new on this side, and `rival` would be in the same folder on some side.
pub data Clash { path: TreePath, on: Side, rival: Text }
