// What the planner returns.

import ./trees { Faults, Fingerprint, Side, TreePath }

// One thing for the tool to do at a path. Each step also says what the record has there once the
// step has worked. A side can change after it was listed, so check that it's still as the step
// says.
pub type Step =
  // Copy the other side's file, which is `version`, and record it. It overwrites the file
  // `replacing`, or else there must be nothing in its way.
  | copy_file(to: Side, version: Fingerprint, replacing: Fingerprint?)
  // Make an empty folder where there's nothing, and record it.
  | make_folder(on: Side)
  // Delete the file, which is `version`, and forget it.
  | delete_file(on: Side, version: Fingerprint)
  // Delete a folder that earlier steps have emptied, and forget it with all that's recorded in it.
  // Never delete it recursively.
  | delete_folder(on: Side)
  // Both sides have this file already. Record it, in place of whatever is recorded there.
  | record_file(version: Fingerprint)
  // Both sides have a folder already. Record an empty one, in place of any file recorded there.
  | record_folder
  // Both sides deleted it. Forget it, with all that's recorded in it.
  | forget

pub data Action { path: TreePath, step: Step }

// Why a path needs a person.
pub type Reason =
  // The sides have different files, and neither is the one that was agreed.
  | different_files
  // One side deleted it, and the other changed it.
  | deleted_and_changed(deleted_on: Side)
  // One side has a file and the other has a folder, and neither is what was agreed.
  | file_and_folder(file_on: Side)
  // A listing gave it as unreadable.
  | unreadable(Faults)

// Something that keeps a folder from being deleted.
pub type Obstacle =
  // This is new, changed or unreadable.
  | changed(TreePath)
  // This folder couldn't be listed, so it may hold changes.
  | unlisted(path: TreePath, faults: Faults)
