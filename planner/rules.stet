// Decides what to do about one name, from what the three trees have there.

part proofs/rules

import ./patterns { Patterns }
import ./plans { Reason, Step }
import ./safety { across_from, is_all_as_agreed, is_as_agreed, is_safe, on_side }
import ./spelling { Spellings }
import ./trees { Faults, Fingerprint, Item, Row, Side }
import ./world { World, is_well_formed, item_at, row_at }

pub type Verdict =
  | leave
  // A pattern matches the name, so it's left however the trees differ there.
  | ignore
  | perform(Step)
  // List the folder. Only if that works, take these steps and then plan what's inside.
  | enter(List<Step>)
  // Delete the folder if nothing in it has changed, and then copy any file that replaces it.
  | remove_folder(on: Side, replacement: Fingerprint?)
  | ask(Reason)

// What's at a path, leaving aside what a folder holds.
type Shape = nothing | file(Fingerprint) | folder

pub fn decide(row: Row) -> Verdict {
  if is_unchanged_branch(row) { return :leave }

  if shape_of(row.left) is some(left)
      and shape_of(row.right) is some(right)
      and shape_of(row.agreed) is some(agreed) {
    return compare(left, right, agreed)
  }

  :ask(:unreadable(Faults {
    left: why_unreadable(row.left),
    right: why_unreadable(row.right),
    agreed: why_unreadable(row.agreed),
  }))
}

pub fn decide_unless_ignored(patterns: Patterns, name: Str, row: Row) -> Verdict {
  if patterns.matches(name) { :ignore } else { decide(row) }
}

// Like that, but a name isn't added to a side while another spelling of it is in use. A name
// that both sides have already can go on being synced, since each has shown that it can hold it.
pub fn decide_among(patterns: Patterns, spellings: Spellings, name: Str, row: Row) -> Verdict {
  verdict = decide_unless_ignored(patterns, name, row)
  if verdict is not :ignore
      and new_side(row) is some(side)
      and spellings.rival_of(name) is some(rival) {
    return :ask(:case_clash(new_on: side, rival))
  }

  verdict
}

// The side that alone has a file or a folder here, if the record doesn't know the name.
fn new_side(row: Row) -> Side? {
  match (row.left, row.right, row.agreed) {
    (some(:file(_) | :folder(_)), none, none) => :left
    (none, some(:file(_) | :folder(_)), none) => :right
    else => none
  }
}

// It isn't enough for the sides to match each other, since the record may have to catch up.
fn is_unchanged_branch(row: Row) -> Bool {
  row.agreed is some(:folder(some(_))) and row.left == row.agreed and row.right == row.agreed
}

fn shape_of(item: Item?) -> Shape? {
  match item {
    none => :nothing
    some(:file(version)) => :file(version)
    some(:folder(_)) => :folder
    some(:unreadable(_)) => none
  }
}

fn why_unreadable(item: Item?) -> Text? {
  if item is some(:unreadable(why)) { why } else { none }
}

fn compare(left: Shape, right: Shape, agreed: Shape) -> Verdict {
  if left == right { return catch_up(left, is_recorded: left == agreed) }
  if left == agreed { return update(:left, left, right) }
  if right == agreed { return update(:right, right, left) }

  :ask(match (left, right) {
    (:nothing, _) => :deleted_and_changed(deleted_on: :left)
    (_, :nothing) => :deleted_and_changed(deleted_on: :right)
    (_, :folder) => :file_and_folder(file_on: :left)
    (:folder, _) => :file_and_folder(file_on: :right)
    (:file(_), :file(_)) => :different_files
  })
}

// The sides have the same shape, so at most the record is behind. It has to catch up: if it kept
// a file that both sides deleted, a copy that's later restored on one side would be deleted again.
fn catch_up(shape: Shape, is_recorded: Bool) -> Verdict {
  match shape {
    :folder => :enter(if is_recorded { [] } else { [:record_folder] })
    _ if is_recorded => :leave
    :file(version) => :perform(:record_file(version))
    :nothing => :perform(:forget)
  }
}

// `side` still has what was agreed, and the other side has changed that to `wanted`.
fn update(side: Side, agreed: Shape, wanted: Shape) -> Verdict {
  require agreed != wanted

  match (agreed, wanted) {
    (:nothing, :file(version)) => :perform(:copy_file(to: side, version, replacing: none))
    (:nothing, :folder) => :enter([:make_folder(on: side)])
    (:file(before), :nothing) => :perform(:delete_file(on: side, version: before))
    (:file(before), :file(version)) => :perform(:copy_file(to: side, version, replacing: before))
    (:file(before), :folder) =>
      :enter([:delete_file(on: side, version: before), :make_folder(on: side)])
    (:folder, :nothing) => :remove_folder(on: side, replacement: none)
    (:folder, :file(version)) => :remove_folder(on: side, replacement: version)
    (:nothing, :nothing) | (:folder, :folder) => never
  }
}
