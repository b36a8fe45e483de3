// Looks at all that's in a conflict which a person can settle, and gives it a code.

import codec
import sha256 { Sha256 }
import ./fingerprints { add_field }
import ./plans { Conflict, Reason }
import ./survey { Survey, split_last }
import ./trees { Fingerprint, Item, Row, Side, TreePath }

// All that each side has at a conflict's path, at any depth, but for what's ignored. Each list is
// in the order that a folder is emptied, so the item at the path itself comes last.
pub data Dispute {
  path: TreePath,
  is_recorded: Bool,
  left: List<Holding>,
  right: List<Holding>,
  // The ignored items in whichever side's folder is there. The sides never both have one.
  ignored: List<TreePath> = [],
}

// A file, or a folder if it has no version.
pub data Holding { path: TreePath, version: Fingerprint? }

pub fn Dispute.on(self, side: Side) -> [Holding] {
  if side is :left { @left } else { @right }
}

// Whether this side has a folder there that holds something ignored.
pub fn Dispute.has_ignored_on(self, side: Side) -> Bool {
  not @ignored.is_empty() and @on(side).last() is some(Holding { version: none, .. })
}

// There's none for the other kinds of conflict, or if any tree hides something there. It doesn't go
// by folders' fingerprints, so a stale one can't hide a change from the code.
pub fn look_into(edit survey: Survey, conflict: Conflict) -> Dispute? {
  if not can_be_settled(conflict.reason) { return none }

  top = survey.row_at(conflict.path)
  var dispute = Dispute {
    path: conflict.path,
    is_recorded: top.agreed is not none,
    left: [],
    right: [],
  }

  var pending: List<(TreePath, Row)> = [(conflict.path, top)]
  while pending.pop() is some((path, row)) {
    if survey.patterns.matches(split_last(path).1) {
      if row.is_on_a_side() { dispute.ignored.push(path) }
      continue
    }

    if [row.left, row.right, row.agreed].any(item => item is some(:unreadable(_))) { return none }
    add_holding(edit dispute.left, path, row.left)
    add_holding(edit dispute.right, path, row.right)

    :rows(rows) = survey.read_folder(path, row) else return none
    pending.append(rows.map(((inner, found)) => (path + [inner], found)))
  }

  // Both were found with the last name first, and each folder before its contents.
  dispute.left.reverse()
  dispute.right.reverse()
  dispute
}

table can_be_settled(reason: Reason) -> Bool {
  :different_files or :deleted_and_changed(_) or :file_and_folder(_) or :folder_kept(..) => true
  :case_clash(..) or :unlisted(_) or :unreadable(_)                                      => false
}

fn add_holding(edit holdings: List<Holding>, path: [Text], item: Item?) {
  match item {
    some(:file(version)) => holdings.push(Holding { path, version })
    some(:folder(_)) => holdings.push(Holding { path, version: none })
    some(:unreadable(_)) | none => {}
  }
}

// Half of a SHA-256, in hex. People save these, so don't change the format.
pub fn Dispute.code(self) -> Text {
  var hash = Sha256.new()
  add_holdings(edit hash, "left", @left)
  add_holdings(edit hash, "right", @right)
  codec.hex(hash.digest()[..16])
}

// Each path starts at the root, so this covers the conflict's own path too. No name holds a `/`.
fn add_holdings(edit hash: Sha256, side: Str, holdings: [Holding]) {
  for holding in holdings {
    add_field(edit hash, side)
    add_field(edit hash, holding.path.join("/"))
    add_field(edit hash, if holding.version is none { "folder" } else { "file" })
    if holding.version is some(version) { add_field(edit hash, version) }
  }
}
