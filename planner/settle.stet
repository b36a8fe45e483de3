// Plans the actions that settle one conflict.

import ./dispute { Dispute, Holding }
import ./names { FolderNames }
import ./patterns { Patterns }
import ./plans { Action, Clash, Ignored, Snag }
import ./safety { destroys_on }
import ./spelling { Spellings }
import ./survey { split_last }
import ./trees { Side, TreePath }

// A person's answer to the question with this code.
pub data Choice { code: Text, keep: Keep }

// The other side becomes exactly like this one there, even if this one has nothing. To keep both,
// the other side's item is first given a name with " (conflict)" in it, and is copied back too.
pub table Keep | side: Side | is_both: Bool {
  left         | :left      | false
  right        | :right     | false
  both_left    | :left      | true
  both_right   | :right     | true
}

// Why a choice does nothing. Callers know it as `Ignored`, but here that word is kept for the items
// that a pattern matches.
pub type Rejection = Ignored

// `names` are those beside the conflict. They change only if it's settled.
pub fn settle(
  edit names: FolderNames,
  patterns: Patterns,
  dispute: Dispute,
  choice: Choice,
) -> List<Action> fails Rejection {
  // Nothing is deleted or overwritten on the chosen side, or on either side if both are kept.
  claim if succeeds {
    every action in result {
      not destroys_on(choice.keep.side, action.step)
        and not (choice.keep.is_both and destroys_on(choice.keep.side.other(), action.step))
    }
  }

  kept = choice.keep.side
  aside = path_aside(edit names, dispute, choice.keep)
  if snag_in(patterns, dispute, kept, aside) is some(snag) {
    fail Rejection.blocked(choice.code, snag)
  }

  actions = if aside is some(to) { keep_both(dispute, kept, to) } else { keep_one(dispute, kept) }
  ignored = ignored_afterward(dispute, kept, aside)
  if first_clash(names, dispute, ignored, actions) is some(clash) {
    fail Rejection.refused(choice.code, clash)
  }

  if dispute.on(kept).is_empty() { names.vacate(split_last(dispute.path).1) }
  if aside is some(to) { names.add(split_last(to).1) }
  actions
}

// Where the other side's item is renamed to, if both are kept and that side has one.
fn path_aside(edit names: FolderNames, dispute: Dispute, keep: Keep) -> TreePath? {
  if not keep.is_both { return none }
  item = try dispute.on(keep.side.other()).last()
  (folder, name) = split_last(dispute.path)
  folder + [names.spare_name(name, is_file: item.version is not none)]
}

// No action may be at an ignored path, so nothing is renamed to one, and none is deleted.
fn snag_in(patterns: Patterns, dispute: Dispute, kept: Side, aside: TreePath?) -> Snag? {
  match aside {
    some(to) if patterns.matches(split_last(to).1) => :ignored_name(to)
    none if dispute.has_ignored_on(kept.other()) => :holds_ignored(dispute.path, kept.other())
    else => none
  }
}

// A folder that's renamed takes its ignored items with it.
fn ignored_afterward(dispute: Dispute, kept: Side, aside: TreePath?) -> List<TreePath> {
  if aside is some(to) and dispute.has_ignored_on(kept.other()) {
    dispute.ignored.map(path => moved_to(to, path))
  } else {
    dispute.ignored
  }
}

// The first name that the actions would give a side, beside another spelling of it. `ignored` says
// where the dispute's ignored items will be by then.
fn first_clash(
  names: FolderNames,
  dispute: Dispute,
  ignored: [TreePath],
  actions: [Action],
) -> Clash? {
  // The sides never both have a folder here, so all that's in one that's made comes from an action.
  var made = Map<TreePath, Spellings>()
  for path in ignored {
    (folder, name) = split_last(path)
    made.get_or_insert(copy folder, Spellings()).add(name)
  }

  for action in actions {
    if action.step is :copy_file(to, _, _) | :make_folder(to) | :restore_folder(to) {
      (folder, name) = split_last(action.path)
      rival = if action.path != dispute.path {
        edit spellings = made.get_or_insert(copy folder, Spellings())
        spellings.add(name)
        spellings.rival_of(name)
      } else if dispute.on(to).is_empty() {
        names.rival_of(name)
      } else {
        none  // The side has the name already, so it has shown that it can hold it.
      }

      if rival is some(other) { return Clash { path: action.path, on: to, rival: other } }
    }
  }

  none
}

// Makes the other side exactly like `kept` there.
fn keep_one(dispute: Dispute, kept: Side) -> List<Action> {
  (wanted, unwanted, to) = (dispute.on(kept), dispute.on(kept.other()), kept.other())
  if wanted is [Holding { version: some(version), .. }]
      and unwanted is [Holding { version: some(replacing), .. }] {
    return [Action { path: dispute.path, step: :copy_file(to, version, replacing) }]
  }

  unwanted.map(holding => deletion(holding, to)) + copies(dispute, wanted, to)
}

// Moves the other side's item out of the way, and then gives each side the one that it lacks.
fn keep_both(dispute: Dispute, kept: Side, to: [Text]) -> List<Action> {
  (wanted, displaced, on) = (dispute.on(kept), dispute.on(kept.other()), kept.other())
  item = displaced.last() else panic("there's something to rename")
  moved = displaced.map(holding => Holding { ..holding, path: moved_to(to, holding.path) })

  [Action { path: dispute.path, step: :rename(on, to, item.version) }]
    + copies(dispute, wanted, on)
    + copies(dispute, moved, kept)
}

// Where a path in the dispute is once the item at its top has been renamed.
fn moved_to(to: [Text], path: [Text]) -> TreePath {
  to + (path.slice(to.size, path.size) else panic("it's at or inside the path"))
}

fn deletion(holding: Holding, on: Side) -> Action {
  Action {
    path: holding.path,
    step: if holding.version is some(version) {
      :delete_file(on, version)
    } else {
      :delete_folder(on)
    },
  }
}

fn copies(dispute: Dispute, holdings: [Holding], to: Side) -> List<Action> {
  holdings.sorted_by(holding => turn_of(holding)).map(holding => {
    is_recorded = dispute.is_recorded and holding.path == dispute.path
    Action {
      path: holding.path,
      step: match holding.version {
        some(version) => :copy_file(to, version, replacing: none)
        none if is_recorded => :restore_folder(on: to)
        none => :make_folder(on: to)
      },
    }
  })
}

// A folder is made, then its files are copied, and then each of its subfolders is filled.
fn turn_of(holding: Holding) -> ([Text], Str) {
  if holding.version is none { (holding.path, "") } else { split_last(holding.path) }
}
