// Plans the actions that settle one conflict.

import ./dispute { Dispute, Holding }
import ./names { FolderNames }
import ./patterns { Patterns }
import ./plans { Action, Clash, Snag }
import ./safety { destroys_on }
import ./spelling { Spellings }
import ./survey { split_last }
import ./trees { Side, TreePath }

pub type Outcome = settled(List<Action>) | refused(Clash) | blocked(Snag)

// `names` are those beside the conflict. They change only if it's settled.
pub fn settle(
  edit names: FolderNames,
  patterns: Patterns,
  dispute: Dispute,
  kept: Side,
  keeps_both: Bool,
) -> Outcome {
  // Nothing is deleted or overwritten on the chosen side, or on either side if both are kept.
  claim if result is :settled(planned) {
    every action in planned {
      not destroys_on(kept, action.step)
        and not (keeps_both and destroys_on(kept.other(), action.step))
    }
  }

  (folder, name) = split_last(dispute.path)
  spare: Text? = if keeps_both and dispute.on(kept.other()).last() is some(other) {
    names.spare_name(name, is_file: other.version is not none)
  } else {
    none
  }

  displaces_folder = dispute.on(kept.other()).last() is some(Holding { version: none, .. })
  var ignored = copy dispute.ignored
  actions = if spare is some(new_name) {
    to = folder + [new_name]
    if patterns.matches(new_name) { return :blocked(:ignored_name(to)) }
    if displaces_folder { ignored = ignored.map(path => moved_to(to, path)) }
    keep_both(dispute, kept, to)
  } else if displaces_folder and not ignored.is_empty() {
    return :blocked(:holds_ignored(dispute.path, kept.other()))
  } else {
    keep_one(dispute, kept)
  }

  if first_clash(names, dispute, ignored, actions) is some(clash) { return :refused(clash) }

  if dispute.on(kept).is_empty() { names.vacate(name) }
  if spare is some(new_name) { names.add(new_name) }
  :settled(actions)
}

// The first name that the actions would give a side, beside another spelling of it. `ignored` says
// where the dispute's ignored items will be by then.
fn first_clash(
  names: FolderNames,
  dispute: Dispute,
  ignored: [TreePath],
  actions: [Action],
) -> Clash? {
  // The sides never both have a folder here, so all that's in one that's made comes from an action.
  var made = Map<TreePath, Spellings>()
  for path in ignored {
    (folder, name) = split_last(path)
    made.get_or_insert(copy folder, Spellings()).add(name)
  }

  for action in actions {
    if action.step is :copy_file(to, _, _) | :make_folder(to) | :restore_folder(to) {
      (folder, name) = split_last(action.path)
      rival = if action.path != dispute.path {
        edit spellings = made.get_or_insert(copy folder, Spellings())
        spellings.add(name)
        spellings.rival_of(name)
      } else if dispute.on(to).is_empty() {
        names.rival_of(name)
      } else {
        none  // The side has the name already, so it has shown that it can hold it.
      }

      if rival is some(other) { return Clash { path: action.path, on: to, rival: other } }
    }
  }

  none
}

// Makes the other side exactly like `kept` there.
fn keep_one(dispute: Dispute, kept: Side) -> List<Action> {
  (wanted, unwanted, to) = (dispute.on(kept), dispute.on(kept.other()), kept.other())
  if wanted is [Holding { version: some(version), .. }]
      and unwanted is [Holding { version: some(replacing), .. }] {
    return [Action { path: dispute.path, step: :copy_file(to, version, replacing) }]
  }

  unwanted.map(holding => deletion(holding, to)) + copies(dispute, wanted, to)
}

// Moves the other side's item out of the way, and then gives each side the one that it lacks.
fn keep_both(dispute: Dispute, kept: Side, to: [Text]) -> List<Action> {
  (wanted, displaced, on) = (dispute.on(kept), dispute.on(kept.other()), kept.other())
  item = displaced.last() else panic("there's something to rename")
  moved = displaced.map(holding => Holding { ..holding, path: moved_to(to, holding.path) })

  [Action { path: dispute.path, step: :rename(on, to, item.version) }]
    + copies(dispute, wanted, on)
    + copies(dispute, moved, kept)
}

// Where a path in the dispute is once the item at its top has been renamed.
fn moved_to(to: [Text], path: [Text]) -> TreePath {
  to + (path.slice(to.size, path.size) else panic("it's at or inside the path"))
}

fn deletion(holding: Holding, on: Side) -> Action {
  Action {
    path: holding.path,
    step: if holding.version is some(version) {
      :delete_file(on, version)
    } else {
      :delete_folder(on)
    },
  }
}

fn copies(dispute: Dispute, holdings: [Holding], to: Side) -> List<Action> {
  holdings.sorted_by(holding => turn_of(holding)).map(holding => {
    is_recorded = dispute.is_recorded and holding.path == dispute.path
    Action {
      path: holding.path,
      step: match holding.version {
        some(version) => :copy_file(to, version, replacing: none)
        none if is_recorded => :restore_folder(on: to)
        none => :make_folder(on: to)
      },
    }
  })
}

// A folder is made, then its files are copied, and then each of its subfolders is filled.
fn turn_of(holding: Holding) -> ([Text], Str) {
  if holding.version is none { (holding.path, "") } else { split_last(holding.path) }
}
