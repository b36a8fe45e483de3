// Walks the three trees a folder at a time, and collects the plan.

import ./plans { Action, Conflict, Plan, Step }
import ./removal { plan_removal }
import ./rules { decide, decide_among, is_sound, verdict_is_sound }
import ./safety { are_safe, is_safe }
import ./spelling { Spellings }
import ./trees { Fingerprint, Row, Side, TreePath, read_folder }
import ./world { World, are_true_rows, is_possible, is_well_formed, row_at }

// A folder that's yet to be listed, with the steps that come before anything inside it.
type Visit { path: TreePath, row: Row, opening: List<Step> }

const roots = Row { left: :folder(none), right: :folder(none), agreed: :folder(none) }

pub fn plan_trees() -> Plan {
  claim every world: World {
    if is_possible(world) { are_safe(world, result.actions) }
  }

  // This is a list and not a recursion, since the caller's stack may be small and its trees deep.
  var pending: List<Visit> = [Visit { path: [], row: roots, opening: [] }]
  var plan = Plan {}
  while pending.pop() is some(visit) {
    invariant every world: World {
      if is_possible(world) { are_safe(world, plan.actions) }
    }

    invariant every world: World {
      if is_possible(world) { are_sound(world, pending) }
    }

    match take read_folder(visit.path, visit.row) {
      :rows(rows) => {
        plan.actions.append(visit.opening.map(step => Action { path: visit.path, step }))
        staying = plan_deletions(edit plan, visit.path, rows)
        var subfolders = plan_updates(edit plan, visit.path, staying)
        subfolders.reverse()
        pending.append(subfolders)
      }
      :unlisted(faults) =>
        plan.conflicts.push(Conflict { path: visit.path, reason: :unlisted(faults) })
    }
  }

  plan.conflicts.sort_with((a, b) => a.path < b.path)
  plan
}

// Plans a folder's deletions, and returns the rows whose names will still be in use after them.
// These come first so that a name which is going doesn't clash with a new spelling of it.
fn plan_deletions(
  edit plan: Plan,
  folder: [Text],
  take rows: List<(Text, Row)>,
) -> List<(Text, Row)> {
  claim every world: World {
    if is_possible(world)
        and are_true_rows(world, folder, old rows)
        and are_safe(world, old plan.actions) {
      are_safe(world, plan.actions)
    }
  }

  claim every kept in result { (old rows).has(kept) }

  var staying = List<(Text, Row)>()
  for (name, row) in take rows {
    prove every world: World {
      if is_well_formed(world) and are_true_rows(world, folder, old rows) {
        is_sound(world, folder + [name], decide(row))
      }
    } by {
      verdict_is_sound(world, folder + [name], row)
    }

    match decide(row) {
      :perform(step) if step is :delete_file(..) | :forget =>
        plan.actions.push(Action { path: folder + [name], step })
      :remove_folder(side, replacement) => {
        is_gone = remove_folder(edit plan, folder + [name], row, side, replacement)
        if not is_gone { staying.push((name, row)) }
      }
      else => staying.push((name, row))
    }
  }

  staying
}

// Returns true if nothing will be left at the path.
fn remove_folder(
  edit plan: Plan,
  path: [Text],
  row: Row,
  side: Side,
  replacement: Fingerprint?,
) -> Bool {
  claim every world: World {
    if is_possible(world)
        and row == row_at(world, path)
        and is_sound(world, path, :remove_folder(side, replacement))
        and are_safe(world, old plan.actions) {
      are_safe(world, plan.actions)
    }
  }

  match take plan_removal(side, path, row) {
    :cleared(actions) => {
      plan.actions.append(actions)
      version = replacement else return true
      plan.actions.push(Action { path, step: :copy_file(to: side, version, replacing: none) })
    }
    :blocked(obstacles) => plan.conflicts.push(Conflict {
      path,
      reason: :folder_kept(
        removed_on: side.other(),
        is_replaced: replacement is not none,
        obstacles,
      ),
    })
  }

  false
}

// Plans the rest of a folder's own names, and returns its subfolders that have to be listed.
fn plan_updates(edit plan: Plan, folder: [Text], rows: [(Text, Row)]) -> List<Visit> {
  claim every world: World {
    if is_well_formed(world)
        and are_true_rows(world, folder, rows)
        and are_safe(world, old plan.actions) {
      are_safe(world, plan.actions) and are_sound(world, result)
    }
  }

  var spellings = Spellings()
  for (name, _) in rows { spellings.add(name) }

  var subfolders = List<Visit>()
  for (name, row) in rows {
    invariant every world: World {
      if is_well_formed(world)
          and are_true_rows(world, folder, rows)
          and are_safe(world, old plan.actions) {
        are_safe(world, plan.actions) and are_sound(world, subfolders)
      }
    }

    prove every world: World {
      if is_well_formed(world) and are_true_rows(world, folder, rows) {
        is_sound(world, folder + [name], decide(row))
      }
    } by {
      verdict_is_sound(world, folder + [name], row)
    }

    match decide_among(spellings, name, row) {
      :leave => {}
      :remove_folder(..) => {}  // This was planned with the deletions.
      :perform(step) => plan.actions.push(Action { path: folder + [name], step })
      :enter(opening) => subfolders.push(Visit { path: folder + [name], row, opening })
      :ask(reason) => plan.conflicts.push(Conflict { path: folder + [name], reason })
    }
  }

  subfolders
}

spec fn are_sound(world: World, visits: [Visit]) -> Bool {
  every visit in visits {
    visit.row == row_at(world, visit.path)
      and every step in visit.opening { is_safe(world, visit.path, step) }
  }
}
