// Walks the three trees a folder at a time, and collects the plan.

part proofs/walk

import ./patterns { Patterns }
import ./plans { Action, Conflict, Plan, Step }
import ./reference {
  actions_among, actions_at, are_explained, deleted_in, disputes_among, entered_in, is_clash,
  is_deletion, is_disputed, is_entered, is_going, is_plan_for, is_reason_at, is_update, places_of,
  rival_at, spelled_as, staying_in, top, updated_in, verdict_at, walked, walked_unfolds,
}
import ./removal { plan_removal }
import ./rules { Verdict, decide, decide_among, decide_unless_ignored, is_sound, verdict_is_sound }
import ./safety { are_safe, is_safe }
import ./scene { Place, Scene, are_faults_at, can_list, children, fits_call, is_ignored, name_of }
import ./spelling { Spellings, key_of }
import ./trees {
  Faults, Fingerprint, Row, Side, TreePath, Trees, are_rows_in, are_rows_of, read_folder,
}
import ./world { World, are_true_rows, is_possible, is_well_formed, row_at }

// A folder that's yet to be listed, with the steps that come before anything inside it.
type Visit { path: TreePath, row: Row, opening: List<Step> }

const roots = Row { left: :folder(none), right: :folder(none), agreed: :folder(none) }

pub fn plan_trees(patterns: Patterns) -> Plan {
  claim before Trees.list(_, listed) { patterns.allows(listed) }

  claim every world: World {
    if is_possible(world) { are_safe(world, result.actions) }
  }

  claim every scene: Scene {
    if fits_call(scene, patterns) { is_plan_for(scene, result) }
  }

  // This is a list and not a recursion, since the caller's stack may be small and its trees deep.
  var pending: List<Visit> = [Visit { path: [], row: roots, opening: [] }]
  var plan = Plan {}
  prove every scene: Scene {
    if is_well_formed(scene.world) {
      is_underway(scene, plan, pending) and are_due(scene, pending)
    }
  } by {
    starts(scene, plan, pending)
  }

  while pending.pop() is some(visit) {
    invariant every visit in pending { patterns.allows(visit.path) }
    invariant every world: World {
      if is_possible(world) { are_safe(world, plan.actions) }
    }

    invariant every world: World {
      if is_possible(world) { are_sound(world, pending) }
    }

    invariant every scene: Scene {
      if fits_call(scene, patterns) { is_underway(scene, plan, pending) }
    }

    invariant every scene: Scene {
      if fits_call(scene, patterns) { are_due(scene, pending) }
    }

    spec (before, rest, this) = (plan, pending, visit)
    match take read_folder(visit.path, visit.row) {
      :rows(rows) => {
        plan.actions.append(visit.opening.map(step => Action { path: visit.path, step }))
        spec opened = plan
        staying = plan_deletions(edit plan, patterns, visit.path, rows)
        spec deleted = plan
        var subfolders = plan_updates(edit plan, patterns, visit.path, staying)
        prove every scene: Scene {
          if fits_call(scene, patterns) { is_underway(scene, plan, rest + subfolders.reversed()) }
        } by {
          walks_a_folder(scene, this, rest, subfolders, before, opened, deleted, plan)
        }

        subfolders.reverse()
        pending.append(subfolders)
      }
      :unlisted(faults) => {
        spec found = faults
        plan.conflicts.push(Conflict { path: visit.path, reason: :unlisted(faults) })
        prove every scene: Scene {
          if fits_call(scene, patterns) { is_underway(scene, plan, rest) }
        } by {
          passes_a_folder(scene, this, rest, before, plan, found)
        }
      }
    }
  }

  spec unsorted = plan
  plan.conflicts.sort_with((a, b) => a.path < b.path)

  // Without these two steps, the last one takes a long search.
  prove is_permutation(plan.conflicts, unsorted.conflicts)
  prove plan.conflicts.sorted((a, b) => a.path < b.path)
  prove every scene: Scene {
    if fits_call(scene, patterns) { is_plan_for(scene, plan) }
  } by {
    finishes(scene, unsorted, plan)
  }

  plan
}

// Plans a folder's deletions, and returns the rows whose names will still be in use after them.
// These come first so that a name which is going doesn't clash with a new spelling of it.
fn plan_deletions(
  edit plan: Plan,
  patterns: Patterns,
  folder: [Text],
  take rows: List<(Text, Row)>,
) -> List<(Text, Row)> {
  spec here = Place { path: folder }

  proved require patterns.allows(folder)
  claim before Trees.list(_, listed) { patterns.allows(listed) }

  claim every world: World {
    if is_possible(world)
        and are_true_rows(world, folder, old rows)
        and are_safe(world, old plan.actions) {
      are_safe(world, plan.actions)
    }
  }

  claim every kept in result { (old rows).has(kept) }

  claim every scene: Scene {
    if fits_call(scene, patterns) and are_rows_in(scene.world, here, old rows) {
      has_planned(scene, old plan, plan, deleted_in(scene, here))
        and are_rows_at(scene, here, result, staying_in(scene, here))
    }
  }

  var staying = List<(Text, Row)>()
  for at, (name, row) in take rows {
    invariant every scene: Scene {
      if fits_call(scene, patterns) and are_rows_in(scene.world, here, old rows) {
        has_deleted(scene, here, at, old plan, plan, staying)
      }
    }

    spec (earlier, stayed, entry) = (plan, staying, (name, row))
    prove every world: World {
      if is_well_formed(world) and are_true_rows(world, folder, old rows) {
        is_sound(world, folder + [name], decide(row))
      }
    } by {
      verdict_is_sound(world, folder + [name], row)
    }

    match decide_unless_ignored(patterns, name, row) {
      :ignore if not row.is_on_a_side() => {}  // No copy could land on it.
      :perform(step) if step is :delete_file(..) | :forget =>
        plan.actions.push(Action { path: folder + [name], step })
      :remove_folder(side, replacement) => {
        is_gone = remove_folder(edit plan, patterns, folder + [name], row, side, replacement)
        if not is_gone { staying.push((name, row)) }
      }
      else => staying.push((name, row))
    }

    prove every scene: Scene {
      if fits_call(scene, patterns) and are_rows_in(scene.world, here, old rows) {
        has_deleted(scene, here, at + 1, old plan, plan, staying)
      }
    } by {
      place = children(scene.world, here)[at]
      prove place.path == folder + [entry.0] and entry.1 == row_at(scene.world, place.path)
      unfold verdict_at(scene, place)
      if verdict_at(scene, place) is :perform(:delete_file(..) | :forget) {
        prove not is_clash(scene, place)
        plans_one(scene, earlier, plan, place)
      }

      deletes_one_more(scene, here, at, entry, old plan, earlier, plan, stayed, staying)
    }
  }

  staying
}

// Returns true if nothing will be left at the path.
fn remove_folder(
  edit plan: Plan,
  patterns: Patterns,
  path: [Text],
  row: Row,
  side: Side,
  replacement: Fingerprint?,
) -> Bool {
  spec here = Place { path }

  proved require patterns.allows(path)
  claim before Trees.list(_, listed) { patterns.allows(listed) }

  claim every world: World {
    if is_possible(world)
        and row == row_at(world, path)
        and is_sound(world, path, :remove_folder(side, replacement))
        and are_safe(world, old plan.actions) {
      are_safe(world, plan.actions)
    }
  }

  claim every scene: Scene {
    if fits_call(scene, patterns)
        and row == row_at(scene.world, path)
        and not is_ignored(scene, here)
        and decide(row) == :remove_folder(side, replacement) {
      has_planned(scene, old plan, plan, [here]) and result == is_going(scene, here)
    }
  } by {
    unfold verdict_at(scene, here)
    prove not is_clash(scene, here)
    unfold actions_at(scene, here)
    plans_one(scene, old plan, plan, here)
  }

  match take plan_removal(patterns, side, path, row) {
    :cleared(actions) => {
      plan.actions.append(actions)
      version = replacement else return true
      plan.actions.push(Action { path, step: :copy_file(to: side, version, replacing: none) })
    }
    :blocked(obstacles) => plan.conflicts.push(Conflict {
      path,
      reason: :folder_kept(
        removed_on: side.other(),
        is_replaced: replacement is not none,
        obstacles,
      ),
    })
  }

  false
}

// Plans the rest of a folder's own names, and returns its subfolders that have to be listed.
fn plan_updates(
  edit plan: Plan,
  patterns: Patterns,
  folder: [Text],
  rows: [(Text, Row)],
) -> List<Visit> {
  spec here = Place { path: folder }

  proved require patterns.allows(folder)
  claim every visit in result { patterns.allows(visit.path) }

  claim every world: World {
    if is_well_formed(world)
        and are_true_rows(world, folder, rows)
        and are_safe(world, old plan.actions) {
      are_safe(world, plan.actions) and are_sound(world, result)
    }
  }

  claim every scene: Scene {
    if scene.patterns == patterns and are_rows_at(scene, here, rows, staying_in(scene, here)) {
      has_planned(scene, old plan, plan, updated_in(scene, here))
        and are_visits_to(scene, result, entered_in(scene, here))
    }
  }

  var spellings = Spellings()
  for at, (name, _) in rows {
    invariant every key: Text {
      spellings.names_with(key) == names_spelled_as(rows[..at], key)
    }

    spellings.add(name)
  }

  var subfolders = List<Visit>()
  for at, (name, row) in rows {
    invariant every visit in subfolders { patterns.allows(visit.path) }
    invariant every scene: Scene {
      if scene.patterns == patterns and are_rows_at(scene, here, rows, staying_in(scene, here)) {
        has_updated(scene, here, at, old plan, plan, subfolders)
      }
    }

    invariant every world: World {
      if is_well_formed(world)
          and are_true_rows(world, folder, rows)
          and are_safe(world, old plan.actions) {
        are_safe(world, plan.actions) and are_sound(world, subfolders)
      }
    }

    prove every world: World {
      if is_well_formed(world) and are_true_rows(world, folder, rows) {
        is_sound(world, folder + [name], decide(row))
      }
    } by {
      verdict_is_sound(world, folder + [name], row)
    }

    spec (earlier, queued) = (plan, subfolders)
    verdict = decide_among(patterns, spellings, name, row)
    match verdict {
      :leave | :ignore => {}
      :remove_folder(..) => {}  // This was planned with the deletions.
      :perform(step) => plan.actions.push(Action { path: folder + [name], step })
      :enter(opening) => subfolders.push(Visit { path: folder + [name], row, opening })
      :ask(reason) => plan.conflicts.push(Conflict { path: folder + [name], reason })
    }

    prove every scene: Scene {
      if scene.patterns == patterns and are_rows_at(scene, here, rows, staying_in(scene, here)) {
        has_updated(scene, here, at + 1, old plan, plan, subfolders)
      }
    } by {
      place = staying_in(scene, here)[at]
      finds_the_rival(scene, here, rows, at, spellings)
      prove place.path == folder + [name] and row == row_at(scene.world, place.path)
      unfold verdict_at(scene, place)
      prove is_verdict_among(scene, place, verdict)
      updates_one_more(scene, here, at, verdict, old plan, earlier, plan, queued, subfolders)
    }
  }

  subfolders
}

spec fn are_sound(world: World, visits: [Visit]) -> Bool {
  every visit in visits {
    visit.row == row_at(world, visit.path)
      and every step in visit.opening { is_safe(world, visit.path, step) }
  }
}
