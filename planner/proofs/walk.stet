// Why the walk gives the reference's plan.

part of walk

// What has been added to the plan is just what's due at these places.
spec fn has_planned(scene: Scene, before: Plan, plan: Plan, places: [Place]) -> Bool {
  opaque

  plan.actions == before.actions + actions_among(scene, places)
    and places_of(plan.conflicts) == places_of(before.conflicts) + disputes_among(scene, places)
    and (are_explained(scene, plan.conflicts) or not are_explained(scene, before.conflicts))
}

proof fn plans_join(
  scene: Scene,
  first: Plan,
  second: Plan,
  third: Plan,
  earlier: [Place],
  later: [Place],
) {
  require has_planned(scene, first, second, earlier), has_planned(scene, second, third, later)
  claim has_planned(scene, first, third, earlier + later)
}

proof fn plans_one(scene: Scene, before: Plan, plan: Plan, place: Place) {
  require plan.actions == before.actions + actions_at(scene, place)
  require if is_disputed(scene, place) {
    plan.conflicts.last() is some(added)
      and plan.conflicts == before.conflicts + [added]
      and added.path == place.path
      and is_reason_at(scene, place, added.reason)
  } else {
    plan.conflicts == before.conflicts
  }

  claim has_planned(scene, before, plan, [place])
}

// The rows are true, and are for these places in the folder.
spec fn are_rows_at(scene: Scene, folder: Place, rows: [(Text, Row)], places: [Place]) -> Bool {
  are_true_rows(scene.world, folder.path, rows) and are_rows_of(folder, rows, places)
}

// The visits are to these places, and each has the steps that open it.
spec fn are_visits_to(scene: Scene, visits: [Visit], places: [Place]) -> Bool {
  visited(visits) == places and are_due(scene, visits)
}

spec fn visited(visits: [Visit]) -> [Place] { visits.map(visit => Place { path: visit.path }) }

spec fn are_due(scene: Scene, visits: [Visit]) -> Bool {
  every visit in visits {
    visit.row == row_at(scene.world, visit.path)
      and not is_clash(scene, Place { path: visit.path })
      and verdict_at(scene, Place { path: visit.path }) is :enter(opening)
      and opening == visit.opening
  }
}

// The deletions among the folder's first `count` names are planned.
spec fn has_deleted(
  scene: Scene,
  folder: Place,
  count: Int,
  before: Plan,
  plan: Plan,
  staying: [(Text, Row)],
) -> Bool {
  if not 0 <= count <= children(scene.world, folder).size { return false }
  done = children(scene.world, folder)[..count]
  has_planned(scene, before, plan, done.filter(child => is_deletion(scene, child)))
    and are_rows_at(scene, folder, staying, done.filter(child => not is_going(scene, child)))
}

proof fn deletes_one_more(
  scene: Scene,
  folder: Place,
  at: Int,
  entry: (Text, Row),
  first: Plan,
  earlier: Plan,
  plan: Plan,
  earlier_staying: [(Text, Row)],
  staying: [(Text, Row)],
) {
  spec inside = children(scene.world, folder)

  require has_deleted(scene, folder, at, first, earlier, earlier_staying), at < inside.size
  require inside[at].path == folder.path + [entry.0]
    and entry.1 == row_at(scene.world, inside[at].path)
  require if is_deletion(scene, inside[at]) {
    has_planned(scene, earlier, plan, [inside[at]])
  } else {
    plan == earlier
  }

  require staying
    == if is_going(scene, inside[at]) { earlier_staying } else { earlier_staying + [entry] }

  claim has_deleted(scene, folder, at + 1, first, plan, staying)

  if is_deletion(scene, inside[at]) {
    plans_join(
      scene,
      first,
      earlier,
      plan,
      inside[..at].filter(child => is_deletion(scene, child)),
      [inside[at]],
    )
  }
}

spec fn names_spelled_as(rows: [(Text, Row)], key: Text?) -> [Text] {
  rows.filter(((name, _)) => key_of(name) == key).map(((name, _)) => name)
}

proof fn spells_alike(folder: Place, rows: [(Text, Row)], places: [Place], key: Text?) {
  require are_rows_of(folder, rows, places)
  decreases rows.size
  claim names_spelled_as(rows, key) == spelled_as(places, key)

  if rows.size > 0 {
    last = rows.size - 1
    spells_alike(folder, rows[..last], places[..last], key)
    prove name_of(places[last]) == rows[last].0
    prove rows == rows[..last] + [rows[last]] and places == places[..last] + [places[last]]
  }
}

proof fn finds_the_rival(
  scene: Scene,
  folder: Place,
  rows: [(Text, Row)],
  at: Int,
  spellings: Spellings,
) {
  require are_rows_of(folder, rows, staying_in(scene, folder)), 0 <= at < rows.size
  require every key: Text { spellings.names_with(key) == names_spelled_as(rows, key) }
  claim if key_of(rows[at].0) is some(key) {
    spellings.names_with(key).first_where(other => other != rows[at].0)
      == rival_at(scene, staying_in(scene, folder)[at])
  }

  spells_alike(folder, rows, staying_in(scene, folder), key_of(rows[at].0))
}

spec fn is_verdict_among(scene: Scene, place: Place, verdict: Verdict) -> Bool {
  if is_clash(scene, place) {
    verdict is :ask(reason) and is_reason_at(scene, place, reason) and not is_deletion(scene, place)
  } else {
    verdict == verdict_at(scene, place)
  }
}

// The first `count` of the names that stay in the folder are planned, or are to be visited.
spec fn has_updated(
  scene: Scene,
  folder: Place,
  count: Int,
  before: Plan,
  plan: Plan,
  subfolders: [Visit],
) -> Bool {
  if not 0 <= count <= staying_in(scene, folder).size { return false }
  done = staying_in(scene, folder)[..count]
  has_planned(scene, before, plan, done.filter(child => is_update(scene, child)))
    and are_visits_to(scene, subfolders, done.filter(child => is_entered(scene, child)))
}

proof fn updates_one_more(
  scene: Scene,
  folder: Place,
  at: Int,
  verdict: Verdict,
  first: Plan,
  earlier: Plan,
  plan: Plan,
  earlier_visits: [Visit],
  visits: [Visit],
) {
  spec staying = staying_in(scene, folder)

  require has_updated(scene, folder, at, first, earlier, earlier_visits), at < staying.size
  require is_verdict_among(scene, staying[at], verdict)
  require plan.actions
    == earlier.actions
      + if verdict is :perform(step) { [Action { path: staying[at].path, step }] } else { [] }
  require plan.conflicts
    == earlier.conflicts
      + if verdict is :ask(reason) { [Conflict { path: staying[at].path, reason }] } else { [] }
  require visits
    == earlier_visits
      + if verdict is :enter(opening) {
        [Visit { path: staying[at].path, row: row_at(scene.world, staying[at].path), opening }]
      } else {
        []
      }

  claim has_updated(scene, folder, at + 1, first, plan, visits)

  place = staying[at]
  prove not is_going(scene, place)
  prove staying[..at + 1] == staying[..at] + [place]
  if is_update(scene, place) {
    unfold actions_at(scene, place)
    plans_one(scene, earlier, plan, place)
    plans_join(
      scene,
      first,
      earlier,
      plan,
      staying[..at].filter(child => is_update(scene, child)),
      [place],
    )
  } else {
    prove plan == earlier
  }
}

// What's planned, and what the visits will reach, are all that the walk does.
spec fn is_underway(scene: Scene, plan: Plan, pending: [Visit]) -> Bool {
  opaque

  plan.actions + actions_among(scene, ahead(scene, pending))
      == actions_among(scene, walked(scene, top))
    and places_of(plan.conflicts) + disputes_among(scene, ahead(scene, pending))
      == disputes_among(scene, walked(scene, top))
    and are_explained(scene, plan.conflicts)
}

spec fn ahead(scene: Scene, pending: [Visit]) -> [Place] {
  visited(pending.reversed()).flat_map(place => walked(scene, place))
}

proof fn goes_on(
  scene: Scene,
  before: Plan,
  plan: Plan,
  earlier: [Visit],
  pending: [Visit],
  places: [Place],
) {
  require is_underway(scene, before, earlier), has_planned(scene, before, plan, places)
  require ahead(scene, earlier) == places + ahead(scene, pending)
  claim is_underway(scene, plan, pending)

  prove actions_among(scene, places + ahead(scene, pending))
    == actions_among(scene, places) + actions_among(scene, ahead(scene, pending))
}

proof fn ahead_joins(scene: Scene, below: [Visit], above: [Visit]) {
  claim ahead(scene, below + above) == ahead(scene, above) + ahead(scene, below)

  prove (below + above).reversed() == above.reversed() + below.reversed()
}

proof fn passes_a_folder(
  scene: Scene,
  visit: Visit,
  rest: [Visit],
  before: Plan,
  plan: Plan,
  faults: Faults,
) {
  require is_underway(scene, before, rest + [visit]), are_due(scene, [visit])
  require not can_list(scene, visit.path), are_faults_at(scene, visit.path, faults)
  require plan.actions == before.actions,
    plan.conflicts == before.conflicts + [Conflict { path: visit.path, reason: :unlisted(faults) }]
  claim is_underway(scene, plan, rest)

  place = Place { path: visit.path }
  walked_unfolds(scene, place)
  goes_on(scene, before, plan, rest + [visit], rest, [place])
}

proof fn walks_a_folder(
  scene: Scene,
  visit: Visit,
  rest: [Visit],
  subfolders: [Visit],
  before: Plan,
  opened: Plan,
  deleted: Plan,
  plan: Plan,
) {
  spec place = Place { path: visit.path }

  require is_underway(scene, before, rest + [visit]),
    are_due(scene, [visit]),
    can_list(scene, visit.path)
  require opened.actions
      == before.actions + visit.opening.map(step => Action { path: visit.path, step }),
    opened.conflicts == before.conflicts
  require has_planned(scene, opened, deleted, deleted_in(scene, place))
  require has_planned(scene, deleted, plan, updated_in(scene, place))
  require visited(subfolders) == entered_in(scene, place)

  claim is_underway(scene, plan, rest + subfolders.reversed())

  plans_join(scene, before, opened, deleted, [place], deleted_in(scene, place))
  plans_join(
    scene,
    before,
    deleted,
    plan,
    [place] + deleted_in(scene, place),
    updated_in(scene, place),
  )
  walked_unfolds(scene, place)
  ahead_joins(scene, rest, [visit])
  ahead_joins(scene, rest, subfolders.reversed())
  prove subfolders.reversed().reversed() == subfolders
  goes_on(
    scene,
    before,
    plan,
    rest + [visit],
    rest + subfolders.reversed(),
    [place] + deleted_in(scene, place) + updated_in(scene, place),
  )
}

proof fn starts(scene: Scene, plan: Plan, pending: [Visit]) {
  require is_well_formed(scene.world),
    plan == Plan {},
    pending == [Visit { path: [], row: roots, opening: [] }]
  claim is_underway(scene, plan, pending), are_due(scene, pending)

  unfold verdict_at(scene, top)
  prove ahead(scene, pending) == walked(scene, top)
}

proof fn finishes(scene: Scene, unsorted: Plan, plan: Plan) {
  require is_underway(scene, unsorted, []), plan.actions == unsorted.actions
  require is_permutation(plan.conflicts, unsorted.conflicts),
    plan.conflicts.sorted((a, b) => a.path < b.path)
  claim is_plan_for(scene, plan)

  permutation_map(plan.conflicts, unsorted.conflicts, conflict => Place { path: conflict.path })
}
