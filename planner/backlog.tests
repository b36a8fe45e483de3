import /tests/fake { are_nested, at }

fn action(path: Str) -> Action { Action { path: at(path), step: :forget } }

// The paths that wait, of those that come after a failure.
fn waiting_after(failed: Str, later: Str) -> Text {
  var backlog = Backlog(), waiting = List<Str>()
  backlog.note_failure(action(failed))
  for path in later.words() {
    if not backlog.admit(action(path)) { waiting.push(path) }
  }

  waiting.join(" ")
}

test "an action waits for a failure at its path, above it or inside it" {
  path = each("d/e", "d/e/x", "d/e/x/y", "d")
  expect waiting_after("d/e", path) == path
}

test "a name beside it, one that begins alike and the same name elsewhere go ahead" {
  expect waiting_after("d/e", "d/f d/ee dd/e de e e/d x/d/e") == ""
}

test "spellings that clash count as one name, at every level" {
  path = each("STRASSE", "strasse/E\u{301}", "Straße/\u{c9}/x")
  expect waiting_after("straße/\u{e9}", path) == path
  expect waiting_after("straße/\u{e9}", "strasse/e") == ""
}

test "an action that waits holds up others too" {
  expect waiting_after("docs/a", "DOCS/b docs z DOCS/b") == "docs DOCS/b"
}

test "a rename is at both of its paths, whether it fails or waits" {
  rename = Action { path: at("d/a"), step: :rename(:left, at("d/b"), none) }
  (path, must_wait) = each(("d/a", true), ("d/B", true), ("d/b/x", true), ("d/c", false))
  var failed = Backlog(), waited = Backlog()
  failed.note_failure(rename)
  expect failed.admit(action(path)) == not must_wait

  waited.note_failure(action(path))
  expect waited.admit(rename) == not must_wait
  expect waited.admit(action(each("d/a/y", "d/b/y"))) == not must_wait
}

type Name = Int where 0 <= it < 5
type Depth = Int where 0 <= it <= 3

const names: List<Text> = ["ss", "SS", "ß", "s", "t"]

test "any paths, in any order, wait as a plain list says" (steps: List<([Name; 3], Depth, Bool)>) {
  var backlog = Backlog(), undone = List<Action>()
  for (picks, depth, would_fail) in steps {
    next = Action { path: picks[..depth].map(pick => names[pick]), step: :forget }
    must_wait = undone.any(earlier => are_nested(earlier.path, next.path))
    expect backlog.admit(next) == not must_wait
    if would_fail and not must_wait { backlog.note_failure(next) }
    if would_fail or must_wait { undone.push(next) }
  }
}
