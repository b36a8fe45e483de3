import ./patterns { no_patterns }
import ./trees { Faults, Trees }
import /tests/fake { FakeTrees, at, brief, fake }

const agreed = "d/ d/a=1 d/e/ d/e/b=1 d/e/c=1 d/f=1"

// The left side has deleted d.
fn removal(trees: FakeTrees) -> Removal {
  with Trees = trees {
    plan_removal(no_patterns, :right, ["d"], Row {
      left: none,
      right: :folder(none),
      agreed: :folder(none),
    })
  }
}

test "an unchanged folder is deleted from the inside out" {
  :cleared(actions) = removal(fake("", agreed, agreed)) else panic("blocked")
  expect brief(actions) == [
    "delete d/a on right",
    "delete d/e/b on right",
    "delete d/e/c on right",
    "delete d/e/ on right",
    "delete d/f on right",
    "delete d/ on right",
  ]
}

test "what's been deleted inside it isn't an obstacle" {
  :cleared(actions) = removal(fake("", agreed, "d/ d/a=1")) else panic("blocked")
  expect brief(actions) == ["delete d/a on right", "delete d/ on right"]
}

test "one change deep inside keeps the whole folder" {
  (change, path) = each(
    ("d/e/b=2", "d/e/b"),
    ("d/e/b/", "d/e/b"),
    ("d/e/b?", "d/e/b"),
    ("d/e/new=1", "d/e/new"),
    ("d/e/new/", "d/e/new"),
  )

  expect removal(fake("", agreed, "{agreed} {change}")) == :blocked([:changed(at(path))])
}

test "a folder inside it that can't be listed keeps it too" {
  trees = fake("", agreed, agreed)
  expect removal(trees.without_listing(:right, "d/e"))
    == :blocked([:unlisted(at("d/e"), Faults { right: "denied" })])
  expect removal(trees.without_listing(:agreed, "d"))
    == :blocked([:unlisted(at("d"), Faults { agreed: "denied" })])
}

test "every obstacle is named, in order" {
  expect removal(fake("", agreed, "{agreed} d/f=2 d/e/c=2 d/a=2"))
    == :blocked([:changed(at("d/a")), :changed(at("d/e/c")), :changed(at("d/f"))])
}
