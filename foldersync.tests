import ./planner/plans { Conflict, Reason }
import ./planner/trees { Faults, Tree, Trees }
import ./tests/fake { FakeTrees, at, brief, fake }
import ./tests/tool { after }

fn expect_plan(trees: FakeTrees, actions: [Text], conflicts: [(Text, Reason)] = []) {
  planned = with Trees = trees { plan() }
  expect brief(planned.actions) == actions
  expect planned.conflicts == conflicts.map(((path, reason)) => Conflict { path: at(path), reason })
}

test "trees that agree need nothing" {
  all = each("", "a=1 d/ d/b=2 d/e/")
  expect_plan(fake(all, all, all), [])
}

test "a first sync merges the sides, and deletes nothing" {
  expect_plan(
    fake("a=1 both=1 d/ d/x=1 odd=1", "", "b=1 both=1 d/ d/y=1 odd=2"),
    [
      "copy a to right", "copy b to left", "record both", "record d/", "copy d/x to right",
      "copy d/y to left",
    ],
    [("odd", :different_files)],
  )
}

test "in each folder the deletions come first, then the files, and then the subfolders" {
  agreed = "c=1 y=1 z/ z/x=1"
  expect_plan(fake("a/ a/e/ a/e/x=1 b/ c=2", agreed, "{agreed} d=1"), [
    "delete y on right",
    "delete z/x on right",
    "delete z/ on right",
    "overwrite c on right",
    "copy d to left",
    "make a/ on right",
    "make a/e/ on right",
    "copy a/e/x to right",
    "make b/ on right",
  ])
}

test "a file and a folder make way for each other" {
  agreed = "d/ d/x=1 f=1"
  expect_plan(fake("d=1 f/ f/y=1", agreed, agreed), [
    "delete d/x on right",
    "delete d/ on right",
    "copy d to right",
    "delete f on right",
    "make f/ on right",
    "copy f/y to right",
  ])
}

test "a new file and a new folder of one name are both left alone" {
  expect_plan(fake("n=1", "", "n/ n/x=1"), [], [("n", :file_and_folder(file_on: :left))])
}

test "a change inside a deleted or replaced folder keeps all of it" {
  (left, is_replaced) = each(("", false), ("d=1", true))
  agreed = "d/ d/a=1 d/e/ d/e/b=1"
  expect_plan(
    fake(left, agreed, "{agreed} d/e/b=2"),
    [],
    [("d", :folder_kept(removed_on: :left, is_replaced, obstacles: [:changed(at("d/e/b"))]))],
  )
}

test "a folder that can't be listed is left alone, and the rest goes ahead" {
  (tree, faults) = each(
    (Tree.left, Faults { left: "denied" }),
    (Tree.right, Faults { right: "denied" }),
    (Tree.agreed, Faults { agreed: "denied" }),
  )

  trees = fake("a=2 d/ d/x=1 d/y=2", "a=1 d/ d/x=1 d/y=1", "a=1 d/ d/x=1 d/y=1")
  expect_plan(
    trees.without_listing(tree, "d"),
    ["overwrite a on right"],
    [("d", :unlisted(faults))],
  )
  expect_plan(trees.without_listing(tree, ""), [], [("", :unlisted(faults))])
}

test "a new folder that can't be listed isn't made, and doesn't cost the file that it replaced" {
  agreed = each("", "d=1")
  expect_plan(
    fake("d/ d/x=1", agreed, agreed).without_listing(:left, "d"),
    [],
    [("d", :unlisted(Faults { left: "denied" }))],
  )
}

test "conflicts are in order of path" {
  expect_plan(
    fake("a/ a/x=1 b?", "a/", "a/ a/x=2"),
    [],
    [("a/x", :different_files), ("b", :unreadable(Faults { left: "socket" }))],
  )
}

// Plans with fingerprints on the folders, and returns the folders that were listed in the record.
fn folders_listed(trees: FakeTrees) -> List<Text> {
  with Trees = FakeTrees { ..trees, has_fingerprints: true } {
    _ = plan()
    Trees.list.calls
      .filter(call => call.args.tree is :agreed)
      .map(call => call.args.folder.join("/"))
  }
}

test "only the branches that lead to a change are listed" {
  agreed = "a/ a/x=1 b/ b/c/ b/c/x=1 b/d/ b/d/x=1"
  changed = "{agreed} b/d/x=2"
  (left, right) = each((changed, "{agreed}"), ("{agreed}", changed), (changed, changed))
  expect folders_listed(fake(left, agreed, right)) == ["", "b", "b/d"]
}

test "a folder that has no fingerprint is always listed" {
  agreed = "a/ a/b/ a/b/socket? c/"
  expect folders_listed(fake(agreed, agreed, agreed)) == ["", "a", "a/b"]
}

test "a folder is listed in full before it's deleted, whatever its fingerprint" {
  expect folders_listed(fake("", "d/ d/e/", "d/ d/e/")) == ["", "d", "d/e"]
}

test "new names that differ only in case aren't copied" {
  expect_plan(
    fake("A=1", "", "a/ a/x=1"),
    [],
    [("A", :case_clash(:left, "a")), ("a", :case_clash(:right, "A"))],
  )
  expect_plan(
    fake("d/ d/A=1 d/a=2 d/b=1", "", ""),
    ["make d/ on right", "copy d/b to right"],
    [("d/A", :case_clash(:left, "a")), ("d/a", :case_clash(:left, "A"))],
  )
}

test "a new name isn't copied over an old one in another case" {
  expect_plan(fake("A=2 a=1", "a=1", "a=1"), [], [("A", :case_clash(:left, "a"))])
}

test "a rename that only changes case deletes the old name first" {
  agreed = "d/ d/x=1 f=1"
  expect_plan(fake("D/ D/x=1 F=1", agreed, agreed), [
    "delete d/x on right",
    "delete d/ on right",
    "delete f on right",
    "copy F to right",
    "make D/ on right",
    "copy D/x to right",
  ])
}

test "such a rename waits if the old name can't be deleted" {
  expect_plan(
    fake("D/ D/x=1 F=1", "d/ d/x=1 f=1", "d/ d/x=2 f=2"),
    [],
    [
      ("D", :case_clash(:left, "d")),
      ("F", :case_clash(:left, "f")),
      ("d", :folder_kept(:left, false, [:changed(at("d/x"))])),
      ("f", :deleted_and_changed(:left)),
    ],
  )
}

test "two spellings that both sides hold are synced as usual" {
  expect_plan(fake("A=2 a=1", "A=1 a=1", "A=1 a=3"), [
    "overwrite A on right",
    "overwrite a on left",
  ])
}

test "a stop halfway through a replacement leaves the name new, so another spelling holds it back" {
  (left, agreed, steps): (Text, Text, List<Text>) = each(
    ("A=1 a/", "A=1 a=1", ["delete a on right", "make a/ on right"]),
    ("A=1 a=1", "A=1 a/", ["delete a/ on right", "copy a to right"]),
  )

  trees = fake(left, agreed, agreed)
  expect_plan(trees, steps)
  planned = with Trees = trees { plan() }
  expect_plan(after(trees, planned.actions[..1]), [], [("a", :case_clash(:left, "A"))])
}
