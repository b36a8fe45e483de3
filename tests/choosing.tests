// The plans that choices give, case by case.

import /planner/choices { RepeatedCode, Settlement }
import /planner/plans { Clash, Plan }
import /planner/settle { Choice, Keep, Rejection }
import /planner/trees { Item, Tree }
import ./calls { code_at, plan_for, settlement_for }
import ./fake { FakeTrees, at, brief, fake }
import ./mirror { mirror_trees }
import ./tool { after }

fn choice(trees: FakeTrees, path: Str, keep: Keep) -> Choice {
  Choice { code: code_at(trees, path) else panic("{path} has no code"), keep }
}

// The choice settles the only conflict with these actions, and leaves nothing to do.
fn expect_settled(trees: FakeTrees, path: Str, keep: Keep, actions: [Text]) {
  settled = settlement_for(trees, [choice(trees, path, keep)])
  expect brief(settled.plan.actions) == actions
  expect settled.plan.conflicts.is_empty() and settled.ignored.is_empty()
  expect plan_for(after(trees, settled.plan.actions)) == Plan {}
}

// The choice changes nothing in the plan, and `refusal` says why, given its code.
fn expect_refused(trees: FakeTrees, path: Str, keep: Keep, refusal: fn(Text) -> Rejection) {
  chosen = choice(trees, path, keep)
  expect settlement_for(trees, [chosen])
    == Settlement { plan: plan_for(trees), ignored: [refusal(chosen.code)] }
}

test "a file overwrites a file, after the ordinary actions" {
  trees = fake("notes=2 z=1", "notes=1", "notes=3")
  expect_settled(trees, "notes", :left, ["copy z to right", "overwrite notes on right"])
  expect_settled(trees, "notes", :right, ["copy z to right", "overwrite notes on left"])
}

const kept_folder = fake("", "p/ p/a=1 p/b=1", "p/ p/a=1 p/b=2 p/c=1")

test "a kept folder is deleted, or else brought back" {
  expect_settled(kept_folder, "p", :left, [
    "delete p/a on right",
    "delete p/b on right",
    "delete p/c on right",
    "delete p/ on right",
  ])
  expect_settled(kept_folder, "p", each(:right, :both_right), [
    "restore p/ on left", "copy p/a to left", "copy p/b to left", "copy p/c to left",
  ])
}

const file_and_folder = fake("v1.0=1", "", "v1.0/ v1.0/a=1")

test "a file or a folder is deleted to make way for the other" {
  expect_settled(file_and_folder, "v1.0", :left, [
    "delete v1.0/a on right",
    "delete v1.0/ on right",
    "copy v1.0 to right",
  ])
  expect_settled(file_and_folder, "v1.0", :right, [
    "delete v1.0 on left",
    "make v1.0/ on left",
    "copy v1.0/a to left",
  ])
}

test "folders are emptied and filled in the order that an ordinary plan has" {
  folder = "p/ p/a/ p/a/b/ p/a/b/x=1 p/a/c=1 p/a.b/ p/b=1 p/c/ p/d=1"
  (chosen, agreed) = each((Keep.left, folder), (Keep.right, "p=1"))
  ordinary = plan_for(fake("p=1", agreed, folder)).actions
  expect_settled(fake("p=1", "", folder), "p", chosen, brief(ordinary))
}

test "a choice is stale once either side has changed there, or if the sides are swapped" {
  chosen = choice(kept_folder, "p", :left)
  agreed = "p/ p/a=1 p/b=1"
  trees = each(
    fake("", agreed, "p/ p/a=1 p/b=2 p/c=2"),
    fake("", agreed, "p/ p/a=1 p/b=2 p/c=1 p/d=1"),
    fake("", agreed, "p/ p/a=1 p/b=2 p/c=1 p/link?"),
    fake("p=1", agreed, "p/ p/a=1 p/b=2 p/c=1"),
    kept_folder.without_listing(:agreed, "p"),
    mirror_trees(kept_folder),
  )

  expect settlement_for(trees, [chosen])
    == Settlement { plan: plan_for(trees), ignored: [:stale(chosen.code)] }
}

test "choices are planned in order of path, and reported in the order given" {
  trees = fake("a/ a/x=1 a.b=1 b=1 c=1", "a/", "a/ a/x=2 a.b=2 b=2 c=2")
  settled = settlement_for(trees, [
    Choice { code: "z", keep: :left },
    choice(trees, "c", :right),
    choice(trees, "a.b", :left),
    Choice { code: "y", keep: :left },
    choice(trees, "a/x", :left),
  ])

  expect brief(settled.plan.actions)
    == ["overwrite a/x on right", "overwrite a.b on right", "overwrite c on left"]
  expect settled.plan.conflicts.map(conflict => conflict.path) == [["b"]]
  expect settled.ignored == [:stale("z"), :stale("y")]
}

test "a code that's chosen twice gives no plan" {
  choices = [choice(kept_folder, "p", :left), choice(kept_folder, "p", each(Keep.all))]
  expect settlement_for(kept_folder, choices) fails RepeatedCode { .. }
}

test "a name isn't brought back beside its new spelling, but it can go" {
  trees = fake("README=1", "readme=1", "readme=2")
  expect code_at(trees, "README") is none
  expect_refused(trees, "readme", each(:right, :both_right), code => :refused(code, Clash {
    path: ["readme"],
    on: :left,
    rival: "README",
  }))

  planned = settlement_for(trees, [choice(trees, "readme", :left)]).plan
  expect brief(planned.actions) == ["delete readme on right"]
  expect planned.conflicts == plan_for(trees).conflicts[..1]
  expect brief(plan_for(after(trees, planned.actions)).actions) == ["copy README to right"]
}

test "a folder with two spellings in it can only be deleted" {
  trees = fake("v1.0=1", "", "v1.0/ v1.0/A=1 v1.0/a=1")
  (keep, path) =
    each((Keep.right, "v1.0/a"), (Keep.both_right, "v1.0/a"), (Keep.both_left, "v1.0 (conflict)/a"))
  expect_refused(trees, "v1.0", keep, code => :refused(code, Clash {
    path: at(path),
    on: :left,
    rival: "A",
  }))

  expect_settled(trees, "v1.0", :left, [
    "delete v1.0/A on right",
    "delete v1.0/a on right",
    "delete v1.0/ on right",
    "copy v1.0 to right",
  ])
}

test "a spelling that an ordinary action deletes isn't in the way, but one that it replaces is" {
  expect_settled(fake("A=1", "A=1 a=1", "a=2"), "a", :right, ["delete A on left", "copy a to left"])
  expect_refused(fake("A=1", "A=1 a=1", "A/ a=2"), "a", :right, code => :refused(code, Clash {
    path: ["a"],
    on: :left,
    rival: "A",
  }))
}

test "a spelling that an earlier choice deletes isn't in the way, but one that a later one does is" {
  trees = fake("", "A=1 a=1", "A=2 a=2")
  early = settlement_for(trees, [choice(trees, "a", :right), choice(trees, "A", :left)])
  expect brief(early.plan.actions) == ["delete A on right", "copy a to left"]

  late = settlement_for(trees, [choice(trees, "a", :left), choice(trees, "A", :right)])
  expect brief(late.plan.actions) == ["delete a on right"]
  expect late.ignored is [:refused(_, Clash { rival: "a", .. })]
}

test "a name that both sides have isn't new, whatever is beside it" {
  expect_settled(fake("A=1 a=1", "A=1", "A=1 a/"), "a", :left, [
    "delete a/ on right", "copy a to right",
  ])
}

test "keeping both renames the other side's item, and copies each across" {
  expect_settled(
    fake("d/ d/notes.txt=2", "d/ d/notes.txt=1", "d/ d/notes.txt=3"),
    "d/notes.txt",
    :both_left,
    [
      "rename d/notes.txt to d/notes (conflict).txt on right",
      "copy d/notes.txt to right",
      "copy d/notes (conflict).txt to left",
    ],
  )
  expect_settled(kept_folder, "p", :both_left, [
    "rename p to p (conflict) on right",
    "make p (conflict)/ on left",
    "copy p (conflict)/a to left",
    "copy p (conflict)/b to left",
    "copy p (conflict)/c to left",
  ])
  expect_settled(file_and_folder, "v1.0", :both_left, [
    "rename v1.0 to v1.0 (conflict) on right",
    "copy v1.0 to right",
    "make v1.0 (conflict)/ on left",
    "copy v1.0 (conflict)/a to left",
  ])
  expect_settled(file_and_folder, "v1.0", :both_right, [
    "rename v1.0 to v1 (conflict).0 on left",
    "make v1.0/ on left",
    "copy v1.0/a to left",
    "copy v1 (conflict).0 to right",
  ])
}

// The new names that keeping both gives, at each of these paths.
fn new_names(trees: FakeTrees, paths: [Str]) -> List<Text> {
  choices = paths.map(path => choice(trees, path, :both_left))
  settlement_for(trees, choices).plan.actions.filter_map(action => {
    if action.step is :rename(_, to, _) { to.join("/") } else { none }
  })
}

test "the mark goes before a file's last dot, unless that begins the name" {
  (name, renamed) = each(
    ("a", "a (conflict)"),
    (".env", ".env (conflict)"),
    (".env.old", ".env (conflict).old"),
    ("a.tar.gz", "a.tar (conflict).gz"),
    ("é.", "é (conflict)."),
  )

  expect new_names(fake("{name}=1", "", "{name}=2"), [name]) == [renamed]
}

test "a new name is the first that no tree has in any spelling" {
  var trees = fake("notes.txt=1", "", "notes.txt=2")
  edit items = match each(Tree.all) {
    :left => trees.left
    :right => trees.right
    :agreed => trees.agreed
  }

  item: Item = each(:file([1]), :folder(none), :unreadable("socket"))
  items[["NOTES (conflict).txt"]] = item
  items[["notes (conflict 3).txt"]] = item
  expect new_names(trees, ["notes.txt"]) == ["notes (conflict 2).txt"]
}

test "an earlier choice takes a name, unless it's refused or in another folder" {
  expect new_names(fake("A=1 a=1 d/ d/a=1", "", "A=2 a=2 d/ d/a=2"), ["A", "a", "d/a"])
    == ["A (conflict)", "a (conflict 2)", "d/a (conflict)"]
  expect new_names(fake("A=1 a=1", "", "A/ A/X=1 A/x=1 a=2"), ["A", "a"]) == ["a (conflict)"]
}

test "a choice for an item that's now ignored is stale" {
  trees = fake("notes.txt=1 .DS_Store=1", "", "notes.txt=2 .DS_Store=2")
  choices = [choice(trees, ".DS_Store", :left), choice(trees, "notes.txt", :left)]
  settled = settlement_for(trees.ignoring(".DS_Store"), choices)
  expect brief(settled.plan.actions) == ["overwrite notes.txt on right"]
  expect settled.plan.conflicts.is_empty() and settled.ignored == [:stale(choices[0].code)]
}

test "a choice doesn't delete a folder that holds something ignored" {
  expect_refused(
    kept_folder.ignoring(each("a", "c")),
    "p",
    :left,
    code => :blocked(code, :holds_ignored(["p"], :right)),
  )
  expect_refused(
    file_and_folder.ignoring("a"),
    "v1.0",
    :left,
    code => :blocked(code, :holds_ignored(["v1.0"], :right)),
  )
}

test "a folder is brought back or renamed without making what's ignored look deleted" {
  (keep, opening, home): (Keep, List<Text>, Text) = each(
    (:right, ["restore p/ on left"], "p"),
    (
      :both_left,
      ["rename p to p (conflict) on right", "make p (conflict)/ on left"],
      "p (conflict)",
    ),
  )

  trees = kept_folder.ignoring("a c")
  expect_settled(trees, "p", keep, opening + ["copy {home}/b to left"])

  synced = after(kept_folder, settlement_for(trees, [choice(trees, "p", keep)]).plan.actions)
  expect brief(plan_for(synced).actions) == ["copy {home}/a to left", "copy {home}/c to left"]
}

test "an item isn't renamed to a name that would be ignored" {
  trees = fake("a=1", "", "a=2")
  expect_refused(
    FakeTrees { ..trees, ignored: ["*conflict*"] },
    "a",
    each(:both_left, :both_right),
    code => :blocked(code, :ignored_name(["a (conflict)"])),
  )
}

test "a new name avoids the spellings of an ignored one" {
  var trees = FakeTrees { ..fake("a=1", "", "a=2"), ignored: ["A (conflict)"] }
  trees.right[["A (conflict)"]] = :file([3])
  expect new_names(trees, ["a"]) == ["a (conflict 2)"]
}

test "a choice puts no new name beside an ignored spelling" {
  expect_refused(
    fake("A=1", "a=1", "a=2").ignoring("A"),
    "a",
    :right,
    code => :refused(code, Clash { path: ["a"], on: :left, rival: "A" }),
  )

  (keep, path) = each((Keep.right, "p/a"), (Keep.both_left, "p (conflict)/a"))
  trees = fake("p=1", "", "p/ p/A=1 p/a=1").ignoring("A")
  expect_refused(trees, "p", keep, code => :refused(code, Clash {
    path: at(path),
    on: :left,
    rival: "A",
  }))
}
