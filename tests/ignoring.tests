// The plans that patterns give, case by case. The fake panics if it has to list what's ignored.

import /foldersync { plan_ignoring }
import /planner/patterns { Patterns }
import /planner/plans { Conflict, Plan, Reason }
import /planner/trees { Trees }
import ./calls { plan_for }
import ./fake { at, brief, fake }
import ./tool { after }

fn just_a_conflict(path: Str, reason: Reason) -> Plan {
  Plan { conflicts: [Conflict { path: at(path), reason }] }
}

test "an ignored file is no conflict, until the pattern is left out" {
  trees = fake("docs/ docs/a=1 docs/.DS_Store=1", "docs/", "docs/ docs/.DS_Store=2")
  planned = plan_for(trees.ignoring(".DS_Store"))
  expect brief(planned.actions) == ["copy docs/a to right"] and planned.conflicts.is_empty()

  synced = after(trees, planned.actions)
  expect plan_for(synced.ignoring(".DS_Store")) == Plan {}
  expect plan_for(synced) == just_a_conflict("docs/.DS_Store", :different_files)
}

test "a new folder is copied without what's ignored, which isn't even listed" {
  modules = "app/node_modules/ app/node_modules/x/ app/node_modules/x/y=1"
  trees = fake("app/ app/main.c=1 app/main.o=1 {modules} app/obj/ app/obj/b.o=1", "", "")
  given: List<Text> = each(["*.o", "node_modules"], ["node_modules", "*.o"])
  with Trees = trees {
    planned = plan_ignoring(Patterns(given))
    expect brief(planned.actions)
      == ["make app/ on right", "copy app/main.c to right", "make app/obj/ on right"]
    expect Trees.list.calls.all(call => not call.args.folder.has("node_modules"))
    with Trees = after(trees, planned.actions) { expect plan_ignoring(Patterns(given)) == Plan {} }
  }
}

test "what was synced before stays in the record" {
  trees = fake("b.log=1", "a.log=1 b.log=1 c.log=1", "a.log=1 b.log=2")
  with Trees = trees { expect plan_ignoring(Patterns(["*.log"])) == Plan {} }
  expect brief(plan_for(trees).actions)
    == ["delete a.log on right", "forget c.log", "overwrite b.log on left"]
}

const kinds: List<Text> = ["", "i=1", "i=2", "i?", "i/ i/x=1"]

test "an item is ignored whatever each tree has there" {
  expect plan_for(fake(each(kinds), each(kinds), each(kinds)).ignoring("i")) == Plan {}
}

test "a lone star ignores everything but the roots" {
  trees = fake("a=1", "b=1", "c/")
  with Trees = trees { expect plan_ignoring(Patterns(["*"])) == Plan {} }

  failing = trees.without_listing(:left, "")
  with Trees = failing { expect plan_ignoring(Patterns(["*"])) == plan_for(failing) }
}

test "an ignored item keeps a deleted or replaced folder, even if it's as agreed" {
  (left, is_replaced) = each(("", false), ("d=1", true))
  folder = "d/ d/a=1 d/e/"
  (recorded, item) = (each("", "d/e/i=1", "d/e/i/"), each("d/e/i=1", "d/e/i/", "d/e/i?"))
  expect plan_for(fake(left, "{folder} {recorded}", "{folder} {item}").ignoring("i"))
    == just_a_conflict("d", :folder_kept(:left, is_replaced, [:ignored(at("d/e/i"))]))
}

test "one that only the record has doesn't" {
  trees = fake("", "d/ d/a=1 {each("d/i=1", "d/i/", "d/i?")}", "d/ d/a=1").ignoring("i")
  expect brief(plan_for(trees).actions) == ["delete d/a on right", "delete d/ on right"]
}

test "a new name isn't copied beside an ignored spelling that either side has" {
  (left, right) = each(("a.TMP=1", "a.tmp=2"), ("a.TMP=1 a.tmp=2", ""))
  expect plan_for(fake(left, each("", "a.tmp=2"), right).ignoring("a.tmp"))
    == just_a_conflict("a.TMP", :case_clash(:left, "a.tmp"))
}

test "an ignored spelling that only the record has isn't in the way" {
  expect brief(plan_for(fake("A=1", "a=1", "").ignoring("a")).actions) == ["copy A to right"]
}
