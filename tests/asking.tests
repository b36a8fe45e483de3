// Which conflicts get a code, and what a code depends on.

import /foldersync { plan }
import /planner/trees { Tree, Trees }
import ./calls { code_at, expect_listed_once, questions_for }
import ./fake { FakeTrees, fake }

test "four kinds of conflict get a code, and the others are returned without one" {
  trees =
    fake("a=2 c=1 e=1 f? g/", "a=1 b=1 d/", "a=3 b=2 c/ d/ d/x=1 E=1").without_listing(:left, "g")
  asked = questions_for(trees)
  expect asked.map(it => it.conflict) == with Trees = trees { plan().conflicts }
  expect asked.filter(it => it.code is not none).map(it => it.conflict.path[0])
    == ["a", "b", "c", "d"]
  expect asked.size == 8
}

test "the format of a code stays as people have saved it" {
  expect code_at(fake("d/ d/p=1", "", "d/ d/p/ d/p/a=2"), "d/p")
    == "81ed4f60478ab51576a01bef208cc9b1"
}

test "there's no code if any tree has something unreadable inside" {
  (left, agreed, right) = each(
    ("p/ p/q/ p/q/s?", "", "p=1"),
    ("", "p/ p/q/", "p/ p/q/ p/q/s?"),
    ("p=1", "p/ p/q/ p/q/s?", "p=2"),
  )

  expect code_at(fake(left, agreed, right), "p") is none
}

test "there's no code if any tree has a folder there that can't be listed" {
  (trees, tree) = each(
    (fake("p/ p/q/", "", "p=1"), Tree.left),
    (fake("", "p/", "p/ p/q/"), Tree.right),
    (fake("", "p/ p/q/", "p/ p/new=1"), Tree.agreed),
    (fake("p=1", "p/ p/q/", "p=2"), Tree.agreed),
  )

  expect code_at(trees, "p") is not none
  expect code_at(trees.without_listing(tree, each("p", "p/q")), "p") is none
}

test "a code doesn't depend on the record, other paths or folders' fingerprints" {
  folder = "p/ p/q/ p/q/a=1"
  trees = fake("p=1 z=1", each("", "p=2", "p/", "p/ p/q/ p/q/a=2 p/old=1"), "{folder} P=1")
  expect code_at(FakeTrees { ..trees, has_fingerprints: each(false, true) }, "p")
    == code_at(fake("p=1", "", folder), "p")
}

test "any difference in the path or on a side changes the code" {
  folders = [
    "p/", "p/ p/a=", "p/ p/a/", "p/ p/a=1", "p/ p/a=2", "p/ p/A=1", "p/ p/a1=", "p/ p/a/ p/b=1",
    "p/ p/a/ p/a/b=1", "p/ p/a/ p/a/b=2", "p=3",
  ]

  var codes = List<Text?>()
  for folder in folders {
    for other in ["", "p=", "p=1"] {
      codes.push(code_at(fake(other, "p=0", folder), "p"))
      codes.push(code_at(fake(folder, "p=0", other), "p"))
    }
  }

  codes.push(code_at(fake("P=1", "", "P=3"), "P"))
  codes.push(code_at(fake("d/ d/p=1", "", "d/ d/p=3"), "d/p"))
  expect Set.of(codes.filter_map(code => code)).size == codes.size
}

test "asking lists no folder twice" {
  trees = fake("d/ d/x=1 d/y=1", "d/ d/p/ d/p/q/", "d/ d/p/ d/p/q/ d/p/new/ d/x=2 d/y/")
  expect questions_for(trees).count(it => it.code is not none) == 3
  expect_listed_once(trees, :asking)
}

test "an ignored item isn't asked about, and the other codes stay the same" {
  trees = fake("notes.txt=1 .DS_Store=1", "", "notes.txt=2 .DS_Store=2")
  asked = questions_for(trees)
  expect asked.map(it => it.conflict.path[0]) == [".DS_Store", "notes.txt"]
  expect questions_for(trees.ignoring(".DS_Store")) == asked[1..]
}

test "a code leaves out what's ignored, so it's no good in a run that would delete that" {
  trees = fake("p=1", each("", "p/ p/i?"), "p/ p/a=1 {each("p/i=1", "p/i?", "p/i/ p/i/s?")}")
  code = code_at(trees.ignoring("i"), "p")
  expect code == code_at(fake("p=1", "", "p/ p/a=1"), "p")
  expect code != code_at(trees, "p")
}
