const folder: Item = :folder(none)
const everywhere = Row { left: folder, right: folder, agreed: folder }

fn file(version: u8) -> Item { :file([version]) }

fn files(names: [Text], version: u8) -> Listing {
  :entries(names.map(name => Entry { name, item: file(version) }))
}

type Answers { left: Listing, right: Listing, agreed: Listing }

Answers is Trees {
  fn list(self, tree: Tree, _folder: [Text]) -> Listing {
    match tree {
      :left => @left
      :right => @right
      :agreed => @agreed
    }
  }
}

test "three listings are lined up in order of name" {
  with Trees = Answers {
    left: files(["c", "b"], 1),
    right: files(["b"], 2),
    agreed: files(["c", "a"], 3),
  } {
    expect read_folder([], everywhere) == :rows([
      ("a", Row { left: none, right: none, agreed: file(3) }),
      ("b", Row { left: file(1), right: file(2), agreed: none }),
      ("c", Row { left: file(1), right: none, agreed: file(3) }),
    ])
  }
}

test "a tree that has no folder at the path isn't asked" {
  with Trees = Answers {
    left: files(["a"], 1),
    right: :failed("asked"),
    agreed: :failed("asked"),
  } {
    expect read_folder(["new"], Row { left: folder, right: file(2), agreed: none })
      == :rows([("a", Row { left: file(1), right: none, agreed: none })])
  }
}

test "failed listings give their reasons, and no rows" {
  with Trees = Answers {
    left: files(["a"], 1),
    right: :failed("denied"),
    agreed: :failed("lost"),
  } {
    expect read_folder([], everywhere) == :unlisted(Faults { right: "denied", agreed: "lost" })
  }
}

test "a name that could reach outside its folder fails the listing" {
  name: Text = each("", ".", "..", "a/b", "/", "a\0")
  expect index_by_name([Entry { name, item: file(1) }])
    == :fault("it has the invalid name \"{name}\"")
}

test "other odd names are accepted" {
  name: Text = each("...", " ", ".hidden", "a\\b", "two\nlines", "日本")
  expect index_by_name([Entry { name, item: file(1) }]) is :items(_)
}

test "a repeated name fails the listing, with the same reason in any order" {
  names: List<Text> = each(["a", "a", "b", "b"], ["b", "b", "a", "a"])
  expect index_by_name(names.map(name => Entry { name, item: folder }))
    == :fault("it has the name \"a\" twice")
}
