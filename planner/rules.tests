const first: Item = :file([1])
const second: Item = :file([2])
const third: Item = :file([3])
const folder: Item = :folder(none)

// The agreed item comes between the sides.
fn verdict(left: Item?, agreed: Item?, right: Item?) -> Verdict {
  decide(Row { left, right, agreed })
}

test "a change on one side is carried to the other" {
  expect verdict(first, none, none) == :perform(:copy_file(:right, [1], none))
  expect verdict(first, first, second) == :perform(:copy_file(:left, [2], some([1])))
  expect verdict(none, first, first) == :perform(:delete_file(:right, [1]))
  expect verdict(none, none, folder) == :enter([:make_folder(:left)])
  expect verdict(folder, folder, none) == :remove_folder(:left, none)
}

test "a file and a folder replace each other if the other side is as agreed" {
  expect verdict(folder, first, first) == :enter([:delete_file(:right, [1]), :make_folder(:right)])
  expect verdict(first, folder, folder) == :remove_folder(:right, some([1]))
}

test "the same change on both sides only updates the record" {
  expect verdict(second, each(none, some(first), some(folder)), second)
    == :perform(:record_file([2]))
  expect verdict(none, each(first, folder), none) == :perform(:forget)
  expect verdict(folder, each(none, some(first)), folder) == :enter([:record_folder])
}

test "an unchanged file is left, and a folder is looked into" {
  expect verdict(first, first, first) == :leave
  expect verdict(folder, folder, folder) == :enter([])
}

test "different changes need a person" {
  expect verdict(second, each(none, some(first), some(folder)), third) == :ask(:different_files)
  expect verdict(none, first, each(second, folder)) == :ask(:deleted_and_changed(:left))
  expect verdict(first, folder, none) == :ask(:deleted_and_changed(:right))
  expect verdict(second, each(none, some(first)), folder) == :ask(:file_and_folder(:left))
  expect verdict(folder, none, first) == :ask(:file_and_folder(:right))
}

test "nothing is decided about a name that's unreadable in any tree" {
  other = each(none, some(first), some(folder))
  socket: Item = :unreadable("socket")
  expect verdict(socket, other, other) == :ask(:unreadable(Faults { left: "socket" }))
  expect verdict(other, socket, other) == :ask(:unreadable(Faults { agreed: "socket" }))
  expect verdict(none, other, socket) == :ask(:unreadable(Faults { right: "socket" }))
}
