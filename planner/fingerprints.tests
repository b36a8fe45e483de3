import codec

const file = Entry { name: "a", item: :file([1]) }
const folder = Entry { name: "d", item: :folder(some([2])) }

test "the formats stay as tools have saved them" {
  expect codec.hex(of_file("abc"))
    == "ba7816bf8f01cfea414140de5dae2223b00361a396177a9cb410ff61f20015ad"
  expect codec.hex(of_folder([file, folder]) else panic("no fingerprint"))
    == "779f79b3582564f29b6d2204c73b98fc75ed3ac7e92d8cc71fded492f2d46956"
}

test "the order of the entries doesn't matter" {
  expect of_folder([file, folder]) == of_folder([folder, file])
}

test "a name, a kind and a version each count" {
  other = each(
    Entry { name: "A", item: :file([1]) },
    Entry { name: "a", item: :folder(some([1])) },
    Entry { name: "a", item: :file([2]) },
  )

  expect of_folder([other]) != of_folder([file])
}

test "a folder with anything unknown in it has no fingerprint" {
  expect of_folder([file, Entry { name: "b", item: :unreadable("denied") }]) is none
  expect of_folder([file, Entry { name: "b", item: :folder(none) }]) is none
}
