// The three trees, and how a folder is read from them.

part proofs/trees

import ./scene {
  Place, Scene, are_faults_at, can_list, children, fault_at, fits_listings, is_among_children,
  name_of,
}
import ./world { World, are_all_rows, are_true_rows, has_row, is_possible, item_at, row_at }

// One of the two folders that are kept in sync.
pub type Side = left | right

// What can be listed: a side, or the record of the sides' last agreement.
pub type Tree = left | right | agreed

// The names that lead from a tree's root to an item. The root itself has none.
pub type TreePath = List<Text>

// Bytes that stand for an item's contents, such as a hash. Equal fingerprints have to mean equal
// contents, whichever trees they come from.
pub type Fingerprint = List<u8>

// What a name in a folder stands for.
pub type Item =
  | file(Fingerprint)
  // The fingerprint covers all that the folder holds, at any depth. Leave it out if it isn't known.
  // A folder that has the same one in all three trees isn't listed.
  | folder(Fingerprint?)
  // Something that the tool can't read or doesn't sync, with the reason. It's never touched.
  | unreadable(Text)

// A name in a folder, spelled exactly as the tree spells it.
pub data Entry { name: Text, item: Item }

// The tool's answer about one folder.
pub type Listing =
  // Everything that's directly in the folder, in any order.
  | entries(List<Entry>)
  // Why the folder couldn't be listed, or could only be listed in part.
  | failed(Text)

// The planner's only way to see the trees.
pub port Trees {
  // Lists one folder. It's only asked for a root, or for a folder that an earlier listing of the
  // same tree named, and at most once for each in one call of the library.
  list(tree: Tree, folder: [Text]) -> Listing
}

// What went wrong in each tree, if anything did.
pub data Faults { left: Text? = none, right: Text? = none, agreed: Text? = none }

// What the three trees have at one path.
pub data Row { left: Item?, right: Item?, agreed: Item? }

pub type Contents = rows(List<(Text, Row)>) | unlisted(Faults)

pub table Side.other(self) -> Side {
  :left  => :right
  :right => :left
}

pub fn Row.on(self, side: Side) -> Item? {
  if side is :left { @left } else { @right }
}

pub fn Row.is_on_a_side(self) -> Bool { @left is not none or @right is not none }

// Lists a folder in each tree that `row` says has it, and lines up what's inside, in order of name.
// If any of those listings fails there are no rows, so a caller can't mistake that for emptiness.
pub fn read_folder(path: [Text], row: Row) -> Contents {
  claim every world: World {
    if is_possible(world) and row == row_at(world, path) and result is :rows(rows) {
      are_true_rows(world, path, rows) and are_all_rows(world, path, rows)
    }
  }

  claim every scene: Scene {
    if fits_listings(scene) and row == row_at(scene.world, path) {
      match result {
        :rows(rows) => can_list(scene, path) and are_rows_in(scene.world, Place { path }, rows)
        :unlisted(faults) => not can_list(scene, path) and are_faults_at(scene, path, faults)
      }
    }
  }

  left = read_items(:left, path, row.left)
  right = read_items(:right, path, row.right)
  agreed = read_items(:agreed, path, row.agreed)
  if left is :items(on_left) and right is :items(on_right) and agreed is :items(in_record) {
    prove every world: World {
      if is_possible(world) and row == row_at(world, path) {
        every name: Text { on_left.get(name) == item_at(world, :left, path + [name]) }
      }
    }

    prove every world: World {
      if is_possible(world) and row == row_at(world, path) {
        every name: Text { on_right.get(name) == item_at(world, :right, path + [name]) }
      }
    }

    prove every world: World {
      if is_possible(world) and row == row_at(world, path) {
        every name: Text {
          in_record.get(name) == item_at(world, :agreed, path + [name])
        }
      }
    }

    rows = line_up(on_left, on_right, in_record)
    prove every scene: Scene {
      if fits_listings(scene) and row == row_at(scene.world, path) {
        are_rows_in(scene.world, Place { path }, rows)
      }
    } by {
      prove every name: Text {
        on_left.get(name) == item_at(scene.world, :left, path + [name])
      }

      prove every name: Text {
        on_right.get(name) == item_at(scene.world, :right, path + [name])
      }

      prove every name: Text {
        in_record.get(name) == item_at(scene.world, :agreed, path + [name])
      }

      rows_have_the_names(scene.world, Place { path }, rows)
    }

    return :rows(rows)
  }

  :unlisted(Faults { left: left.problem(), right: right.problem(), agreed: agreed.problem() })
}

// The rows are for these places in the folder, in this order.
pub spec fn are_rows_of(folder: Place, rows: [(Text, Row)], places: [Place]) -> Bool {
  rows.size == places.size
    and every at, place in places { place.path == folder.path + [rows[at].0] }
}

pub spec fn are_rows_in(world: World, folder: Place, rows: [(Text, Row)]) -> Bool {
  are_true_rows(world, folder.path, rows) and are_rows_of(folder, rows, children(world, folder))
}

type Items = Map<Text, Item>
type Reading = items(Items) | fault(Text)

fn Reading.problem(self) -> Text? {
  if self is :fault(why) { why } else { none }
}

fn read_items(tree: Tree, path: [Text], item: Item?) -> Reading {
  claim every world: World {
    if is_possible(world) and item == item_at(world, tree, path) and result is :items(items) {
      every name: Text { items.get(name) == item_at(world, tree, path + [name]) }
    }
  }

  claim every scene: Scene {
    if fits_listings(scene) and item == item_at(scene.world, tree, path) {
      result.problem() == fault_at(scene, tree, path)
        and if result is :items(items) {
          every name: Text { items.get(name) == item_at(scene.world, tree, path + [name]) }
        } else {
          true
        }
    }
  }

  if item is not some(:folder(_)) { return :items(Map()) }

  match take Trees.list(tree, path) {
    :entries(entries) => index_by_name(entries)
    :failed(why) => :fault(why)
  }
}

// Why these entries count as a failed listing, if they do. Only claims use this.
pub fn flaw_in(entries: [Entry]) -> Text? { index_by_name(copy entries).problem() }

// A listing with a bad name or a repeated one can't be trusted, and so counts as failed.
fn index_by_name(take entries: List<Entry>) -> Reading {
  claim if result is :items(items) {
    every entry in old entries { items.get(entry.name) == entry.item } and every name, _ in items {
      any entry in old entries { entry.name == name }
    }
  }

  claim (result is :items(_)) == are_valid(old entries)

  entries.sort_by(entry => entry.name[..])  // So the fault doesn't depend on the listing's order.
  prove are_valid(entries) == are_valid(old entries) by {
    permutation_distinct(entries, old entries, entry => entry.name)
  }

  var items = Items()
  for at, entry in entries {
    invariant are_valid(entries[..at])
    invariant every earlier in entries[..at] { items.get(earlier.name) == earlier.item }
    invariant every name, _ in items {
      any i in 0..at { entries[i].name == name }
    }

    if not is_plain_name(entry.name) { return :fault("it has the invalid name \"{entry.name}\"") }
    if items.has(entry.name) { return :fault("it has the name \"{entry.name}\" twice") }
    items[entry.name] = entry.item
  }

  :items(items)
}

// An action on any other name could reach outside its folder.
fn is_plain_name(name: Str) -> Bool {
  name != "" and name != "." and name != ".." and not name.has('/') and not name.has(0)
}

fn line_up(left: Items, right: Items, agreed: Items) -> List<(Text, Row)> {
  claim every (name, row) in result {
    row == Row { left: left.get(name), right: right.get(name), agreed: agreed.get(name) }
  }

  claim every name: Text {
    if left.has(name) or right.has(name) or agreed.has(name) {
      any (listed, _) in result { listed == name }
    }
  }

  claim every (_, row) in result { row != Row { left: none, right: none, agreed: none } }
  claim every j in 0..result.size {
    every i in 0..j { result[i].0 < result[j].0 }
  }

  var names = left.keys()
  names.append(right.keys().filter(name => not left.has(name)))
  names.append(agreed.keys().filter(name => not left.has(name) and not right.has(name)))
  prove every j in 0..names.size {
    every i in 0..j { names[i] != names[j] }
  }

  names.sort()
  prove every j in 0..names.size {
    every i in 0..j { names[i] != names[j] }
  }

  prove names.strictly_sorted((a, b) => a < b)
  names.map(name => {
    (name, Row { left: left.get(name), right: right.get(name), agreed: agreed.get(name) })
  })
}
