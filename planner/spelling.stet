// Finds the names that a disk which ignores letter case would take for one.

import unicode

// The names that are in use in one folder, on either side.
pub type Spellings { names_by_key: Map<Text, List<Text>> = Map() }

pub fn Spellings.new() -> Spellings { Spellings {} }

pub fn Spellings.add(edit self, name: Str) { @names_by_key.get_or_insert(key(name), []).push(name) }

// Returns the first other name that clashes with this one.
pub fn Spellings.rival_of(self, name: Str) -> Text? {
  names = try @names_by_key.get(key(name))
  names.first_where(other => other != name)
}

// This is Unicode's canonical caseless match. It also joins the two ways to encode an accented
// letter, as a Mac's disks do.
fn key(name: Str) -> Text {
  if name.is_ascii() { return name.lower_ascii() }
  unicode.nfd(unicode.fold_full(unicode.nfd(name)))
}
