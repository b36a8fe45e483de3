// Finds the names that a disk which ignores letter case would take for one.

import unicode

// The names that are in use in one folder, on either side.
pub type Spellings { names_by_key: Map<Text, List<Text>> = Map() }

pub fn Spellings.new() -> Spellings { Spellings {} }

// The names that have this key, in the order that they were added.
pub spec fn Spellings.names_with(self, wanted: Text) -> [Text] { @names_by_key.get(wanted) else [] }

pub fn Spellings.add(edit self, name: Str) {
  claim every wanted: Text {
    @names_with(wanted)
      == (old self).names_with(wanted) + if key_of(name) == wanted { [name] } else { [] }
  }

  @names_by_key.get_or_insert(key(name), []).push(name)
}

// Returns the first other name that clashes with this one.
pub fn Spellings.rival_of(self, name: Str) -> Text? {
  claim key_of(name) is some(wanted)
    and result == @names_with(wanted).first_where(other => other != name)

  names = try @names_by_key.get(key(name))
  names.first_where(other => other != name)
}

// Only claims use this. To a proof it's none if `key` doesn't return.
pub fn key_of(name: Str) -> Text? { key(name) }

// This is Unicode's canonical caseless match. It also joins the two ways to encode an accented
// letter, as a Mac's disks do.
pub fn key(name: Str) -> Text {
  if name.is_ascii() { return name.lower_ascii() }
  unicode.nfd(unicode.fold_full(unicode.nfd(name)))
}
