// Lists of small trees. A test takes every mix of three from one list, for the sides and the
// record.

pub const nested_folders: List<Text> = [
  "", "a=1", "a=2", "a?", "a/", "a/ a/x=1", "a/ a/x=2", "a/ a/x?", "a/ a/x/", "a/ a/x/ a/x/y=1",
  "a/ a/x/ a/x/y=2",
]

pub const two_spellings: List<Text> =
  ["", "a=1", "a=2", "a/ a/x=1", "a/ a/x=2"].flat_map(lower => beside_upper(lower))

fn beside_upper(lower: Str) -> List<Text> { ["{lower}", "{lower} A=1", "{lower} A/"] }

pub const three_spellings: List<Text> = [
  "", "ss=1", "ß=1", "SS/", "ss=1 ß=1", "ss/ ß=2", "ss=1 SS/", "ss=1 ß=1 SS/",
]

pub const nested_spellings: List<Text> = [
  "", "a=1", "A=1", "a/ a/x=1", "a/ a/X=1", "A/ A/x=1", "a/ a/x/ a/x/y=1", "a=1 A=1", "a/ A=1",
  "a/ a/x=1 A/",
]

// These two are for choices, so they have three versions of a file, which can all differ.
pub const nested_disputes: List<Text> = [
  "",
  "a=1",
  "a=2",
  "a=3",
  "a/",
  "a/ a/x=1",
  "a/ a/x=2",
  "a/ a/x?",
  "a/ a/x=1 a/y/ a/y/z=1",
  "a/ a/X=1 a/x=1",
]

pub const spelled_disputes: List<Text> = [
  "", "a=1", "a=2", "A=1", "a=1 A=1", "a=2 A=2", "a=3 A/", "a/ A=3",
]
