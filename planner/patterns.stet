// Says which names are left out of a sync.

import glob
import ./plans { printable }

// Patterns for the names to ignore. In each, `*` stands for any run of characters, even none, and
// every other character stands for exactly itself.
pub type Patterns { wildcards: List<Text> }

pub const no_patterns = Patterns { wildcards: [] }

// No name could match this, since it's empty or holds a `/`.
pub data BadPattern { pattern: Text }

pub BadPattern is Shown {
  fn text(self) -> Text {
    "the pattern \"{printable(@pattern)}\" is for a single name, so it can't be empty or hold a /"
  }
}

export fn Patterns.new(patterns: [Text]) -> Patterns fails BadPattern {
  claim fails == patterns.any(pattern => pattern.is_empty() or pattern.has('/'))

  for pattern in patterns {
    if pattern.is_empty() or pattern.has('/') { fail BadPattern { pattern } }
  }

  Patterns { wildcards: patterns.map(pattern => to_wildcard(pattern)) }
}

// Whether any of the patterns matches the whole name.
export fn Patterns.matches(self, name: Str) -> Bool {
  claim never panics
  claim terminates

  @wildcards.any(wildcard => glob.matches_wildcard(wildcard, name))
}

// No name on the path is ignored.
pub spec fn Patterns.allows(self, path: [Text]) -> Bool {
  every name in path { not @matches(name) }
}

// glob would give these two characters a meaning.
fn to_wildcard(pattern: Str) -> Text { pattern.replace(`\`, `\\`).replace("?", `\?`) }
