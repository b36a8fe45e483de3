fn is_match(pattern: Str, name: Str) -> Bool { Patterns([pattern]).matches(name) }

test "a star stands for any run of characters, in a whole name" {
  expect is_match("*.tmp", each("a.tmp", ".tmp", "a.tmp.tmp", "é\n.tmp"))
  expect not is_match("*.tmp", each("a.tmpx", "b.TMP"))
  expect is_match("~$*", "~$report.docx")
  expect is_match("a*a", "aa") and not is_match("a*a", "a")
}

test "every other character stands for exactly itself" {
  (pattern, other) = each(
    ("a?", "ab"),
    ("[a]", "a"),
    (`\a`, "a"),
    (`a\`, "a"),
    (`{a,b}`, "a"),
    ("!a", "b"),
    ("a ", "a"),
    ("\u{e9}", "e\u{301}"),
  )

  expect is_match(pattern, pattern) and not is_match(pattern, other)
}

test "many stars take no time" {
  expect not is_match(each("*a*a*a*a*a*a*a*a*a*a*b", "*a*a*a*a*a*a*a*a*a*a*b*"), "a".repeat(250))
}

test "a pattern that's empty or holds a slash is an error" {
  bad: Text = each("", "/", "build/out", "build/")
  expect Patterns(["a", bad]) fails BadPattern { .. }
  expect "{BadPattern { pattern: "a/\n" }}"
    == `the pattern "a/\u{a}" is for a single name, so it can't be empty or hold a /`
}

test "a name is ignored if any pattern matches it, in any order and with any repeats" {
  given: List<Text> = each(["*.o", "b"], ["b", "*.o"], ["b", "*.o", "b"])
  expect ["a.o", "b", "c"].map(name => Patterns(given).matches(name)) == [true, true, false]
}

// Tries every run that a star could stand for.
fn matches_slowly(pattern: [Char], name: [Char]) -> Bool {
  first = pattern.first() else return name.is_empty()
  if first != '*' {
    return name.first() == first and matches_slowly(pattern[1..], name[1..])
  }

  matches_slowly(pattern[1..], name) or (not name.is_empty() and matches_slowly(pattern, name[1..]))
}

fn words_up_to(length: Int) -> List<Text> {
  if length == 0 { return [] }
  shorter = [""] + words_up_to(length - 1)
  ["a", "é", "*", "?", `\`].flat_map(letter => shorter.map(rest => "{letter}{rest}"))
}

test "every short pattern matches just the names that a plain matcher says" {
  names = words_up_to(4)
  for pattern in words_up_to(5) {
    (patterns, letters) = (Patterns([pattern]), pattern.char_list())
    for name in names {
      expect patterns.matches(name) == matches_slowly(letters, name.char_list())
    }
  }
}
