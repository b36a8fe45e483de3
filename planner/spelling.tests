fn rival(name: Str, among: [Text]) -> Text? {
  var spellings = Spellings()
  for other in among { spellings.add(other) }
  spellings.rival_of(name)
}

test "names clash if they differ only in case, or in how an accent is encoded" {
  (a, b) = each(
    ("readme", "README"),
    ("Été", "éTÉ"),
    ("caf\u{e9}", "cafe\u{301}"),
    ("CAF\u{c9}", "cafe\u{301}"),
    ("straße", "STRASSE"),
    ("οδος", "ΟΔΟΣ"),
    ("\u{212a}elvin", "kelvin"),
  )

  expect rival(a, [a, b]) == b and rival(b, [a, b]) == a
}

test "other names don't clash" {
  expect rival("resume", ["resume", "résumé", "resume ", "resume2"]) is none
}

// Unicode's match keeps the dotless i apart from its capital, and NOTES.md makes that a rule.
test "every letter clashes with its capital and its small form, but for the dotless i" {
  var missed = List<Text>()
  for code in 0..=0x1ffff {  // No later plane has letters with case.
    char = Char.of(u32(code)) else continue
    name = "{char}"
    for other in [unicode.upper(name), unicode.lower(name)] {
      if other != name and rival(name, [name, other]) is none { missed.push(name) }
    }
  }

  expect missed == ["\u{131}"]
}
