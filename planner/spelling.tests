fn rival(name: Str, among: [Text]) -> Text? {
  var spellings = Spellings()
  for other in among { spellings.add(other) }
  spellings.rival_of(name)
}

test "names clash if they differ only in case, or in how an accent is encoded" {
  (a, b) = each(
    ("readme", "README"),
    ("Été", "éTÉ"),
    ("caf\u{e9}", "cafe\u{301}"),
    ("CAF\u{c9}", "cafe\u{301}"),
    ("straße", "STRASSE"),
    ("οδος", "ΟΔΟΣ"),
    ("\u{212a}elvin", "kelvin"),
  )

  expect rival(a, [a, b]) == b and rival(b, [a, b]) == a
}

test "other names don't clash" {
  expect rival("resume", ["resume", "résumé", "resume ", "resume2"]) is none
}
