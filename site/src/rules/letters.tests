test "a letter can be built from its base and each run of its accents" {
  expect combinations("é") == [["e", "\u{301}"]]
  expect combinations("ẹ\u{301}") == [["ẹ", "\u{301}"], ["e", "\u{323}", "\u{301}"]]
  expect combinations("ế") == [["ê", "\u{301}"], ["e", "\u{302}", "\u{301}"]]
  expect combinations("ɛ\u{303}") == [["ɛ", "\u{303}"]]
}

test "a letter with no separate accent has no combination" {
  letter = each("a", "ø", "ł", "ß", "한")
  expect combinations(letter).is_empty()
}

test "capitals are added once, and only where there is one" {
  expect with_capitals(["é", "ß", "É", "¿"]) == ["é", "É", "ß", "¿"]
  expect with_capitals(["ẹ\u{301}", "ა"]) == ["ẹ\u{301}", "Ẹ\u{301}", "ა"]
}
