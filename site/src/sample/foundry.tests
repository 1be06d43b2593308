import ../rules/letters { with_capitals }

test "the sample has just the two wrong claims that it means to" {
  failing = register().failing_claims().map(it => "{it.family} {it.language}")
  expect failing == ["halden romanian", "marlin serbian"]
}

test "a Western font supports the Western languages, apart from Dutch and its j́" {
  sample = register()
  expect sample.supported_by(sample.families[2]).map(it => it.name) == [
    "Afrikaans", "Albanian", "Basque", "Catalan", "Danish", "English", "Estonian", "Faroese",
    "Finnish", "French", "German", "Icelandic", "Irish", "Italian", "Norwegian", "Portuguese",
    "Spanish", "Swahili", "Swedish",
  ]
}

test "the alphabets have the right number of small letters and capitals" {
  (name, size) = each(
    ("english", 52),
    ("russian", 66),
    ("serbian", 60),
    ("ukrainian", 67),
    ("belarusian", 65),
    ("kazakh", 84),
    ("vietnamese", 186),
  )
  expect register().language(name)?.letters.size == size
}

test "no language in the sample has a capital left to add" {
  for language in register().languages {
    expect with_capitals(language.letters) == language.letters
  }
}
