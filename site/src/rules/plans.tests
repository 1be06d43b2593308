import ../sample/foundry
import ./additions { shortfall }
import ./helpers { family_of, language_with, style_with }

test "one language that's unlocked counts for more than any that would wait for a reader" {
  family = family_of([style_with("a")])
  languages: List<Language> = [
    language_with("r", name: "Read", needs_reader: true),
    language_with("r", name: "Read too", needs_reader: true),
    language_with("b", name: "Plain"),
  ]

  plans = best_plans(family, shortfall(family, languages))
  expect plans[0].unlocks.map(it => it.name) == ["Plain"] and plans[0].readies.is_empty()
  expect plans[1].unlocks.size == 1 and plans[1].readies.map(it => it.name) == ["Read", "Read too"]
  expect plans[11] == plans[1]
}

test "the search finishes for every family in the sample" {
  sample = foundry.register()
  for family in sample.families {
    expect best_plans(family, shortfall(family, sample.languages)).all(plan => plan.is_best)
  }
}
