import ../sample/foundry
import ./additions { shortfall }
import ./helpers { acute, family_of, language_with, picked, report, style_with }

test "one language that's unlocked counts for more than any that would wait for a reader" {
  family = family_of([style_with("a")])
  languages: List<Language> = [
    language_with("r", name: "Read", needs_reader: true),
    language_with("r", name: "Read too", needs_reader: true),
    language_with("b", name: "Plain"),
  ]

  plans = best_plans(family, shortfall(family, languages))
  expect plans[0].unlocks.map(it => it.name) == ["Plain"] and plans[0].readies.is_empty()
  expect plans[1].unlocks.size == 1 and plans[1].readies.map(it => it.name) == ["Read", "Read too"]
  expect plans[11] == plans[1]
}

test "the search finishes for every family in the sample" {
  sample = foundry.register()
  for family in sample.families {
    expect best_plans(family, shortfall(family, sample.languages)).all(plan => plan.is_best)
  }
}

// The first is listed as needing ẹ. The dot that the second needs would do instead, so three
// additions unlock both, where the search counts four.
test "a plan isn't called the best if another letter's parts offer a shortcut" {
  family = family_of([style_with("e ɛ {acute}")])
  dotted = language_with("ɛ\u{323}", name: "Dotted")
  plans = best_plans(family, shortfall(family, [language_with("ẹ{acute}"), dotted]))
  expect plans[2].unlocks.size == 1 and not plans[2].is_best

  // It's no shortcut for a language that needs ẹ itself, or if nothing lists the dot.
  expect best_plans(family, shortfall(family, [language_with("ẹ ẹ{acute}"), dotted]))[2].is_best
  expect best_plans(family, shortfall(family, [language_with("ẹ{acute}")]))[2].is_best
}

// Some of these can be built in two ways, and share their parts.
const pieces = ["e", "ẹ", "ɛ", "\u{301}", "\u{323}"]
const wanted = ["e", "ẹ", "ẹ\u{301}", "ɛ\u{301}", "ɛ\u{323}"]

test "when a plan is called the best, no other choice of additions unlocks more" (
  regular: u8,
  italic: u8,
  alphabets: [(u8, u8, Bool); 4],
) {
  family = family_of([
    style_with(picked(pieces, regular)),
    style_with(picked(pieces, italic), name: "Italic"),
  ])
  var languages = List<Language>()
  for at, (bits, mask, needs_reader) in alphabets {
    list = picked(wanted, bits & (mask | 4))
    if not list.is_empty() {
      languages.push(language_with(list, name: "{at}", needs_reader: needs_reader and at == 0))
    }
  }

  short = shortfall(family, languages)
  plans = best_plans(family, short)
  for at, plan in plans { expect plan.additions.size <= at + 1 }
  for bits in 1..(1 << short.additions.size) {
    var chosen = List<Addition>()
    for at, addition in short.additions {
      if (bits >> at) & 1 == 1 { chosen.push(addition) }
    }

    after = with_additions(family, chosen)
    unlocked = languages.count(it => after.supports(it) and not family.supports(it))
    plan = plans[chosen.size - 1]
    expect not plan.is_best or unlocked <= plan.unlocks.size
  }
}

test "neither a plan nor the ranking counts a language that a reader has turned down" {
  disliked = ["Disliked", "Disliked too"].map(name => language_with("r", name: name))
  var family = family_of([style_with("a"), style_with("a r", name: "Italic")])
  for language in disliked {
    family.styles[1].record_check(language, report(is_approved: false))
  }

  short = shortfall(family, disliked + [language_with("b", name: "Plain")])
  plans = best_plans(family, short)
  expect plans[0].unlocks.map(it => it.name) == ["Plain"] and plans[0].is_best
  expect plans[1].unlocks.size == 1 and plans[1].readies == disliked
  expect short.ranking().map(it => (it.unlocks.join(", "), it.readies.join(", ")))
    == [("Plain", ""), ("", "Disliked, Disliked too")]
}
