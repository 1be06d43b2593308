import ./helpers { acute, family_of, language_with, picked, report, style_with }

fn described(addition: Addition) -> Text { "{addition.work.verb} {addition.letters().join(" ")}" }

test "a letter and its capital are one addition, in just the styles that lack them" {
  family = family_of([style_with("a Ș"), style_with("a", name: "Italic")])
  found = shortfall(family, [language_with("a ș Ș")])
  expect found.additions.map(it => described(it)) == ["Draw ș Ș"]
  expect found.additions[0].jobs.keys() == [("Regular", "ș"), ("Italic", "ș"), ("Italic", "Ș")]
}

test "a combination needs its missing parts drawn, and then positioning" {
  yoruba = [language_with("ẹ{acute}")]
  expect shortfall(family_of([style_with("e")]), yoruba).additions.map(it => described(it))
    == ["Draw ẹ", "Draw {acute}", "Position ẹ{acute}"]
  expect shortfall(family_of([style_with("e \u{323}")]), yoruba).additions.map(it => described(it))
    == ["Draw {acute}", "Position ẹ{acute}"]
  expect shortfall(family_of([style_with("ẹ {acute}")]), yoruba).additions.map(it => described(it))
    == ["Position ẹ{acute}"]
}

test "the ranking goes by what's unlocked, then by what's readied, then by what's brought nearer" {
  languages: List<Language> = [
    language_with("x y z", name: "Far"),
    language_with("p z", name: "Near"),
    language_with("r", name: "Read", needs_reader: true),
    language_with("r", name: "Read too", needs_reader: true),
    language_with("b", name: "One"),
    language_with("c", name: "Two"),
    language_with("a c", name: "Three"),
  ]

  ranking = shortfall(family_of([style_with("a")]), languages).ranking()
  expect ranking.map(it => it.addition.letters()[0]) == ["c", "b", "r", "z", "p", "x", "y"]
  expect ranking[0].unlocks == ["Two", "Three"]
  expect ranking[2].unlocks.is_empty() and ranking[2].readies == ["Read", "Read too"]
  expect ranking[3].helps == [("Near", 1), ("Far", 2)]
}

const pieces = ["e", "E", "é", "ẹ", "ɛ", "\u{301}", "\u{323}"]
const wanted = ["e", "E", "é", "É", "ẹ", "ẹ\u{301}", "Ẹ\u{301}", "ɛ\u{301}"]

test "the ranking's forecasts come true, and a gap's additions close it" (
  regular: u8,
  italic: u8,
  alphabets: [u8; 4],
) {
  family = family_of([
    style_with(picked(pieces, regular)),
    style_with(picked(pieces, italic), name: "Italic"),
  ])
  languages = alphabets
    .filter(bits => bits > 0)
    .map(bits => language_with(picked(wanted, bits), name: "{bits}"))
  found = shortfall(family, languages)
  for gap in found.gaps {
    expect with_additions(family, gap.needs.map(at => found.additions[at])).supports(gap.language)
  }

  for entry in found.ranking() {
    after = with_additions(family, [entry.addition])
    expect entry.unlocks
      == languages.filter(it => after.supports(it) and not family.supports(it)).map(it => it.name)
  }
}

test "the ranking lists only what included styles lack, and keeps readers' languages apart" (
  lists: [u8; 3],
  alphabets: [(u8, Bool); 4],
  reports: List<(u8, u8, Bool)>,
) {
  var family =
    family_of(List.filled_by(3, at => style_with(picked(pieces, lists[at]), name: "{at}")))
  family.styles[1].is_included = false
  languages = alphabets
    .filter(it => it.0 > 0)
    .map(
      ((bits, needs_reader)) => language_with(
        picked(wanted, bits),
        name: "{bits}",
        needs_reader: needs_reader,
      )
    )
  for (style_at, language_at, is_approved) in reports {
    language = languages.get(Int(language_at) % 4) else continue
    edit style = family.styles[Int(style_at) % 3]
    style.record_check(language, report(is_approved: is_approved))
  }

  awaited = languages.filter(
    it => it.needs_reader or family.included().any(style => style.review(it) == :rejected)
  )
  for entry in shortfall(family, languages).ranking() {
    for (id, letter) in entry.addition.jobs {
      expect family.included().any(style => style.id == id and not style.can_set(letter))
    }

    after = with_additions(family, [entry.addition])
    completed_languages = languages.filter(
      it => after.included().all(style => style.covers(it))
        and not family.included().all(style => style.covers(it))
    )

    expect entry.unlocks == completed_languages.filter(it => not awaited.has(it)).map(it => it.name)
    expect entry.readies == completed_languages.filter(it => awaited.has(it)).map(it => it.name)
  }
}

test "recording additions does the listed work, in the listed styles, and nothing else" {
  list = "e g {acute} \u{303}"
  family = family_of([style_with(list), style_with(list, name: "Italic")])
  after = with_additions(family, [
    Addition { id: "draw", work: :draw, jobs: Set.of([("Italic", "ɛ")]) },
    Addition {
      id: "position",
      work: :position,
      jobs: Set.of([("Regular", "ɛ{acute}"), ("Italic", "ɛ{acute}")]),
    },
  ])

  // Regular still lacks ɛ, so there's nothing there to position the accent on.
  expect after.styles[0] == family.styles[0]
  expect after.styles[1].characters.difference(family.styles[1].characters).keys() == ["ɛ"]
  expect after.styles[1].positioned.keys() == ["ɛ{acute}"]
}
