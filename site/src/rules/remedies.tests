import ./changes { Change, in_style }
import ./helpers { acute, family_of, language_with, picked, report, style_with }
import ./letters { Letter }
import ./offers { enquiry_verdict }
import ./prose { letters_in }
import ./style { Style }

fn lines_for(style: Style, languages: [Language], text: Str) -> List<Text> {
  family = family_of([style])
  remedy(family, Needs { languages, letters: letters_in(text) }).lines(family)
}

test "a letter with a character of its own is drawn, and any other is built from the fewest new parts" {
  expect lines_for(style_with("e {acute}"), [], "é ẹ{acute}")
    == ["Regular: Draw é ẹ", "Regular: Position ẹ{acute}", "No reader is needed."]
}

test "there's no budget, and no capital is added" {
  expect lines_for(style_with("a"), [], "abcdefghijklmnopqrst")[0]
    == "Regular: Draw b c d e f g h i j k l m n o p q r s t"
}

test "a letter that's positioned and approved isn't drawn as a part of another" {
  language = language_with("ẹ", needs_reader: true)
  var style = style_with("e U+0323")
  style.position("ẹ")
  style.record_check(language, report())
  expect lines_for(style, [language], "ẹ{acute}")
    == ["Regular: Draw ◌{acute}", "Regular: Position ẹ{acute}", "No reader is needed."]
}

const pieces = ["a", "e", "é", "ẹ", "ɛ", acute, "\u{323}", "한"]
const spellings = ["a", "é", "ẹ", "ẹ\u{301}", "ɛ\u{301}", "\u{301}", "\u{301}\u{323}", "한\u{301}"]

test "the work and then the approvals get a yes, and none of either is to spare" (
  lists: [u8; 3],
  asked: [u8; 3],
  reports: [u8; 3],
) {
  languages: List<Language> = [
    language_with("a {picked(spellings[..5], asked[0])}", name: "Free"),
    language_with("a {picked(spellings[..5], asked[1])}", name: "Read", needs_reader: true),
  ]

  family = family_of(List.filled_by(3, at => {
    var style = style_with(picked(pieces, ~lists[at]), name: "S{at}")
    bits = reports[at]
    if bits & 1 == 0 {
      for letter in spellings { style.position(Letter(letter)) }
    }

    if bits & 2 == 0 {
      style.record_check(languages[0], report(is_approved: bits & 4 == 0))
    }

    if bits & 8 == 0 {
      style.record_check(languages[1], report(is_approved: bits & 16 == 0))
    }

    style.is_included = at == 0 or bits & 32 == 0
    style
  }))

  needs = Needs { languages, letters: letters_in(picked(spellings, asked[2])) }
  found = remedy(family, needs)
  for addition in found.additions {
    for (id, letter) in addition.jobs {
      style = family.included().first_where(it => it.id == id) else panic("it isn't included")
      expect not style.characters.has(letter)
        and (addition.work == :draw or not style.can_set(letter))
    }
  }

  done = applied(Register { families: [family], languages }, [
    :in_family("test", :make_additions(found.additions)),
  ])
  expect needs.lacking_in(done.families[0]).is_empty()

  var approvals = List<Change>()
  for approval in found.approvals {
    language = done.language(approval.language) else panic("it wasn't asked about")
    for id in approval.styles {
      approvals.push(in_style("test", id, :record_check(language, report())))
    }
  }

  expect enquiry_verdict(applied(done, approvals).families[0], needs) == :yes
  for skipped in approvals {
    expect enquiry_verdict(applied(done, approvals.filter(it => it != skipped)).families[0], needs)
      != :yes
  }
}
