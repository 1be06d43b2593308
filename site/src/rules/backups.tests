import ../sample/foundry
import ./changes { Change, applied, in_style }
import ./family { Family }
import ./helpers {
  acute, characters, enquiry_for, family_of, language_with, picked, report, style_with,
}
import ./language { Language }
import ./language_answers { language_reply }
import ./notation { dotted_circle, is_shown_by_code }
import ./register { Promise }
import ./style { Style }

test "the sample reads back as it was written" {
  expect read(write(foundry.register())) == foundry.register()
}

test "other files are refused" {
  expect read(each("", "\{}", "[]", "hello", `{"families":[]}`)) is none
}

test "a file that breaks the rules is refused" {
  language = language_with("é")
  var style = style_with("e {acute}")
  style.position("é")
  style.record_check(language, report())
  text = write(Register { families: [family_of([style])], languages: [language] })
  expect read(text) is not none
  expect read(text.replace(`"characters":["e",`, `"characters":[`)) is none
  expect read(text.replace(`"seen":["é"]`, `"seen":["é","z"]`)) is none
  expect read(text.replace(`"positioned":{`, `"positioned":{"z":["e"],`)) is none
  expect read(write(Register { languages: [language, language] })) is none
  expect read(write(Register { families: [family_of([style, style])] })) is none
  expect read(write(Register { families: [family_of([]), family_of([])] })) is none
  expect read(text.replace(`"letters":["é"]`, `"letters":["é","é"]`)) is none
}

type Step = paste(u8) | position(Bool) | unposition(Bool) | check(Bool) | ask_for(u8) | forget

// If a register couldn't be read back, the next visit would show the sample in its place.
test "whatever staff have done to a register, it reads back the same" (steps: List<Step>) {
  pieces = ["e", "é", "ɛ", acute, "U+0022", "U+005C", "U+0000", "U+1F600"]
  var language = language_with("é", needs_reader: true)
  var register = Register {
    families: [family_of([style_with("e ɛ {acute}")])],
    languages: [language],
  }

  for step in steps {
    if step is :ask_for(bits) {
      language = language_with("é {picked(["e", "ɛ\u{301}"], bits)}")
    }

    change: Change = match step {
      :paste(bits) => in_style("test", "Regular", :replace(characters(picked(pieces, ~bits))))
      :position(is_e) => in_style("test", "Regular", :position(if is_e { "é" } else { "ɛ\u{301}" }))
      :unposition(is_e) =>
        in_style("test", "Regular", :unposition(if is_e { "é" } else { "ɛ\u{301}" }))
      :check(is_approved) =>
        in_style("test", "Regular", :record_check(language, report(is_approved: is_approved)))
      :ask_for(_) => :save_language(language)
      :forget => :remove_language(language.id)
    }

    register = applied(register, [change]) catch _ { continue }
    expect read(write(register)) == register
  }
}

test "a backup can't have a letter that the page would never ask for" {
  language = Language { id: "odd", name: "Odd", letters: [each("ch", "e\u{301}")] }
  expect read(write(Register { languages: [language] })) is none
}

const ids = ["a", "b", "c", ""]
const names = ["One", "Two", "Three", "ONE", " "]

// The page makes every id, and takes a blank one to mean that nothing is chosen.
test "a backup is opened just when the page could have given its ids and names" (
  picks: [(u8, u8); 2],
) {
  labels = picks.map(((id, name)) => (ids[Int(id) % ids.size], names[Int(name) % names.size]))
  kind = each("language", "family", "style")
  start = Register { families: [family_of([])] }
  var register = copy start, changes = List<Change>()
  for (id, name) in labels {
    if kind == "language" {
      register.languages.push(Language { id, name, letters: ["a"] })
      changes.push(:save_language(Language { id, name, letters: ["a"] }))
    } else if kind == "family" {
      register.families.push(Family { id, name })
      changes.push(:add_family(Family { id, name }))
    } else {
      register.families[0].styles.push(Style(id, name, Set()))
      changes.push(:in_family("test", :add_style(Style(id, name, Set()))))
    }
  }

  var is_possible = labels[0].0 != labels[1].0 and labels.all(it => not it.0.is_empty())
  _ = applied(start, changes) catch _ { is_possible = false }
  expect (read(write(register)) is not none) == is_possible
}

test "any letters that can be typed in can be in a backup" (chars: List<Char>) {
  letters = language_list.read("a {chars.map(char => "{char}").join("")}") catch _ { return }
  register = Register { languages: [Language { id: "any", name: "Any", letters }] }
  expect read(write(register)) == register
}

// Earlier versions let any of these be typed in, so they mustn't depend on what can be typed today.
test "a backup opens with any character as a letter, and with an accent on any that's visible" {
  accent = each("", acute)
  var letters = Set<Letter>()
  for code in 0..0x10000 {
    char = Char.of(u32(code)) else continue

    // These are the scripts with thousands of letters, which are all alike.
    if 0x3400 <= code < 0xD7A0 { continue }
    if accent.is_empty() or not (is_shown_by_code(char) or "{char}" == dotted_circle) {
      letters.add(unicode.nfc("{char}{accent}"))
    }
  }

  register = Register {
    languages: [Language { id: "all", name: "All", letters: letters.into_list() }],
  }

  expect read(write(register)) == register
}

test "a backup from before there were enquiries opens with none" {
  earlier =
    `{"coverage_register":{"families":[],"languages":[{"id":"a","name":"A","letters":["a"]}]}}`
  expect read(earlier)
    == Register { languages: [Language { id: "a", name: "A", letters: ["a"] }], enquiries: [] }
}

test "a duplicate from before rejections were marked as inherited keeps its verdict and wording" {
  earlier = read(
    `{"coverage_register":{"families":[{"id":"f","name":"F","styles":[{"id":"s","name":"Copy","is_included":true,"characters":["a"],"positioned":{},"checks":{"a":{"report":{"reader":"Ana","date":"2026-07-09","is_approved":false},"seen":[]}}}]}],"languages":[{"id":"a","name":"A","letters":["a"]}]}}`
  ) else panic("it can't be read")
  expect language_reply(earlier.families[0], earlier.languages[0]).lines() == [
    "No. F doesn't support A in any style.",
    "Copy: A native reader turned it down on 2026-07-09.",
  ]
}

test "a backup can't have an enquiry that the page would refuse" {
  longest = "ə".repeat(20_000)
  sound = Register {
    languages: [language_with("a")],
    enquiries: [enquiry_for(["Testish"], text: longest)],
  }

  expect read(write(sound)) == sound
  expect read(write(sound).replace(longest, "{longest}a")) is none
  other = each(
    enquiry_for(["Testish"]),
    enquiry_for(["Testish"], name: "SIGNS"),
    enquiry_for(["Gone"], name: "Other"),
    enquiry_for([], text: " ", name: "Other"),
  )
  expect read(write(Register { ..sound, enquiries: sound.enquiries + [other] })) is none
}

test "a backup can have a broken promise, but none of a family or to an enquiry that it lacks" {
  (family, enquiry) = (each("test", "gone"), each("Signs", "gone"))
  register = Register {
    families: [family_of([])],
    enquiries: [enquiry_for([], text: "a")],
    promises: Set.of([Promise { family, enquiry }]),
  }

  expect read(write(register))
    == if family == "gone" or enquiry == "gone" { none } else { register }
}
