// Whether the page keeps up, in a register of the size that the foundry expects. Each run of each
// test should take under 30 seconds. Some are allowed longer here, since tests share the machine,
// and slow/speed.sh holds them all to 30 by running them alone.
import test_tabs { BrowserTab, css }
import ./rules/enquiry { Enquiry, Prose }
import ./rules/family { Family }
import ./rules/helpers { characters, language_with, report }
import ./rules/register { Promise, Register }
import ./rules/style { Style }
import ./views/helpers as page_helpers { open_with }

with test_tabs

// Twenty families of 12 styles with 352 characters each, and 400 languages of 68 letters. Each
// family advertises the first 266, and lacks just the last letter of the others. Only the first
// needs ß, and one in 40 needs a reader.
fn large_register() -> Register {
  languages = List.filled_by(400, at => {
    first = 0x100 + at % 140
    last = if at == 0 { "ß" } else if at < 266 { "é" } else { "ж" }
    language_with(
      "a-z A-Z U+{first.hex(4)}-{(first + 14).hex(4)} {last}",
      name: "Language {at.zero_pad(3)}",
      needs_reader: at % 40 == 1,
    )
  })

  list = characters("U+0020-007E U+00A0-01A0")
  styles = List.filled_by(12, at => {
    var style = Style("{at}", "Style {at}", list)
    for language in languages {
      if language.needs_reader { style.record_check(language, report()) }
    }

    style
  })

  advertised = Set.of(languages[..266].map(it => it.id))
  families =
    List.filled_by(20, at => Family { id: "{at}", name: "Family {at}", styles, advertised })
  Register { families, languages }
}

// Adds 100 enquiries, each with 2,000 characters of text, the first language and 29 others. Each
// has a promise, which holds, of one of the first `families_promised` families from Family 7 on.
fn with_enquiries(take register: Register, families_promised: Int) -> Register {
  letters = characters("a-z U+00C0-017F").keys()
  for at in 0..100 {
    words = List.filled_by(2000, n => if n % 7 == 6 {
      " "
    } else {
      letters[(n * n + at) % letters.size][..]
    })

    languages =
      Set.of(List.filled_by(30, n => register.languages[if n == 0 { 0 } else { at + n }].id))
    register.enquiries.push(Enquiry {
      id: "{at}",
      name: "Enquiry {at}",
      languages,
      text: Prose(words.join("")),
    })

    register.promises.add(Promise {
      family: "{(7 + at % families_promised) % 20}",
      enquiry: "{at}",
    })
  }

  register
}

fn open_large(address: Str, families_promised: Int = 20) -> BrowserTab {
  open_with(with_enquiries(large_register(), families_promised), address)
}

// A typist would take 30 seconds over this, at 60 words a minute. So a test that runs out of time
// has found a form that can't keep up.
const typing = "a b c d e f g h i j k l m n o ".repeat(5)

test "a large register's style is renamed and its list retyped, and Save shows what would break" {
  set_time_limit(30s)
  tab = open_large("/families/7?tab=styles")
  saved = tab.stored(:local, "register")
  tab.click("Edit Style 11")
  tab.type("Name", "")
  tab.paste("Name", "{typing}z")
  expect tab.texts(css(".preview")) == ["This breaks no advertised claim."]
  tab.type("Character list", "U+0020-007E U+00A0-00DE U+00E0-01A0")
  expect tab.texts(css(".broken li"))
    == ["Language 000 in Family 7 {typing}z: Missing ß."]
      + [0, 20, 40, 60, 80].map(n => "Enquiry {n} was promised Family 7 {typing}z: Missing ß.")
  expect tab.stored(:local, "register") == saved
    and tab.texts(css("dialog footer button")) == ["Cancel", "Save anyway"]
  tab.click("Save anyway")
  tab.click("Families")
  expect tab.texts(css(".claims.danger")) == ["Wrongly advertised: Language 000"]
}

test "every form keeps up with a typist in a large register" {
  set_time_limit(60s)
  (address, clicks, field) = each(
    ("/", "Add a family", "Name"),
    ("/families/7?tab=styles", "More for this family|Rename…", "Name"),
    ("/families/7?tab=styles", "Add a style", "Character list"),
    ("/families/7?tab=styles", "Edit Style 11", "Name"),
    ("/families/7?tab=styles", "Edit Style 11", "Character list"),
    ("/families/7?tab=styles", "Duplicate Style 11", "Name"),
    ("/families/7?tab=characters", "Add characters", "New characters"),
    (
      "/families/7?tab=readers",
      "Language 001 in Style 11: Approved|It needs work",
      "Reader's name",
    ),
    ("/families/7/edition", "ß U+00DF", "Name"),
    ("/enquiries", "Add an enquiry", "Name"),
    ("/enquiries/3", "Edit", "Name"),
    ("/enquiries/3", "Edit", "Their text"),
    ("/languages", "Edit Language 000", "Name"),
    ("/languages", "Edit Language 000", "Letters that it needs"),
  )
  tab = open_large(address)
  for target in clicks.split('|') { tab.click(target) }
  if clicks == "Add a style" { tab.type("Name", "Thin") }
  if clicks == "Add an enquiry" { tab.paste("Their text", "ab ".repeat(666)) }
  tab.type(field, typing)
  expect tab.value(field) == typing and tab.count(css(".preview")) == 1
}

test "a form keeps up while it would break a hundred promises, and names each" {
  set_time_limit(30s)
  (address, form) =
    each(("/families/7?tab=styles", "Edit Style 11"), ("/languages", "Edit Language 000"))
  tab = open_large(address, families_promised: 1)
  tab.click(form)
  tab.type(css("dialog textarea"), "ж {typing[..60]}")
  expect tab.texts(css(".failing-promises b")) == List.filled_by(100, at => "Enquiry {at}")
}

// It's opened ten times, and the foundry allows two seconds for each.
test "an enquiry's answers appear promptly in a large register" {
  set_time_limit(90s)
  var register = with_enquiries(large_register(), 20)
  register.enquiries[3].text = Prose("aж ".repeat(666))
  tab = open_with(register, "/enquiries/3")
  for _ in 0..10 {
    tab.click("Enquiries")
    tab.click("Enquiry 3")
    expect tab.texts(css(".verdict")) == List.filled(20, Text("No."))
  }

  expect tab.count(css(".remedy")) == 3
  tab.click("Details of Family 9")
  expect tab.texts(css(".offer[aria-label='Family 9'] .remedy li")).first() == "Style 0: Draw ж"
}
