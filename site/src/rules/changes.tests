import ./additions { shortfall }
import ./helpers { acute, characters, enquiry_for, family_of, language_with, report, style_with }
import ./register { Claim }
import ./style { Duplicate }

// The family is advertised for Plain, Accented and Wishful, and has never supported Wishful.
fn example() -> Register {
  styles = [style_with("a b c e {acute}"), style_with("a b c é", name: "Italic")]
  var family = family_of(styles, advertised: ["Plain", "Accented", "Wishful"])
  family.styles[0].position("é")
  languages: List<Language> = [
    language_with("a é", name: "Accented"),
    language_with("a b", name: "Plain"),
    language_with("c", name: "Unadvertised"),
    language_with("a z", name: "Wishful"),
  ]

  Register { families: [family], languages }
}

fn broken_by(change: Change) -> List<Text> {
  newly_failing(example(), applied(example(), [change])).map(it => it.language)
}

test "a deletion breaks the advertised claims that rest on it" {
  expect example().failing_claims() == [Claim { family: "test", language: "Wishful" }]
  expect broken_by(in_style("test", "Italic", :remove(characters("a")))) == ["Accented", "Plain"]
  expect broken_by(in_style("test", "Italic", :remove(characters("c")))).is_empty()
  expect broken_by(in_style("test", "Regular", :remove(characters(acute)))) == ["Accented"]
}

test "other changes can break a claim too" {
  expect broken_by(in_style("test", "Regular", :unposition("é"))) == ["Accented"]
  expect broken_by(in_style("test", "Italic", :replace(characters("a é")))) == ["Plain"]
  expect broken_by(:in_family("test", :add_style(style_with("a b", name: "Bold")))) == ["Accented"]
  expect broken_by(:save_language(language_with("a b", name: "Plain", needs_reader: true)))
    == ["Plain"]
}

test "pasting a longer list keeps what was recorded about the old one" {
  expect broken_by(in_style("test", "Regular", :replace(characters("a b e z {acute}")))).is_empty()
}

test "pasting a list that drops é, and keeps its parts, doesn't position them" {
  pasted = in_style("test", "Italic", :replace(characters("a b c e {acute}")))
  expect applied(example(), [pasted]).families[0].styles[1].positioned.is_empty()
  expect broken_by(pasted) == ["Accented"]
}

test "positioning needs its parts, and a check needs its letters" {
  expect applied(example(), [in_style("test", "Italic", :position("é"))]) fails Refusal.lacks_parts
  expect applied(example(), [
    in_style("test", "Italic", :record_check(language_with("a z", name: "Wishful"), report())),
  ]) fails Refusal.lacks_letters
}

test "a removed language takes its claims and checks with it" {
  checked =
    in_style("test", "Regular", :record_check(language_with("a b", name: "Plain"), report()))
  after = applied(example(), [checked, :remove_language("Plain")])
  expect after.language("Plain") is none and not after.families[0].advertised.has("Plain")
  expect after.families[0].styles[0].checks.is_empty()
}

test "names can't be blank, or differ only by case" {
  expect applied(example(), [:in_family("test", :rename(" "))]) fails Refusal.no_name
  expect applied(example(), [
    in_style("test", "Italic", :rename("regular")),
  ]) fails Refusal.name_taken("Regular")
  expect applied(example(), [
    :add_family(Family { id: "new", name: "TEST sans" }),
  ]) fails Refusal.name_taken(_)
  expect applied(example(), [
    :save_language(language_with("a", name: "plain")),
  ]) fails Refusal.name_taken(_)
  expect applied(example(), [:in_family("test", :rename("TEST Sans"))]).families[0].name
    == "TEST Sans"
}

test "a change to something that has gone is refused" {
  expect applied(example(), [
    :remove_family("test"), :in_family("test", :rename("A")),
  ]) fails Refusal.gone
  expect applied(example(), [in_style("test", "Bold", :include(true))]) fails Refusal.gone
  expect applied(example(), [:in_family("test", :advertise("Unknown"))]) fails Refusal.gone
}

test "languages are kept in alphabetical order" {
  after = applied(example(), [:save_language(language_with("a", name: "éwé"))])
  expect after.languages.map(it => it.name)
    == ["Accented", "éwé", "Plain", "Unadvertised", "Wishful"]
}

test "a plan that draws a letter which has since been positioned and approved breaks that claim" {
  language = language_with("é", needs_reader: true)
  family = family_of([style_with("e {acute}")], advertised: ["Testish"])
  plan = Change.in_family("test", :make_additions(shortfall(family, [language]).additions))
  approved = applied(Register { families: [family], languages: [language] }, [
    in_style("test", "Regular", :position("é")),
    in_style("test", "Regular", :record_check(language, report())),
  ])

  expect newly_failing(approved, applied(approved, [plan])).map(it => it.language) == ["Testish"]
}

test "an enquiry needs a name of its own, and a letter or one of the register's languages" {
  start = applied(example(), [:save_enquiry(enquiry_for(["Plain"]))])
  expect applied(start, [:save_enquiry(enquiry_for(["Plain"], name: " "))]) fails Refusal.no_name
  expect applied(start, [
    :save_enquiry(enquiry_for(["Plain"], name: "SIGNS")),
  ]) fails Refusal.name_taken("Signs")
  expect applied(start, [
    :save_enquiry(enquiry_for([], text: " \n\u{200B}")),
  ]) fails Refusal.asks_nothing
  expect applied(start, [:save_enquiry(enquiry_for(["Plain", "Unknown"]))]) fails Refusal.gone
  expect applied(start, [:save_enquiry(enquiry_for([], text: "½"))]).enquiries
    == [enquiry_for([], text: "½")]
}

test "a language can't be deleted until no enquiry lists it" {
  start = applied(example(), [
    :save_enquiry(enquiry_for(["Plain"])),
    :save_enquiry(enquiry_for(["Wishful"], name: "Other")),
    :save_enquiry(enquiry_for(["Wishful", "Plain"], name: "Menus")),
  ])

  expect applied(start, [:remove_language("Plain")]) fails Refusal.listed_by(["Menus", "Signs"])
  after =
    applied(start, [:remove_enquiry("Menus"), :remove_enquiry("Signs"), :remove_language("Plain")])
  expect after.language("Plain") is none and after.enquiries.map(it => it.name) == ["Other"]
}

fn duplicating(source: Str, name: Str = "Bold") -> Change {
  :in_family("test", :duplicate_style(source, Duplicate { id: "Bold", name, is_included: true }))
}

test "a duplicate comes last, with its source's characters as they are by then" {
  before = applied(example(), [in_style("test", "Italic", :add(characters("z")))])
  expect applied(before, [duplicating("Italic")]).families[0].styles
    == before.families[0].styles + [style_with("a b c é z", name: "Bold")]
}

test "a duplicate needs a name of its own, and a source that's still there" {
  expect applied(example(), [duplicating("Italic", name: " ")]) fails Refusal.no_name
  expect applied(example(), [duplicating("Italic", name: "italic")]) fails Refusal.name_taken(
    "Italic"
  )
  expect applied(example(), [duplicating("Thin")]) fails Refusal.gone
}

test "a duplicate has its source's rejections, but not its positioning or its approvals" {
  (read, disliked) =
    (language_with("a", name: "Read", needs_reader: true), language_with("b", name: "Disliked"))
  [source, _, made] = applied(example(), [
    in_style("test", "Regular", :record_check(read, report())),
    in_style("test", "Regular", :record_check(disliked, report(is_approved: false))),
    duplicating("Regular"),
  ]).families[0].styles else panic("there are three styles")

  expect source.can_set("é") and not made.can_set("é")
  expect source.review(read) == :approved and made.review(read) == :unchecked
  expect source.review(disliked) == :rejected and made.review(disliked) == :rejected
  expect broken_by(duplicating("Regular")) == ["Accented"]
}
