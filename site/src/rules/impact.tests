import ./changes { applied, in_style }
import ./helpers { characters, family_of, language_with, style_with }

fn example() -> Register {
  styles = [style_with("a b"), style_with("a b", name: "Italic"), style_with("a b", name: "Bold")]
  languages: List<Language> = [
    language_with("a", name: "Advertised"),
    language_with("c", name: "Next"),
    language_with("a b", name: "Quiet"),
  ]

  Register { families: [family_of(styles, advertised: ["Advertised"])], languages }
}

test "a change's broken claims, quiet losses and gains are told apart" {
  swaps = ["Regular", "Italic", "Bold"].map(id => in_style("test", id, :replace(characters("c"))))
  found = impact(example(), applied(example(), swaps))
  expect found.broken.map(it => (it.language, it.why))
    == [("Advertised", "Regular, Italic and Bold: Missing a.")]
  expect found.lost == ["Quiet"] and found.gained == ["Next"]
}

test "a change to a language names the families that it affects" {
  after = applied(example(), [:save_language(language_with("b", name: "Next"))])
  expect impact(example(), after) == Impact { broken: [], lost: [], gained: ["Test Sans"] }
}
