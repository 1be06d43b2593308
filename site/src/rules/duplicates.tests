import ./helpers { family_of, style_with }

fn suggested(names: [Text]) -> Text {
  name_for_duplicate(family_of(names.map(name => style_with("a", name: name))), "Black")
}

test "the suggested name is the first that's free, whatever the others' case" {
  expect suggested(["Black"]) == "Black copy"
  expect suggested(["Black", "Black copy 2"]) == "Black copy"
  expect suggested(["Black copy 3", "Black", "BLACK COPY"]) == "Black copy 2"
  expect suggested(["Black", "Black copy", "black Copy 2"]) == "Black copy 3"
}
