fn given(line: Str) -> Str? { ingredient_in(line).map(span => line[span.start..span.end]) }

test "an ingredient can follow polite words, and ends at a comma or with its sentence" {
  opening =
    each("Add", "ADD", "Oh, please add", "Thanks! Could you add", "ummm, Ines, just add", "add:")
  ending = each("", ".", "?", ", my aunt swore by it", "! It is the best thing that there is")
  for thing in [
    "ginger",
    "Smoked  Paprika",
    "one two three four five six",
    "salt & pepper",
    "1.5 spoons of St. John's wort",
    "ginger (fresh)",
    "\"secret\" sauce",
    "pão com queijo",
    "生姜",
  ] {
    expect given("{opening} {thing}{ending}") == thing
  }
}

test "a please at the end isn't part of an ingredient, or one of its six words" {
  ending = each(" please", " PLEASE!", " please please", " (please)", " - please, it's good")
  for thing in ["ginger", "one two three four five six", "ginger (fresh)", "a please and a pea"] {
    expect given("Add {thing}{ending}") == thing
  }
}

test "these give no ingredient" {
  line = each(
    "",
    "Add",
    "Add please",
    "Add one two three four five six seven please",
    "Add, ginger",
    "Add. Ginger",
    "Add one two three four five six seven",
    "Add plum\u{1b}[2Jjam",
    "Add plum\u{fffd}jam",
    "Don't add ginger",
    "Added ginger",
    "We add ginger",
  )
  expect given(line) is none
}
