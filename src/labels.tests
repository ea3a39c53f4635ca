fn given(line: Str) -> Str? { ingredient_in(line).map(span => line[span.start..span.end]) }

test "an ingredient can follow polite words, and ends at a comma or with its sentence" {
  opening =
    each("Add", "ADD", "Oh, please add", "Thanks! Could you add", "ummm, Ines, just add", "add:")
  ending = each("", ".", "?", ", my aunt swore by it", "! It is the best thing that there is")
  for thing in [
    "ginger",
    "Smoked  Paprika",
    "one two three four five six",
    "salt & pepper",
    "1.5 spoons of St. John's wort",
    "ginger (fresh)",
    "\"secret\" sauce",
    "pão com queijo",
    "生姜",
  ] {
    expect given("{opening} {thing}{ending}") == thing
  }
}

test "a please at the end isn't part of an ingredient, or one of its six words" {
  ending = each(" please", " PLEASE!", " please please", " (please)", " - please, it's good")
  for thing in ["ginger", "one two three four five six", "ginger (fresh)", "a please and a pea"] {
    expect given("Add {thing}{ending}") == thing
  }
}

test "these give no ingredient" {
  line = each(
    "",
    "Add",
    "Add please",
    "Add one two three four five six seven please",
    "Add, ginger",
    "Add. Ginger",
    "Add one two three four five six seven",
    "Add plum\u{1b}[2Jjam",
    "Add plum\u{fffd}jam",
    "Don't add ginger",
    "Added ginger",
    "We add ginger",
  )
  expect given(line) is none
}

fn named(line: Str) -> Str? { new_name_in(line).map(span => line[span.start..span.end]) }

test "a drop's name is read as an ingredient is" {
  opening = each("Call that one", "CALL  THAT  DROP", "Thanks! Could you call that one:")
  ending = each("", "?", " please", ", it suits him", ". It is the best name that there is")
  for name in ["Bob", "Mr. Whiskers", "one two three four five six", "Bob 2.0", "100% #1", "小汤"] {
    expect named("{opening} {name}{ending}") == name
  }
}

test "these give no name" {
  line = each(
    "Call that",
    "Call that one",
    "Call that one please",
    "Call that one, Bob",
    "Call that one one two three four five six seven",
    "Call that one plum\u{1b}[2Jjam",
    "Call that. One day",
    "Call that one-eyed cat",
    "Call this one Bob",
    "Do not call that one Bob",
    "We call that one Bob",
  )
  expect named(line) is none
}
