fn names_in(line: Str) -> Text {
  names(line).map(span => line[span.start..span.end]).join("/")
}

fn passage_in(line: Str) -> Text {
  span = passage(line) else return ""
  "{line[span.start..span.end]}"
}

test "names are the things in a line, with the most vivid first" {
  expect names_in("My grandmother made plum dumplings in a blue enamel pot")
    == "blue enamel pot/plum dumplings/My grandmother"
  expect names_in("Dad burned toast and made mashed potatoes") == "mashed potatoes/Dad/toast"
  expect names_in("we usually visited Aunt Bea") == "Aunt Bea"
}

test "a painful word isn't a name" { expect names_in("My mum died of cancer") == "My mum" }

test "a line with no things in it is its own name" {
  expect names_in("she was always there") == "she was always there"
  expect names_in("...") == ""
}

test "a passage is one clause" {
  expect passage_in("Well, she kept a tin of buttons, I think.") == "she kept a tin of buttons"
  expect passage_in(
    "we got up before it was light and he fried green tomatoes for us while we sat there and yawned"
  ) == "he fried green tomatoes for us"
}

test "every line with a word has a name, and no quote holds a control character" (line: Text) {
  expect names(line).is_empty() == words_in(line).is_empty()
  expect not names_in(line).has_controls() and not passage_in(line).has_controls()
}

expect names_in("We had eels. Do you like pickled walnuts?") == "eels"

expect names_in("tinned sardines, while the football results were on")
  .starts_with("tinned sardines")

expect names_in("a box that I've been dragging") == "box"
expect names_in("it was Mrs. Okafor") == "Mrs. Okafor"
