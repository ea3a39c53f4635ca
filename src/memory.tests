test "she quotes a line as it was typed" {
  var memory = Memory.new()
  story = memory.keep("Well, NANA fried Plantains", :answer(:cook))
  expect memory.phrase(story)?.text == "Plantains"
  expect memory.passage(story)?.text == "NANA fried Plantains"
}

test "a name that a drop has isn't offered again" {
  var memory = Memory.new()
  first = memory.keep("rain and rain and thunder", :aside)
  expect memory.unused_names(first).size == 2
  expect memory.name_drop(first, memory.unused_names(first)[0]).text == "thunder"

  second = memory.keep("Thunder and hail", :aside)
  expect memory.unused_names(second).map(span => copy memory.quote(second, span).text) == ["hail"]
  expect memory.drop_names().map(name => copy name.text) == ["thunder"]
}
