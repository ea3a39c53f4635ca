test "she quotes a line as it was typed" {
  var memory = Memory.new()
  story = memory.keep("Well, NANA fried Plantains", :answer(:cook))
  expect memory.phrase(story)?.text == "Plantains"
  expect memory.passage(story)?.text == "NANA fried Plantains"
}

test "a name that a drop has isn't offered again" {
  var memory = Memory.new()
  first = memory.keep("rain and rain and thunder", :aside)
  expect memory.unused_names(first).size == 2
  expect memory.name_drop(first, memory.unused_names(first)[0], 1).text == "thunder"

  second = memory.keep("Thunder and hail", :aside)
  expect memory.unused_names(second).map(span => copy memory.quote(second, span).text) == ["hail"]
  expect memory.drop_names().map(name => copy name.text) == ["thunder"]
}

test "an older logbook's drops get their numbers only if none is nameless" {
  var memory = Memory {
    stories: [
      Story { text: "rain and hail", occasion: :aside, drop_names: ["rain", "hail"] },
      Story { text: "sleet", occasion: :aside },
      Story { text: "fog", occasion: :aside, drop_names: ["fog"] },
    ],
  }

  memory.number_older_drops(4)
  expect memory.stories.all(story => story.first_drop is none)
  memory.number_older_drops(3)
  expect memory.stories.map(story => story.first_drop) == [1, none, 3]
}
