fn text_of(reply: [Line]) -> Text {
  reply
    .map(line => match line {
      :speech(text) | :action(text) | :note(text) => copy text
    })
    .join("\n")
}

fn opened() -> Visit {
  var visit = Visit.new()
  _ = visit.open()
  visit
}

fn Visit.told(edit self, line: Str) -> Text { text_of(@hear(line)) }

fn Visit.names(self) -> List<Text> { @memory.drop_names().map(name => copy name.text) }

const long_story = """
  My grandmother made plum dumplings in a blue enamel pot and we ate them out on the back steps
  """

test "a long answer lands drops, and each is named from it" {
  var visit = opened()
  reply = visit.told("{long_story} all summer")
  expect visit.cabin.drop_count() == 4
  expect visit.names() == ["blue enamel pot", "plum dumplings"]
  expect reply.contains("“blue enamel pot”") and reply.contains("“plum dumplings”")
}

test "a short answer lands nothing, and she asks for more" {
  var visit = opened()
  expect visit.told("rain").contains("Who cooked for you when you were small?")
  expect visit.told("my nan").contains("What did they make?")
  expect visit.cabin.drop_count() == 6
  expect visit.told("toast").contains("window")
}

test "when she can't follow she says so, keeps nothing, and soon asks for a story" {
  var visit = opened()
  expect visit.told("asdfgh").contains("I'm sorry, I couldn't follow")
  expect visit.told("我奶奶做饺子").contains("I'm sorry, I couldn't follow")
  expect visit.told("").contains("Who cooked for you")
  expect visit.memory.stories.is_empty() and visit.cabin.air == Cabin.burst(0).air
}

test "the same word, over and over, still clears the air" {
  var visit = opened()
  for _ in 0..31 { _ = visit.told("rain") }
  expect visit.cabin.drop_count() == 0 and visit.names().size == 6
}
