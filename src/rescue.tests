test "a long answer lands drops, and each is named from it" {
  var visit = opened()
  reply = visit.told("{long_story} all summer")
  expect visit.cabin.drop_count() == 4
  expect visit.names() == ["blue enamel pot", "plum dumplings"]
  expect reply.contains("“blue enamel pot”") and reply.contains("“plum dumplings”")
}

test "she numbers a pouch's drops as she catches them, counting those that are nameless" {
  visit = evening_up_to(3).after("forget the cat/{first_evening[3..].join("/")}")
  expect visit.memory.stories.filter_map(story => story.first_drop) == [1, 5, 7]
  expect visit.cabin.catch_count() == 8

  next = called_again(visit).after(second_evening[0])
  expect next.memory.stories.filter_map(story => story.first_drop) == [1]
}

test "a short answer lands nothing, and she asks for more" {
  var visit = opened()
  expect visit.told("rain").contains("Who cooked for you when you were small?")
  expect visit.told("my nan").contains("What did they make?")
  expect visit.cabin.drop_count() == 6
  expect visit.told("toast").contains("window")
}

test "the same word, over and over, still clears the air" {
  var visit = opened()
  for _ in 0..31 { _ = visit.told("rain") }
  expect visit.cabin.drop_count() == 0 and visit.names().size == 6
}

test "she listens to a story before she answers the question at its end" {
  var visit = opened()
  _ = visit.told("rain")
  reply = visit.told("{long_story}. What about you?")
  expect reply.contains("“blue enamel pot”") and reply.contains("ferry boots")
}

test "she listens to a story about miso soup, or one with a who in it" {
  var visit = opened()
  _ = visit.told(
    each(
      "My mum made miso soup every morning with tofu",
      "My dad, who did all the cooking, made plum dumplings on Sundays",
    )
  )
  expect visit.cabin.pouch == 78 and visit.cabin.drop_count() == 5
}

test "talk of home makes her homesick, and it passes" {
  var visit = opened()
  expect visit.mood.feeling == :flustered
  expect visit.told("we lived by the sea").contains("Water that lies flat")
  expect visit.mood.feeling == :homesick
  for _ in 0..3 { _ = visit.told("") }
  expect visit.mood.feeling == :steady
}

test "she's gentle with grief, whatever else is in the story" {
  var visit = opened()
  reply = visit.told("My gran made the best pancakes, but she died last spring")
  expect reply.contains("I'm sorry") and reply.contains("if I may") and not reply.contains("“died")
}

test "she admits it when a story is beyond her" {
  var visit = opened()
  expect visit.told("I collect discontinued modular synthesizers from Osaka")
    .contains("I may not have followed all of that")
}

test "a question can be skipped" {
  var visit = opened()
  _ = visit.told("rain")
  expect visit.told("I'd rather not say").contains("nearest window")
}

test "she repeats a question once before she tries another" {
  var visit = opened()
  for expected in ["Who cooked", "Who cooked", "nearest window"] {
    for _ in 0..2 { _ = visit.told("how are you?") }
    expect visit.told("how are you?").contains(expected)
  }
}

test "she asks for a story within three lines of any idle talk" (picks: List<u8>) {
  idle = [
    "",
    "help",
    "asdfgh",
    "haha",
    "catch it",
    "yes",
    "go on",
    "Will you forget me?",
    "forget it",
  ]
  questions = Prompt.all.map(prompt => prompt.details().question.words().list().join(" "))
  var visit = opened(), unasked = 0
  for pick in picks {
    reply = visit.told(idle[pick % idle.size])
    unasked = if questions.any(question => reply.contains(question)) { 0 } else { unasked + 1 }
    expect unasked < 3
  }
}

test "she doesn't ask who cooked if you've just said" {
  var visit = opened()
  expect visit.told("My dad always cooked on Sundays").contains("nearest window")
}
