test "her answer blows the drops away, and catches none" {
  var visit = opened()
  expect visit.told("What's your father like?").contains("Abel")
  expect visit.cabin.nearest() == 6 and visit.cabin.pouch == 56
  expect visit.told("go on").contains("tea towel")
  expect visit.told("What's the capital of Peru?").contains("I'm sorry, I couldn't follow")
  expect visit.memory.stories.is_empty()
}

test "she can say where all the soup is" {
  var visit = opened()
  for _ in 0..2 { _ = visit.told("What's your father like?") }
  expect visit.told("where's the soup?")
    .contains("56 ml in the pouch. 183 ml in the air. 1 ml on the hatch. That's all 240 of it.")
}

test "she can be asked what she remembers" {
  var visit = opened()
  expect visit.told("what do you remember?").contains("I won't make something up")
  for line in ["I'm Sam", long_story, "we had a lurcher"] { _ = visit.told(line) }
  expect visit.told("Do you remember my gran?")
    .contains("You said “My grandmother made plum dumplings in a blue enamel pot”.\n")
  expect visit.told("what did I tell you?").contains("And “we had a lurcher”.")
  expect visit.told("Do you remember my tuba?").contains("I won't make something up")
  expect visit.told("what are the drops called?").contains("Roll call. “blue enamel pot”.")
  expect visit.told("What's my name?").contains("“Sam”")
}

test "she recalls the part that you ask about" {
  var visit = opened()
  _ = visit.told("My neighbour Mrs. Adeyemi. She made jollof rice")
  expect visit.told("what did I say about jollof?").contains("“She made jollof rice”")
}

test "once the soup is her own, she answers for that pouch and not her father's" {
  var visit = called_again(one_evening())
  expect visit.told("What happened?").contains("The tape was fine")
  expect visit.told("Do you like the soup?").contains("This one's mine, so lower your hopes.")
}

test "if I ask what she means, she asks her question again, and doesn't keep mine" {
  var visit = evening_up_to(1)
  reply = visit.told("What do you mean?")
  expect reply.contains("Any answer will do, or say skip")
  expect reply.contains("Who cooked for you when you were small?")
  expect visit.kept() == [first_evening[0]]
}
