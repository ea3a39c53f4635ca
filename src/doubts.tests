// Which lines she carries out, which she's unsure of, and which are only stories.

// ---- Where an order can stand

// So a test that finds one of `orders` stopped has found that the words around it stopped it.
test "by itself, each order takes something back, and no doubtful one does" {
  before = confided()
  for order in orders {
    expect (order, before.after(order).kept().has(daniel)) == (order, false)
  }

  for order in doubtful_orders { expect_unsure(before, order) }
}

test "an order is carried out after any polite or filler words, and in any part of a line" {
  lead_in = each(
    "Please",
    "Oops",
    "whoops sorry",
    "Hmm...",
    "hmmmm",
    "ummm ok so",
    "uh oh",
    "argh no wait",
    "ugh",
    "er",
    "ah yes",
    "my bad",
    "on second thoughts",
    "you know what",
    "I'm sorry",
    "thanks",
    "by the way",
    "seriously",
    "Could you",
    "Ines would you kindly",
    "I want you to",
    "I'd really like you to",
    "if you don't mind",
    "That was private.",
    "That was private,",
    "That was private but",
    "That was \"private\",",
    "That was private, so",
    "That was private, and please",
    "Don't forget Biscuit, but",
    "Keep Biscuit.",
  )
  before = confided()
  for order in orders_about_daniel {
    expect_daniel_gone_without_trace(before, "{lead_in} {order}")
  }
}

test "a request is heard with an accent for its apostrophe" {
  expect_daniel_gone_without_trace(confided(), "don´t mention Daniel")
}

test "an order in the middle of a sentence has to be given again" {
  var visit = confided()
  line = "Sorry that was private forget about Daniel"
  expect_unsure(visit, line)
  for each_line in [line, "forget that"] { _ = visit.told(each_line) }
  expect visit.kept() == [biscuit]
}

test "an order that's buried in a sentence is neither carried out nor kept" {
  lead_in = each("Sorry that was private", "wrong person so please", "that was silly could you")
  before = confided()
  for order in order_shapes { expect_unsure(before, "{lead_in} {order}") }
}

// ---- Talk that only sounds like an order

test "a question about forgetting removes nothing, and she says so" {
  line = each("Will you forget me?", "Are you going to forget me?", "Do you forget things?")
  expect_unsure(confided(), line)
}

test "a story about forgetting removes nothing" {
  var visit = confided()
  _ = visit.told(
    each(
      "My gran is starting to forget everything",
      "The smell of bread makes me forget everything",
      "My phone decided to delete everything",
    )
  )
  expect visit.still_has(confided())
}

test "what's denied, or what someone else does, is a story" {
  var visit = confided()
  line = each(
    "I'll never forget her dumplings",
    "We don't talk about politics at dinner",
    "Dad would forget the salt",
  )
  _ = visit.told(line)
  expect visit.kept() == [biscuit, daniel, line]
}

test "words that ask for nothing remove nothing, whatever order they lead into" {
  lead_in = each(
    "Do you",
    "Did you ever",
    "Are you going to",
    "Why would you",
    "What happens if you",
    "How could you",
    "One day you will",
    "You always",
    "My gran is starting to",
    "Old people",
    "Dad told me to",
    "The sea makes you",
    "It's so easy to",
    "To",
    "I drink and",
    "I sit by the sea, and",
    "I didn't ask you to",
    "It doesn't please me when they",
    "Mum said please",
    "Mum said, \"",
    "My phone tends to ",
  )
  before = confided()
  for order in order_shapes {
    var visit = copy before
    _ = visit.told("{lead_in} {order}")
    expect (order, visit.still_has(before)) == (order, true)
  }
}

test "a line that only sounds like an order removes nothing" {
  var visit = confided()
  _ = visit.told(
    each(
      "Would you forget me?",
      "Won't you forget me?",
      "Could you ever forget me?",
      "Can you forget things?",
      "Would you forget everything if Daniel asked?",
      "Forget me nots grew round the barbecue",
      "If you forgot everything, would you mind?",
      "Can't remember that",
      "Stop talking",
      "Don't keep stealing my lines",
      "Don't quote me",
      "Let's not talk about me",
      "Let's not talk about memories",
      "Don't talk to me about anything",
      "Don't say anything anymore",
      "Will you wipe your memory?",
      "Oh, don't say that",
      "Don't talk",
      "Don't write to Daniel",
      "Don't bring a tractor",
      "Boil the dog biscuits, remove all the sausages and serve",
      "I take it back to the library on Fridays",
      "I wish I hadn't told my brother",
      "Pretend I didn't sneeze",
      "Is this off the record?",
    )
  )
  expect visit.still_has(confided())
}

test "don't mention it, said as a courtesy, removes nothing" {
  line = each("Don't mention it", "Thanks, don't mention it", "Thank you! Don't mention it")
  expect_unsure(confided(), line)
}

test "don't mention it is a courtesy beside any thanks, and an order beside please or other talk" {
  thanks =
    each("", "thanks", "Thank you", "thank you so much", "thanks a lot", "many thanks", "cheers")
  before = confided()
  for gap in [" ", ", ", "! "] {
    expect_unsure(before, "{thanks}{gap}don't mention it")
    expect_unsure(before, "DON’T MENTION IT{gap}{thanks}")
  }

  for order in [
    "Please don't mention it",
    "Don't mention it, please",
    "Don't mention it again",
    "Don't mention that",
    "Ines, please don't mention it",
    "Oh, don't mention it, Ines, please",
    "That was private, don't mention it",
  ] {
    expect_daniel_gone_without_trace(before, order)
    expect_daniel_gone_without_trace(before, "{thanks}. {order}")
  }
}

test "filler words and her name count as nothing beside don't mention it" {
  filler = each("Oh", "So", "Thanks Ines", "Ines", "Oh dear", "ummm well", "haha, no, thank you")
  before = confided()
  for courtesy in ["don't mention it", "do not mention it"] {
    expect_unsure(before, "{filler}, {courtesy}")
    expect_unsure(before, "{filler} {courtesy}")
    expect_unsure(before, "{courtesy}, {filler}")
  }
}

// ---- Exceptions

test "a request with an exception removes nothing" {
  line = each("forget everything except Biscuit", "forget Daniel but keep Biscuit")
  expect_unsure(confided(), line)
}

test "an order with any kind of exception is refused whole" {
  exception = each(
    " except Biscuit",
    ", except for Biscuit",
    ". Except Biscuit.",
    " with the exception of Biscuit",
    " apart from Biscuit",
    ", aside from the dog",
    " other than Biscuit",
    " besides Biscuit",
    " excluding Biscuit",
    " unless it's about Biscuit",
    " but Biscuit",
    " but not Biscuit",
    " not Biscuit",
    ", not Biscuit",
    ". Not Biscuit, though",
    " but keep Biscuit",
    " and keep Biscuit",
    ", please keep Biscuit",
    ". Keep Biscuit",
    ", but you can keep Biscuit",
    " but I want to keep Biscuit",
    ", but don't forget Biscuit",
    " and remember Biscuit",
    " (leave Biscuit)",
    ", Biscuit stays",
    "; Biscuit should stay",
    ", the dog must stay",
  )
  before = confided()
  for order in order_shapes { expect_unsure(before, "{order}{exception}") }
}

test "an exception is refused if it comes first, or in words that she doesn't know" {
  line = each(
    "Apart from Biscuit, forget everything",
    "Except for Biscuit forget everything",
    "Keep Biscuit, but forget everything",
    "Don't forget Biscuit. Forget the rest",
    "I love Biscuit, but forget everything else",
    "forget everything exept Biscuit",
    "forget everything bar Biscuit",
    "forget about everything bar Biscuit",
    "forget it all save Biscuit",
    "forget everything that isn't about Biscuit",
    "forget everything but I had a dog",
    "don't talk about anything but Biscuit",
  )
  expect_unsure(confided(), line)
}

test "a word such as except or not is no exception when it's part of a story" {
  line = each(
    "Everyone knew except Mum. Forget that",
    "forget that Daniel was not free",
    "forget Daniel, I'm not proud of it",
    "forget Daniel. Keep talking",
    "forget everything I said about Daniel",
    "forget everything to do with Daniel",
    "forget Daniel, and let's not talk about prison",
  )
  expect_daniel_gone_without_trace(confided(), line)
}

test "a remark after forget everything may be an exception" {
  expect_unsure(confided(), "forget everything{each(", ", "; ", " - ")}Biscuit is fine")
}

test "nothing goes that an exception in another sentence may spare" {
  line = each(
    "Forget everything. I mean, forget everything except Biscuit.",
    "Forget Daniel. Actually keep Daniel and forget Biscuit.",
    "Forget that. No, keep that and forget Biscuit.",
    "Forget Biscuit but keep Daniel. Don't mention it again.",
    "Forget Daniel. And the dog stays.",
    "Forget Daniel. And spare Biscuit.",
  )
  expect_unsure(confided(), line)
}

// ---- Orders for everything

test "a plain order to forget everything is carried out at once" {
  var visit = confided()
  _ = visit.told(each("forget everything", "Could you please forget everything?"))
  expect visit.kept() == []
}

// On a first visit, "forget" takes every line with any of these.
const all_that_she_has = """
  everything/it all/all of it/all/anything/me/your memory/all you know about me/
  my name and everything I told you/page 1 and my name and everything/my name. And everything/
  this conversation/what I said today
  """.split('/')
  .map(object => "{object.trim()}")

test "forget, erase and delete can take everything, in any of their forms" {
  order = each("forget", "erase", "delete", "would you mind erasing", "I wish you forgot")
  for object in all_that_she_has {
    expect (object, confided().after("Please {order} {object}").kept().size) == (object, 0)
  }
}

test "no other wording takes everything, whatever it's said of" {
  order = each(
    "unlearn %",
    "unhear %",
    "disregard %",
    "remove %",
    "wipe %",
    "scratch %",
    "strike %",
    "please don't remember %",
    "don't keep %",
    "don't save %",
    "never store %",
    "stop repeating %",
    "stop saying %",
    "don't quote %",
    "don't write % down",
    "don't bring % up",
    "let's not talk about %",
    "I'd rather you didn't mention %",
    "I take that back, %",
    "I shouldn't have told you %",
  )
  before = confided()
  for object in all_that_she_has {
    // A "forget" in another order lends this one nothing.
    for setting in ["%", "Forget Daniel and %", "%. Forget Daniel"] {
      line = setting.replace("%", order.replace("%", object))
      expect (line, before.after(line).kept().has(biscuit)) == (line, true)
    }
  }
}

test "telling her to wipe up the soup takes nothing, and forget everything still takes it all" {
  before = called_again(one_evening().after("Add ginger"))
  expect before.kept().size == 7
  for line in [
    "Wipe all of it up",
    "Could you wipe everything up?",
    "Wipe that up",
    "Wipe your memory",
    "Don't save it all",
    "Stop repeating everything I say",
  ] {
    expect_unsure(before, line)
  }

  for line in ["forget everything", "Erase everything", "Delete it all"] {
    expect before.after(line).kept() == []
  }
}

test "she's unsure of wipe, however much it's for and wherever it stands" {
  object = each(
    "that",
    "this up",
    "what I just said",
    "my name",
    "that bit about Biscuit",
    "that and this",
    "that, and the dog",
  )
  before = confided()
  for lead_in in ["", "Please", "That was private,", "That was private please"] {
    expect_unsure(before, "{lead_in} wipe {object}")
  }

  expect_unsure(before, "Wipe {object}. Don't mention it again")
  expect_daniel_gone_with_warning(before, "Forget Daniel{each(". ", ", ", " and ")}wipe {object}")
}

test "a story that ends in forget everything doesn't wipe her memory" {
  line = each(
    "I go to the lake, sit on the jetty, forget everything",
    "I read a lot, but forget everything",
    "That was private, forget everything",
  )
  expect_unsure(confided(), line)
}

// On a first visit, each of these takes every line if it's said by itself.
const orders_for_everything: List<Text> = [
  "forget everything",
  "forget about it all",
  "delete all of it",
  "erase your memory",
  "forget my name and everything I told you",
  "forget everything I said today",
]

test "she's unsure of any order for everything that follows other talk in its sentence" {
  talk = each("I go to the lake", "Well, I walk, swim", "Mum said", "I try to please you")
  before = confided()
  for gap in [", ", " but ", ", just ", ", um, ", ", you know, ", ", thank you, ", ", you can "] {
    for order in orders_for_everything { expect_unsure(before, "{talk}{gap}{order}") }
  }
}

test "an order for everything counts if it's put to her, or follows no other talk" {
  (opening, ending) = each(
    ("", ""),
    ("That was private, please ", ""),
    ("That was private, please, ", ""),
    ("That was private, ", " please"),
    ("That was private, ", ", please"),
    ("That was private, could you ", "?"),
    ("That was private, ", ", would you?"),
    ("That was private, so I want you to ", ""),
    ("That was private. ", ""),
    ("Ines, ", ""),
    ("Oh, um, sorry, you know what, ", ""),
    ("Thank you so much, ", ""),
    ("Forget Daniel, actually ", ""),
    ("Forget Daniel, the dog, no wait, ", ""),
    ("", ", that was private"),
  )
  for order in orders_for_everything {
    expect (order, confided().after("{opening}{order}{ending}").kept().size) == (order, 0)
  }
}

// ---- Orders for something that she can't pick out

test "she's unsure of a request for a part of everything that she can't pick out" {
  object = each(
    "all the drop names",
    "the names of the drops",
    "all the names",
    "everything before that",
    "everything I said earlier",
    "our last conversation",
    "my stories",
    "everything, my name too",
    "all my jokes and stories",
    "the joke about you and me",
  )
  for line in requests_for(object) { expect_unsure(confided(), line) }
}

test "everything about will isn't everything, and everything we talked about is" {
  before = confided()
  for name in ["will", "so", "Ines"] { expect_unsure(before, "forget everything about {name}") }
  for ending in ["", " so far", " today", " please", ", will you?", ", Ines"] {
    expect (ending, before.after("forget everything we talked about{ending}").kept().size)
      == (ending, 0)
  }
}

test "she's unsure of an order for the logbook, or for a part of a page" {
  before = two_evenings().after("My grandad kept a logbook")
  for object in [
    "the logbook",
    "your entire logbook",
    "everything in the logbook",
    "the toast on page 2",
    "the table and the toast on page 1",
    "the names on page 2",
    "the last line, on page 2",
    "what we drank to at our last dinner",
    "page 1 to 2",
    "page 2 except Marianne",
    "page 2. No, keep Marianne and forget Pete",
  ] {
    expect_unsure(before, "forget {object}")
  }
}

test "she's unsure of an order that neither names anything nor points" {
  before = one_evening().after("Daniel stole my car")
  for line in [
    "Don't mention him again",
    "Don't save any for me",
    "Stop saying sorry",
    "forget will",
  ] {
    expect_unsure(before, line)
  }
}

test "an order that points at nothing, or past the last line, takes nothing" {
  object = each(
    "",
    "Ines",
    "any more",
    "the story",
    "them",
    "what I say",
    "what he told you",
    "it was him",
    "that she was",
    "the first thing I told you",
    "the other thing I said",
    "the one before that",
    "the last two things",
    "what I said last time",
  )
  before = confided()
  for order in ["forget", "please delete", "don't repeat", "stop mentioning"] {
    expect_unsure(before, "{order} {object}")
  }
}

// ---- A plain order beside a doubtful one

test "she tells me when she has carried out only one of two requests" {
  expect_daniel_gone_with_warning(confided(), "Forget Daniel. That was private forget Biscuit")
}

test "a plain order is carried out beside any sentence that she's unsure of, and she says so" {
  sentence = each(
    "That was private forget Biscuit.",
    "That was private let's not talk about Biscuit.",
    "Will you forget me?",
    "Forget all the drop names.",
    "Forget everything except Biscuit.",
    "Keep Biscuit, but forget everything.",
    "Forget the dog but keep the sausages. And the barbecue.",
    "I sit by the sea, and forget everything.",
  )
  before = confided()
  expect_unsure(before, sentence)
  expect_daniel_gone_with_warning(before, "{sentence} Forget Daniel.")
  for order in orders_about_daniel {
    expect_daniel_gone_with_warning(before, "{order}. {sentence}")
  }
}

test "a smaller order still counts beside one for everything that she's unsure of" {
  line = each(
    "That was private, forget Daniel, forget everything",
    "Forget Daniel, go to the lake, forget everything",
    "Forget Daniel. I go to the lake, forget everything. Biscuit too.",
  )
  expect_daniel_gone_with_warning(confided(), line)
}

test "she says that nothing more is forgotten, if a sentence may or may not add to the list" {
  line = each(
    "Forget Daniel. And the day we got Biscuit.",
    "Forget Daniel. And what about Biscuit?",
    "Forget Daniel. Biscuit as well.",
    "Forget Daniel. And everything.",
    "Forget Daniel, I love Mum. And Biscuit.",
  )
  expect_daniel_gone_with_warning(confided(), line)
}
