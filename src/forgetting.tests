// Which lines a request takes. in_mind.tests has what "that" and "the last thing" stand for.

// ---- Words

test "a forgotten story takes its drops' names with it, and leaves the soup" {
  var visit = opened()
  for line in [long_story, "we had a lurcher", "Nana grew plums"] { _ = visit.told(line) }
  pouch = visit.cabin.pouch
  reply = visit.told("Please forget about my grandmother")
  expect reply.contains("2 things")
    and reply.contains("the name's gone too")
    and not reply.contains("“")
  expect visit.kept() == ["we had a lurcher"] and not visit.names().has("blue enamel pot")
  expect visit.cabin.pouch == pouch
}

test "she doesn't claim to forget what she can't find, even in the middle of a joke" {
  var visit = opened()
  for line in ["we had a lurcher", "knock knock"] { _ = visit.told(line) }
  expect visit.told("forget my tuba").contains("I can't find that")
  expect visit.kept() == ["we had a lurcher"]
}

test "forgetting Andy spares the lines that only have an and in them" {
  var visit = opened()
  for line in ["Andy was my first boyfriend", "we had fish and chips", "forget Andy"] {
    _ = visit.told(line)
  }

  expect visit.kept() == ["we had fish and chips"]
}

test "forgetting Daniel spares Danielle, and forgetting Carol spares Carolina" {
  danielle = "My friend Danielle plays the cello in a bakery"
  var visit = confided().after("Daniel's wife keeps bees on the roof/{danielle}/forget Daniel")
  expect visit.kept() == [biscuit, danielle]
  _ = visit.told("forget the sausage")
  expect visit.kept() == [danielle]
  for line in ["we drove to Carolina", "Carol had a boat", "forget Carol"] { _ = visit.told(line) }
  expect visit.kept() == [danielle, "we drove to Carolina"]
}

test "a heart after a request doesn't take the other lines that have one" {
  var visit = opened()
  for line in ["I love my gran ❤️", daniel, "forget Daniel ❤️"] { _ = visit.told(line) }
  expect visit.kept() == ["I love my gran ❤️"]
}

test "a request about an answer takes just that one, though it shares no word with it" {
  var visit = opened()
  for line in ["we had a lurcher", "My nan made plum dumplings every Sunday", "a lamp post"] {
    _ = visit.told(line)
  }

  _ = visit.told("forget who cooked for me")
  expect visit.kept() == ["we had a lurcher", "a lamp post"]
}

test "forgetting the cookies spares my answer about who cooked" {
  var visit = opened()
  for line in ["skip", "My nan made plum dumplings every Sunday", "I burnt the cookies"] {
    _ = visit.told(line)
  }

  _ = visit.told("forget the cookies")
  expect visit.kept() == ["My nan made plum dumplings every Sunday"]
}

// ---- Small words

test "an order that points takes the last line, and not those that have its small words" {
  before = one_evening().after("Daniel stole my car")
  for line in [
    "Don't repeat a word of that",
    "Please don't keep that in your memory",
    "Please forget what I said about him",
    "Don't save that",
    "I shouldn't have told you",
  ] {
    expect (line, before.after(line).kept()) == (line, one_evening().kept())
  }
}

test "a line of small words is still found by three or more of them" {
  line = each("She was always there", "she did it for us", "Him and her")
  expect opened().after("{line}/{long_story}/forget {line}").kept() == [long_story]
}

const small_words = """
  a an in on at by with or so him her his us their some each there here very still only even out
  off back here's who's she'll
  """

// The one or two small words that a test has drawn.
fn small_phrase(first: u8, second: u8?) -> Text {
  all = small_words.words().list()
  phrase = all[first % all.size]
  if second is some(pick) { "{phrase} {all[pick % all.size]}" } else { phrase }
}

test "one or two small words find no line, and change nothing in what an order takes" (
  first: u8,
  second: u8?,
) {
  small = small_phrase(first, second)
  decoy = "Zelda sang {small} songs"
  before = opened().after("I'm Sam/{decoy}/{ladle}/{biscuit}/{daniel}")
  expect before.kept().size == 5
  for (order, gone) in [
    ("don't repeat % word of that", daniel),
    ("please don't keep that % your memory", daniel),
    ("delete it %", daniel),
    ("forget what I said about %", daniel),
    ("I shouldn't have told you %", daniel),
    ("forget Biscuit %", biscuit),
    ("Forget Biscuit. Don't repeat % word of it", biscuit),
    ("don't keep my name % your memory", "I'm Sam"),
    ("forget my jokes %", ladle),
  ] {
    line = order.replace("%", small)
    expect (line, before.after(line).kept()) == (line, before.kept().filter(kept => kept != gone))
  }

  for order in [
    "forget %",
    "don't mention % again",
    "forget everything about %",
    "forget all you know about %",
    "forget what I said today about %",
  ] {
    expect_unsure(before, order.replace("%", small))
  }
}

// ---- My name

test "she forgets a name wherever it came up" {
  var visit = opened()
  for line in ["I'm Sam", "they called it Sam's corner", "we had a lurcher"] {
    _ = visit.told(line)
  }

  _ = visit.told("forget my name")
  expect visit.kept() == ["we had a lurcher"] and not visit.told("bye").contains("Sam")
}

test "she forgets a name that I gave in a longer line" {
  var visit = opened()
  for line in ["My name is Sam and I live in Leeds", biscuit, "forget my name"] {
    _ = visit.told(line)
  }

  expect visit.kept() == [biscuit]
}

test "call me back isn't a name" {
  var visit = opened()
  for line in [
    "I'm Sam",
    "Sam's shop sold eels",
    "we went back home",
    "call me back",
    "forget my name",
  ] {
    _ = visit.told(line)
  }

  expect visit.kept() == ["we went back home", "call me back"]
}

test "forget my name takes every name that I gave, however I gave it, and nothing else" {
  first = each(
    "I'm Sam",
    "my name is sam",
    "My name is Sam Lee Green",
    "My name's Sam and I live in Leeds",
    "Hi, I'm Sam. I live in Leeds",
    "I live in Leeds, but you can call me Sam",
  )
  for second in ["Call me Jo", "I like fog. My name is Jo"] {
    var visit = opened()
    others = ["call me later", "my name is not important", "I'm Italian and I like green eels"]
    for line in [first, "Sam's shop sold eels", second, "they all shouted Jo"] {
      _ = visit.told(line)
    }

    for line in others { _ = visit.told(line) }
    _ = visit.told("forget my name")
    expect visit.kept().join("/") == others.join("/")
  }
}

// ---- Jokes

const miso = "Miso hungry"

test "a request about one joke spares the others" {
  var visit = opened()
  for line in [ladle, miso, "we had a lurcher"] { _ = visit.told(line) }
  (request, spared) = each(
    ("forget the ladle joke", miso),
    ("forget the jokes about the ladle", miso),
    ("forget that joke", ladle),
    ("forget my last joke", ladle),
    ("forget that awful joke", ladle),
  )
  _ = visit.told(request)
  expect visit.kept() == [spared, "we had a lurcher"]
}

test "a request about my jokes takes them all, and nothing else" {
  var visit = opened()
  for line in [ladle, "we had a lurcher", "knock knock", "Boo", "Don't cry"] {
    _ = visit.told(line)
  }

  request = each(
    "forget my jokes",
    "forget every joke",
    "forget all the jokes",
    "forget all my jokes",
    "forget all of my jokes",
    "forget everything about my jokes",
  )
  _ = visit.told(request)
  expect visit.kept() == ["we had a lurcher"]
}

test "a request about a joke takes no story, if I've told none" {
  var visit = opened()
  _ = visit.told("we had a lurcher")
  expect visit.told("forget that joke").contains("I can't find that")
  expect visit.kept() == ["we had a lurcher"]
}

test "forget that joke spares a story that only has the joke's words in it" {
  expect confided().after("knock knock/Biscuit/forget that joke").kept() == [biscuit, daniel]
}

const lettuce: List<Text> = ["Lettuce", "Lettuce in, it is cold out here"]

test "both lines of a knock-knock joke go, on this visit or the next" {
  var visit = confided().after("Knock knock/{lettuce[0]}/{lettuce[1]}")
  if each(false, true) { visit = called_again(visit) }
  _ = visit.told(each("forget that joke", "forget about the cold"))
  expect visit.kept() == [biscuit, daniel] and not saved(visit).contains("Lettuce")
}

test "forget that takes the whole of a knock-knock joke" {
  visit = confided().after("Knock knock/{lettuce[0]}/{lettuce[1]}/forget that")
  expect visit.kept() == [biscuit, daniel]
}

// Two of these begin alike. Each has a word in its last line that no other has.
table Gag | opening: Str              | lines: Str                 | word: Str {
  cry     | "knock knock"             | "Boo/Please don't cry"     | "cry"
  ghost   | "knock knock"             | "Boo/Said the ghost"       | "ghost"
  olive   | "knock knock"             | "Olive/Olive next door"    | "door"
  horns   | "why do cows wear bells?" | "Horns"                    | "horns"
  ladle   | ""                        | "A ladle walks into a bar" | "ladle"
}

test "a request takes each joke that it touches whole, and no line of another" (
  gags: List<Gag>,
  named: Gag?,
  is_next_visit: Bool,
) {
  var visit = opened()
  for gag in gags {
    _ = visit.told(gag.opening)
    for line in gag.lines.split('/') { _ = visit.told(line) }
  }

  if is_next_visit { visit = called_again(visit) }
  var by_first_line = copy visit

  _ = visit.told(
    if named is some(gag) { "forget about the {gag.word}" } else { "forget that joke" }
  )
  gone = named else gags.last()
  expect visit.kept().join("/") == gags.filter(gag => gag != gone).map(gag => gag.lines).join("/")

  _ = by_first_line.told("forget Boo")
  expect by_first_line.kept().join("/")
    == gags.filter(gag => gag is not :cry | :ghost).map(gag => gag.lines).join("/")
}

// ---- Pages

test "forgetting a page takes its lines, and leaves its number and its figures" {
  before = two_evenings()
  for lines in [
    "forget page 2",
    "forget our last dinner",
    "Read page 2/forget that",
    "Could you delete all of page two from the logbook, please?",
    "forget what I said at our last dinner",
    "forget everything on page 2",
    "Forget page 2 entirely. Don't mention it again",
  ] {
    visit = before.after(lines)
    expect (lines, visit.kept()) == (lines, one_evening().kept())
    expect visit.quotes_for("Read page 1") == first_page and visit.quotes_for("Read page 2") == ""
    expect visit.reply_to("Read page 2").contains("Page 2. I ate 240 ml.")
    expect not saved(visit).contains("Marianne")
  }
}

test "forgetting a page that she doesn't have removes nothing, and she says so" {
  before = called_again(two_evenings()).after(long_story)
  for line in [
    "forget page 7",
    "forget page 3",
    "forget page 0",
    "forget page 99999999999999999999999",
  ] {
    expect before.reply_to(line).contains("I have forgotten nothing")
    expect saved(before.after(line)) == saved(before)
  }

  expect at_dinner().after("Kippers/forget our last dinner").kept().last() == "Kippers"
}

test "an order that only says where something is takes that, and not the page" {
  before = two_evenings()
  for place in [" on page 1", ", on page 1", " from our last dinner", " from the logbook"] {
    expect before.after("forget Pete{place}").kept() == before.after("forget Pete").kept()
  }
}

test "a page doesn't take the lines that only mention one, and those can still be forgotten" {
  line = "At our last dinner Grandad tore page 2 out of his logbook"
  before = one_evening().after(line)
  expect before.after("forget page 2/forget our last dinner").kept() == [line]
  for order in ["forget what I said about the logbook", "forget his logbook"] {
    expect before.after(order).kept() == one_evening().kept()
  }
}

test "a page takes the repeats of its lines, as forget that does" {
  before = called_again(one_evening()).after("{second_evening[..4].join("/")}/To absent friends!")
  visit = before.after(each("forget page 2", "Read page 2/forget that"))
  expect visit.kept() == first_evening[..1] + first_evening[2..6]
}

test "a page or the logbook can be one item of a list" {
  before = two_evenings().after("I'm Sam/We had 2 dogs and two cats")
  for (line, steps) in [
    ("forget page 1 and page 2", "forget page 1/forget page 2"),
    ("forget page one and two", "forget page 1/forget page 2"),
    ("forget Pete, page 2 and my name", "forget Pete/forget page 2/forget my name"),
    ("Forget Pete. And page two.", "forget Pete/forget page 2"),
    ("Forget Pete. Our last dinner too.", "forget Pete/forget page 2"),
    ("Forget page 2. And Pete.", "forget Pete/forget page 2"),
    ("forget that and page 2", "forget that/forget page 2"),
    ("forget page 2 and thank you", "forget page 2"),
    ("forget Pete and the logbook", "forget Pete"),
  ] {
    expect (line, before.after(line).kept()) == (line, before.after(steps).kept())
    expect before.reply_to(line).contains("nothing more") == line.contains("logbook")
  }
}

// ---- Everything, this call or less

test "a request takes as much as it points at, however it's put" {
  var before = opened()
  for line in ["I'm Sam", biscuit, ladle, daniel] { _ = before.told(line) }

  (objects, left) = each(
    (
      """
        this, that, this memory, my last memory, my last answer, what I just said, all of that,
        everything I just said, all I just told you, everything from the last message,
        everything about that, your memory of that, that for today
        """,
      "I'm Sam/{biscuit}/{ladle}",
    ),
    ("my jokes, the joke, all the jokes, everything about the joke", "I'm Sam/{biscuit}/{daniel}"),
    ("my name, everything about my name, all you know about my name", "{biscuit}/{ladle}/{daniel}"),
    ("my name and all my jokes, everything about my name and my jokes", "{biscuit}/{daniel}"),
    (
      """
        everything, me, it all, all of it, all of this, absolutely everything, all my stories,
        everything that I ever said, all you know about me, what you know about me,
        everything you remember about me, my name and everything I told you, this conversation,
        everything I said today
        """,
      "",
    ),
  )
  for line in objects.split(',').list().flat_map(object => requests_for(object.trim())) {
    var visit = copy before
    _ = visit.told(line)
    expect (line, visit.kept().join("/")) == (line, left)
  }
}

test "a request that only means that doesn't wipe her memory" {
  expect_daniel_gone_without_trace(
    confided(),
    each(
      "delete this from your memory",
      "forget I said anything",
      "forget that I said anything",
      "forget everything I just said",
    ),
  )
}

test "a request for all that she knows of me takes more than recent talk" {
  var visit = confided()
  _ = visit.told("forget all you know about me")
  expect visit.kept() == []
}

test "a request for this conversation spares earlier ones" {
  var visit = called_again(confided())
  _ = visit.told("forget this conversation")
  expect visit.still_has(confided())
}

test "a request about this call takes nothing from an earlier one, and she says so" {
  var before = called_again(confided())
  _ = before.told("we had a lurcher")
  object = each("this whole conversation", "everything I said today", "what I told you tonight")
  for line in requests_for(object) { expect_unsure(before, line) }
}

test "on a later call, an order beside one for this conversation is still carried out" {
  (gran, cat, pete) = (first_evening[0], first_evening[2], first_evening[3])
  var visit = called_again(opened().after("{gran}/{pete}")).after(cat)
  reply = visit.told("Forget this conversation. And forget Pete.")
  expect visit.kept() == [gran, cat]
  expect reply.contains("I can't tell what you've said on this call from what you said before.")
  expect reply.contains("Only the rest of what you asked for is gone.")
}

// ---- What follows an order, and is no part of it

test "what's said after an order doesn't change what it covers" {
  ending = each(
    " please",
    "!",
    ", thanks",
    ", it was private",
    ", that was silly of me",
    ", I'll tell you about Biscuit",
    ", but tell me about your dog",
    ", if you don't mind",
    " if you can",
    " because it's private",
    ". Biscuit was a good dog",
  )
  before = confided()
  for order in orders_about_daniel { expect_daniel_gone_without_trace(before, "{order}{ending}") }
}

test "changing the subject after forget that doesn't remove the new subject" {
  expect_daniel_gone_without_trace(confided(), "forget that, Biscuit was a good dog")
}

test "a remark after an order is no part of it, whatever comes between them" {
  gap = each(", ", "; ", " - ", "—", " (", ". ")
  remark = each(
    "it was private",
    "Biscuit was a good dog",
    "my dog is a better story",
    "the barbecue smelled lovely",
    "sausages would cheer me up",
    "and Biscuit never knew",
  )
  before = confided()
  for order in orders_about_daniel {
    expect_daniel_gone_without_trace(before, "{order}{gap}{remark}")
  }
}

test "nor is a courtesy, or a few words after forget that" {
  before = confided()
  for ending in [" pls", " plz", " sorry", " lol", " thx"] {
    for order in orders_about_daniel { expect_daniel_gone_without_trace(before, "{order}{ending}") }
  }

  for ending in ["too personal", "silly me", "back to Biscuit"] {
    expect_daniel_gone_without_trace(before, "forget that, {ending}")
  }
}

test "saying an order twice doesn't remove my last story too" {
  var visit = confided()
  _ = visit.told("Forget Biscuit. Don't mention it again")
  expect visit.kept() == [daniel]
}

test "an order that's said again in other words takes nothing more" {
  order = each("Forget Biscuit", "don't talk about the dog", "delete what I said about sausages")
  for again in ["don't mention it again", "just forget it", "I shouldn't have told you that"] {
    for gap in [", ", ". ", " and "] {
      var visit = confided()
      _ = visit.told("{order}{gap}{again}")
      expect (gap, again, visit.kept().join("/")) == (gap, again, daniel)
    }
  }
}

test "a sentence that does more than add to the list is no part of the order" {
  sentence = each(
    "And Biscuit was a good dog.",
    "And Biscuit barked.",
    "And Biscuit snores.",
    "Biscuit died too.",
    "And the dog died.",
    "And dogs bark.",
    "And feed Biscuit.",
    "And the dog bit Tom.",
    "And the dog bit the postman.",
    "And that dog was lovely.",
    "And every summer we had a barbecue.",
    "And every day I walk Biscuit.",
    "And Biscuit's fine.",
    "And good luck with the sausages.",
    "And now, about the dog.",
    "And what about your dog?",
    "And do you have a dog?",
    "Also, I miss Biscuit.",
    "I love Biscuit too.",
    "My dog steals sausages too.",
    "Me too.",
    "And a bit.",
    "Biscuit.",
    "I had a cat. And a dog.",
  )
  before = confided()
  for order in orders_about_daniel {
    expect_daniel_gone_without_trace(before, "{order}. {sentence}")
  }
}

// ---- Lists

test "each thing in a list goes" {
  var visit = confided()
  first = each("Daniel", "that", "what I just said")
  rest =
    each(" and Biscuit", ", and the dog", ", and what I said about the dog", ". Forget Biscuit")
  _ = visit.told("forget {first}{rest}")
  expect visit.kept() == []
}

test "forget that can be the second order of two" {
  var visit = confided()
  more = each(
    " and forget that",
    ". Forget that too",
    ". Also forget that",
    " and delete what I just said",
  )
  _ = visit.told("forget Biscuit{more}")
  expect visit.kept() == []
}

test "a that with small words in it can begin a list, or be followed by a remark" {
  order = each("Don't repeat a word of that", "Forget what I said about him")
  expect confided().after("{order}{each(", and ", ". And ")}Biscuit").kept() == []
  expect_daniel_gone_without_trace(confided(), "{order}, back to Biscuit")
}

test "a name can follow the him that stands for it" {
  expect confided().after("forget what I said about him, poor Biscuit").kept() == [daniel]
}

test "Biscuit goes too, when I add him in a sentence of his own" {
  line = each("Forget Daniel. And Biscuit.", "Forget Daniel. Biscuit too.")
  expect confided().after(line).kept() == []
}

test "a sentence that only adds to the list is part of the order, however either is put" {
  (opening, ending) = each(
    ("And ", "."),
    ("Also ", ""),
    ("And ", " as well"),
    ("Oh, and also, ", ", please"),
    ("", " too."),
    ("", ", too!"),
    ("", " also"),
  )
  before = confided()
  for order in ["Forget Daniel.", "Could you forget that?", "Don't mention Daniel, it's private!"] {
    for item in ["Biscuit", "the dog", "what I said about the dog", "the dog that stole sausages"] {
      var visit = copy before
      line = "{order} {opening}{item}{ending}"
      expect (line, visit.told(line).contains("nothing more")) == (line, false)
      expect (line, visit.kept().size) == (line, 0)
    }
  }
}

test "a list can run over several sentences, and takes just what it names" {
  (line, left) = each(
    ("Forget Daniel. And Biscuit. My name too.", ladle),
    ("Forget my jokes. And Biscuit, the tractor and the zebras.", "I'm Sam"),
    ("Forget Daniel. And the dog called Biscuit. And that.", "I'm Sam"),
    ("Forget Daniel. And the pork sausages. And that.", "I'm Sam"),
    ("Forget Daniel and Biscuit. And that.", "I'm Sam"),
    ("Forget Daniel and Biscuit. My name also.", ladle),
    ("Forget my name. And everything I told you.", ""),
    ("Forget everything. And my name.", ""),
  )
  expect confided().after("I'm Sam/{ladle}/{line}").kept().join("/") == left
}
