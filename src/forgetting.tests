test "forgetting a page takes its lines, and leaves its number and its figures" {
  before = two_evenings()
  for lines in [
    "forget page 2",
    "forget our last dinner",
    "Read page 2/forget that",
    "Could you delete all of page two from the logbook, please?",
    "forget what I said at our last dinner",
    "forget everything on page 2",
    "Forget page 2 entirely. Don't mention it again",
  ] {
    visit = before.after(lines)
    expect (lines, visit.kept()) == (lines, one_evening().kept())
    expect visit.quotes_for("Read page 1") == first_page and visit.quotes_for("Read page 2") == ""
    expect visit.reply_to("Read page 2").contains("Page 2. I ate 240 ml.")
    expect not saved(visit).contains("Marianne")
  }
}

test "forgetting a page that she doesn't have removes nothing, and she says so" {
  before = called_again(two_evenings()).after(long_story)
  for line in [
    "forget page 7",
    "forget page 3",
    "forget page 0",
    "forget page 99999999999999999999999",
  ] {
    expect before.reply_to(line).contains("I have forgotten nothing")
    expect saved(before.after(line)) == saved(before)
  }

  expect at_dinner().after("Kippers/forget our last dinner").kept().last() == "Kippers"
}

test "a page or the logbook can be one item of a list" {
  before = two_evenings().after("I'm Sam/We had 2 dogs and two cats")
  for (line, steps) in [
    ("forget page 1 and page 2", "forget page 1/forget page 2"),
    ("forget page one and two", "forget page 1/forget page 2"),
    ("forget Pete, page 2 and my name", "forget Pete/forget page 2/forget my name"),
    ("Forget Pete. And page two.", "forget Pete/forget page 2"),
    ("Forget Pete. Our last dinner too.", "forget Pete/forget page 2"),
    ("Forget page 2. And Pete.", "forget Pete/forget page 2"),
    ("forget that and page 2", "forget that/forget page 2"),
    ("forget page 2 and thank you", "forget page 2"),
    ("forget Pete and the logbook", "forget Pete"),
  ] {
    expect (line, before.after(line).kept()) == (line, before.after(steps).kept())
    expect before.reply_to(line).contains("nothing more") == line.contains("logbook")
  }
}

test "an order that only says where something is takes that, and not the page" {
  before = two_evenings()
  for place in [" on page 1", ", on page 1", " from our last dinner", " from the logbook"] {
    expect before.after("forget Pete{place}").kept() == before.after("forget Pete").kept()
  }
}

test "a page doesn't take the lines that only mention one, and those can still be forgotten" {
  line = "At our last dinner Grandad tore page 2 out of his logbook"
  before = one_evening().after(line)
  expect before.after("forget page 2/forget our last dinner").kept() == [line]
  for order in ["forget what I said about the logbook", "forget his logbook"] {
    expect before.after(order).kept() == one_evening().kept()
  }
}

test "a page takes the repeats of its lines, as forget that does" {
  before = called_again(one_evening()).after("{second_evening[..4].join("/")}/To absent friends!")
  visit = before.after(each("forget page 2", "Read page 2/forget that"))
  expect visit.kept() == first_evening[..1] + first_evening[2..6]
}

test "an order that points takes the last line, and not those that have its small words" {
  before = one_evening().after("Daniel stole my car")
  for line in [
    "Don't repeat a word of that",
    "Please don't keep that in your memory",
    "Please forget what I said about him",
    "Don't save that",
    "I shouldn't have told you",
  ] {
    expect (line, before.after(line).kept()) == (line, one_evening().kept())
  }
}

test "a line of small words is still found by three or more of them" {
  line = each("She was always there", "she did it for us", "Him and her")
  expect opened().after("{line}/{long_story}/forget {line}").kept() == [long_story]
}

const small_words = """
  a an in on at by with or so him her his us their some each there here very still only even out
  off back here's who's she'll
  """

// The one or two small words that a test has drawn.
fn small_phrase(first: u8, second: u8?) -> Text {
  all = small_words.words().list()
  phrase = all[first % all.size]
  if second is some(pick) { "{phrase} {all[pick % all.size]}" } else { phrase }
}

test "one or two small words find no line, and change nothing in what an order takes" (
  first: u8,
  second: u8?,
) {
  small = small_phrase(first, second)
  decoy = "Zelda sang {small} songs"
  before = opened().after("I'm Sam/{decoy}/{ladle}/{biscuit}/{daniel}")
  expect before.kept().size == 5
  for (order, gone) in [
    ("don't repeat % word of that", daniel),
    ("please don't keep that % your memory", daniel),
    ("delete it %", daniel),
    ("forget what I said about %", daniel),
    ("I shouldn't have told you %", daniel),
    ("forget Biscuit %", biscuit),
    ("Forget Biscuit. Don't repeat % word of it", biscuit),
    ("don't keep my name % your memory", "I'm Sam"),
    ("forget my jokes %", ladle),
  ] {
    line = order.replace("%", small)
    expect (line, before.after(line).kept()) == (line, before.kept().filter(kept => kept != gone))
  }

  for order in [
    "forget %",
    "don't mention % again",
    "forget everything about %",
    "forget all you know about %",
    "forget what I said today about %",
  ] {
    expect_unsure(before, order.replace("%", small))
  }
}

test "a that with small words in it can begin a list, or be followed by a remark" {
  order = each("Don't repeat a word of that", "Forget what I said about him")
  expect confided().after("{order}{each(", and ", ". And ")}Biscuit").kept() == []
  expect_daniel_gone_without_trace(confided(), "{order}, back to Biscuit")
}

test "a name can follow the him that stands for it" {
  expect confided().after("forget what I said about him, poor Biscuit").kept() == [daniel]
}

test "on a later call, an order beside one for this conversation is still carried out" {
  (gran, cat, pete) = (first_evening[0], first_evening[2], first_evening[3])
  var visit = called_again(opened().after("{gran}/{pete}")).after(cat)
  reply = visit.told("Forget this conversation. And forget Pete.")
  expect visit.kept() == [gran, cat]
  expect reply.contains("I can't tell what you've said on this call from what you said before.")
  expect reply.contains("Only the rest of what you asked for is gone.")
}
