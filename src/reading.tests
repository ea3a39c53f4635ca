test "she reads a page however I ask, which blows the drops and keeps nothing" {
  before = called_again(one_evening())
  for line in [
    "Read page 1",
    "What's on page one?",
    "Read me the logbook",
    "What's in the logbook?",
    "Do you remember our last dinner?",
    "What did we drink to last time?",
    "What did we drink to last time? Do you know?",
    "Please READ  PAGE  1.",
    "Thanks! Could you read page 1?",
    "What did the logbook say?",
    "What were page 1's drops called?",
    "At our last dinner, what did we drink to?",
    "And page one?",
  ] {
    var visit = copy before
    reply = visit.told(line)
    expect (line, quotes_in(reply).join("/")) == (line, first_page)
    expect reply.contains("Page 1. I ate 238 ml. 2 ml in my hair")
    expect visit.memory == before.memory and visit.cabin.pouch == before.cabin.pouch
    expect (visit.cabin.nearest() else 0) > (before.cabin.nearest() else 0)
  }
}

test "the latest page comes with its number, and how to ask for another" {
  visit = two_evenings()
  reply = visit.reply_to("Read me the logbook")
  expect reply.contains("Page 2. I ate 240 ml.") and reply.contains("ask by its number")
  expect quotes_in(reply).join("/") == second_page and visit.quotes_for("Read page 1") == first_page
}

test "a page is the same however many calls its pouch took" {
  var visit = opened()
  for line in first_evening { visit = called_again(visit.after(line)) }
  expect visit.quotes_for("Read page 1") == first_page and visit.pages == one_evening().pages
  expect visit.quotes_for("What are the drops called?") == ""
}

test "a page says where all the rest of the soup was" {
  var visit = opened().after("haha/catch it/What's your father like?/go on")
  while visit.stage is not :after_dinner { _ = visit.told(long_story) }
  expect visit.reply_to("Read page 1")
    .contains("I ate 236 ml. 2 ml in my hair, from laughing. 1 ml on my sleeve. 1 ml on the hatch.")
}

test "if there's no such page she says so, and quotes and keeps nothing" {
  expect opened().reply_to("Read me the logbook").contains("no page yet")
  expect opened().after("Read me the logbook").kept() == []

  visit = called_again(one_evening())
  for number in ["0", "2", "ten", "99999999999999999999999"] {
    line = "Read page {number}"
    expect visit.reply_to(line).contains("I'm sorry, I have no") and visit.quotes_for(line) == ""
    expect visit.after(line).memory == visit.memory
  }
}

test "other talk of pages, reading and last times is as it was" {
  expect meaning_of("When was the last time you saw your father?") is :question(:about(topic))
    and topic.answers.contains("Abel")
  expect meaning_of("Do you remember my grandad's logbook?") is :question(:recollection(_))
  story = each(
    "Read comics mostly, under the stairs",
    "Read every page. One night it fell apart",
    "I tore page 2 out of the logbook",
    "Our last dinner in Paris, I suppose?",
  )
  expect meaning_of(story) is :story(_, none)
}

test "a story that ends by asking for a page is kept, and answered" {
  line = "We had a lurcher. What's on page 1?"
  visit = one_evening()
  expect visit.quotes_for(line).ends_with(first_page) and visit.after(line).kept().last() == line
}

test "a page loses what came from a forgotten line, and nothing else" {
  before = two_evenings()
  visit = before.after("forget Pete")
  expect visit.quotes_for("Read page 1") == first_page.replace("My uncle Pete/August/", "")
  expect visit.quotes_for("Read page 2") == second_page and visit.pages == before.pages

  wiped = before.after("forget everything")
  for (line, figures) in [("Read page 1", "238 ml. 2 ml"), ("Read page 2", "240 ml")] {
    expect wiped.reply_to(line).contains(figures) and wiped.quotes_for(line) == ""
  }
}
