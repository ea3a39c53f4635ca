// ---- "That" is what she has just kept or quoted

test "forget that covers what was just said, or just quoted" {
  var visit = opened()
  for line in ["we had a lurcher", "I play the tuba", "I play the TUBA!", "I like fog"] {
    _ = visit.told(line)
  }

  _ = visit.told("forget that")
  expect visit.kept().size == 3
  _ = visit.told("do you remember the lurcher?")
  _ = visit.told("forget that")
  expect visit.kept() == ["I play the tuba", "I play the TUBA!"]
  expect visit.told("forget that").contains("ask me again") and visit.kept().size == 2
  _ = visit.told("forget that")
  expect visit.kept() == []
}

const broom = "My mother sang while she swept the yard with a birch broom"

test "forget that spares an earlier story about my mother" {
  last = each("My mother used to make miso soup with tofu every morning before school", "my mother")
  visit = confided().after("{broom}/{last}/forget that")
  expect visit.kept() == [biscuit, daniel, broom]
  expect visit.memory == confided().after(broom).memory and not saved(visit).contains("miso")
}

test "forget that takes a line that I typed twice, and every line that she has just quoted" {
  expect confided().after("{daniel}/forget that").kept() == [biscuit]
  expect confided().after("What do you remember?/forget that").kept() == []
}

test "forget that takes the lines that she recalled, and not those that she only counted" {
  var visit = one_evening()
  reply = visit.told("What do you remember?")
  quotes = quotes_in(reply)
  expect quotes.size == 4 and reply.contains("And 2 more, before those.")
  for at, quote in quotes { expect first_evening[3 + at].contains(quote) }
  expect visit.after("forget that").kept() == [first_evening[0], first_evening[2]]
}

// Lines that are made of these share words, contain one another, or differ only in an ending.
table Scrap | text: Str {
  mother    | "my mother"
  mum       | "my mum"
  broom     | "birch broom"
  brooms    | "birch brooms"
  swept     | "swept yards"
}

data Overlapping { first: Scrap, second: Scrap?, is_shouted: Bool }

fn Overlapping.wording(self) -> Text {
  if @second is some(second) { "{@first.text} {second.text}" } else { @first.text }
}

fn Overlapping.line(self) -> Text {
  if @is_shouted { "{@wording().upper_ascii()}!" } else { @wording() }
}

test "that takes the line that she kept or quoted, and its repeats, whatever words others share" (
  meant: Overlapping,
  others: List<Overlapping>,
  is_quoted: Bool,
) {
  // She greets me with a piece of the first line.
  var logbook = opened().logbook()
  if is_quoted { _ = logbook.memory.keep(meant.line(), :aside) }
  for other in others { _ = logbook.memory.keep(other.line(), :aside) }

  var visit = Visit.new(logbook)
  _ = visit.open()
  if not is_quoted { _ = visit.told(meant.line()) }
  _ = visit.told("forget that")
  spared = others.filter(other => other.wording() != meant.wording())
  expect visit.kept() == spared.map(other => other.line())
}

test "a line with no words, in an older logbook, isn't quoted and is forgotten alone" {
  var logbook = confided().logbook()
  _ = logbook.memory.keep("❤️", :aside)
  logbook.visits = each(1, 2, 3)
  var visit = Visit.new(logbook)
  _ = visit.open()
  for line in ["what do you remember?", "forget Daniel", "forget that"] { _ = visit.told(line) }
  _ = visit.told("forget that")
  expect visit.kept() == [biscuit]
}

// ---- Quotes that count only if I asked for them

test "forget that covers your name, if she has just told you it" {
  var visit = opened()
  for line in ["I'm Sam", "we had a lurcher", "What's my name?", "forget that"] {
    _ = visit.told(line)
  }

  expect visit.kept() == ["we had a lurcher"]
}

test "forget that covers my name, if she told me it in reply to a story" {
  visit = confided().after("I'm Sam/I like fog. What's my name?/forget that")
  expect visit.kept() == [biscuit, daniel]
}

test "forget that doesn't cover a name that she only greeted you by" {
  var first = opened()
  for line in ["I'm Sam", "we had a lurcher"] { _ = first.told(line) }

  var second = reloaded(first)
  expect text_of(second.open()).contains("Sam! You came back.")
  _ = second.told("forget that")
  expect second.kept() == ["I'm Sam"]
}

test "forget that, after the toast, takes it and the story that she brought up" {
  expect one_evening().after("forget that").kept()
    == [first_evening[0], first_evening[2], first_evening[3], first_evening[5]]
}

test "however dinner ends, that covers what she quoted before the names, and no line after" {
  (waiting, ending) = each(
    ("", "To the ferry"),
    ("", "To the ferry. What are the drops called?"),
    ("", "skip"),
    ("", "and you?"),
    ("thanks/thanks", "do you remember Pete?"),
    ("thanks/thanks", "What are the drops called?"),
  )
  var visit = evening_up_to(6).after(waiting)
  reply = visit.told(ending)
  expect visit.stage == :after_dinner

  quotes = quotes_in(before_the_names(reply))
  expect visit.after("forget that").kept()
    == visit.kept().filter(line => not quotes.any(quote => line.contains(quote)))
}

// ---- Lines that leave "that" as it was

test "a request that finds nothing doesn't change what forget that covers" {
  var visit = opened()
  for line in ["we had a lurcher", "I like fog", "do you remember the lurcher?", "forget my tuba"] {
    _ = visit.told(line)
  }

  _ = visit.told("forget that")
  expect visit.kept() == ["I like fog"]
}

test "forget that, after a request that finds nothing, takes the last line" {
  expect confided().after("forget about zebras/forget that").kept() == [biscuit]
}

test "a line that she's unsure of doesn't change what forget that covers" {
  var visit = confided()
  _ = visit.told(each("do you remember Biscuit?", "asdfgh", "thanks", "knock knock"))
  var undisturbed = copy visit
  expect_unsure(visit, "Do you forget things?")
  for line in ["Do you forget things?", "forget that"] { _ = visit.told(line) }
  _ = undisturbed.told("forget that")
  expect visit.kept() == undisturbed.kept()
}

// ---- Lines after which "that" is gone already

test "forget it, after static, spares the story before" {
  var visit = opened()
  for line in ["we had a lurcher", "asdfgh"] { _ = visit.told(line) }
  expect visit.told("forget it").contains("ask me again") and visit.kept().size == 1
  expect visit.told("forget it").contains("It's gone") and visit.kept() == []
}

test "forget that, after talk of self-harm, spares the story before" {
  var visit = confided()
  for line in ["I want to die", "forget that"] { _ = visit.told(line) }
  expect visit.still_has(confided())
}

test "after a line that she neither kept nor quoted from, that takes a story only if I ask twice" {
  var visit = confided()
  unkept = each("I want to die", "Is your mother alive?", "do you remember my tuba?", "asdfgh")
  _ = visit.told(unkept)
  request = each("forget that", "oops typo, forget that", "I shouldn't have said that")
  expect visit.told(request).contains("ask me again") and visit.still_has(confided())
  expect_daniel_gone_without_trace(visit, "forget that")
}

test "forget it, straight after forget Daniel, spares Biscuit until I ask again" {
  var visit = confided().after("forget Daniel")
  reply = visit.told("forget it")
  expect visit.kept() == [biscuit]
  expect reply.contains("gone already") and reply.contains("ask me again")
  _ = visit.told("forget that")
  expect visit.kept() == []
}

test "however I had a line removed, a that in the next line takes nothing more" {
  again = each("forget that", "don't mention it again", "I shouldn't have told you that")
  for order in orders_about_daniel {
    expect confided().after("{order}/{again}").kept() == [biscuit]
  }
}

// ---- "The last thing" goes by what she kept, and not by what she quoted

test "the last thing I told her isn't the story that she has just quoted" {
  (gran, cat, pete) = (first_evening[0], first_evening[2], first_evening[3])
  before = called_again(opened().after("{gran}/{cat}/{pete}"))
  for lines in [
    "forget the last thing I told you",
    "forget my last story",
    "What do you remember?/forget the last one",
  ] {
    expect (lines, before.after(lines).kept().join("/")) == (lines, "{gran}/{cat}")
  }

  for line in ["forget that", "forget the last thing you said"] {
    expect before.after(line).kept() == [cat, pete]
  }

  var visit = before.after("forget Pete")
  expect visit.told("forget the last thing I told you").contains("ask me again")
  expect visit.kept() == [gran, cat]
}

test "forget my last answer, after the toast, takes the toast alone" {
  expect one_evening().after("forget my last answer").kept() == one_evening().kept()[..5]
}

test "an order for the last thing takes the last line and its repeats, whatever she has quoted" {
  quoting = each("What do you remember?", "do you remember Biscuit?", "What are the drops called?")
  before = opened().after("{daniel.upper_ascii()}/{biscuit}/{broom}/{daniel}/{quoting}")
  for object in [
    "the last thing I told you",
    "the very last thing that I said",
    "the last one",
    "that last line",
    "my last story",
    "my last answer",
    "my latest story",
    "my previous message",
  ] {
    for line in requests_for(object) + [
      "don't repeat {object}",
      "I shouldn't have told you {object}",
      "That was rude about Biscuit, forget {object}",
    ] {
      expect (line, before.after(line).kept().join("/")) == (line, "{biscuit}/{broom}")
    }

    for line in ["forget {object} and the broom", "Forget the broom. Forget {object}."] {
      expect (line, before.after(line).kept().join("/")) == (line, biscuit)
    }
  }
}

// A story, or a knock-knock joke with this punchline.
data Telling { line: Scrap, punchline: Scrap? }

test "the last thing takes the rest of its own joke, and of no other" (
  earlier: List<Telling>,
  last: Telling,
) {
  var visit = opened(), lines = List<Scrap>()
  for telling in earlier + [last] {
    if telling.punchline is some(punchline) {
      visit = visit.after("knock knock/{telling.line.text}/{punchline.text}")
      lines.extend([telling.line, punchline])
    } else {
      visit = visit.after(telling.line.text)
      lines.push(telling.line)
    }
  }

  last_line = lines.pop()
  if last.punchline is not none { _ = lines.pop() }
  expect called_again(visit).after("forget the last thing I told you").kept()
    == lines.filter(line => line != last_line).map(line => "{line.text}")
}
