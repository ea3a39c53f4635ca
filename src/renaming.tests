const first_five = "blue enamel pot/tabby cat asleep/wet street/the recycling bin/My uncle Pete"

fn Visit.roll(self) -> Text { @read_out_for("What are the drops called?") }

test "she renames the last drop, keeps the line and moves no soup, on this call or a later one" {
  before = if each(false, true) { called_again(evening_up_to(4)) } else { evening_up_to(4) }
  for line in [
    "Call that one Mister Whiskers",
    "call that drop Mister Whiskers please",
    "Oh, please call that one Mister Whiskers, it suits him",
  ] {
    visit = before.after(line)
    expect before.quotes_for(line) == "Mister Whiskers"
    expect visit.cabin == before.cabin and visit.cabin.pouch == 195
    expect visit.kept() == before.kept() + ["{line}"]
    expect visit.roll() == "{first_five}/Mister Whiskers"
    expect called_again(visit).roll() == visit.roll()
  }
}

test "the new name has the old one's place at the end of dinner, and on the page" {
  visit = evening_up_to(4).after("Call that one Mister Whiskers/{first_evening[4..6].join("/")}")
  expect visit.quotes_for(first_evening[6])
    .ends_with("{first_five}/Mister Whiskers/green paint/the stairs")
  expect called_again(visit.after(first_evening[6])).quotes_for("Read page 1")
    == first_page.replace("August", "Mister Whiskers")
}

test "renaming at dinner doesn't answer her, or end the course" {
  var visit = evening_up_to(5)
  for _ in 0..each(1, 4) { _ = visit.told("Call that one Old Faithful") }
  expect visit.told(first_evening[5]).contains("That was “Old Faithful”")
  expect visit.after(first_evening[6]).quotes_for("Read page 1")
    == first_page.replace("the stairs", "Old Faithful")
}

test "a drop can be renamed again, and share a name" {
  visit = evening_up_to(4).after("Call that one Bob/Call that one wet street")
  expect visit.roll() == "{first_five}/wet street"
  expect visit.after("Call that one Jo").roll() == "{first_five}/Jo"
}

test "a renaming comes before a joke, a page or another language" {
  before = evening_up_to(4).after(each("thanks", "knock knock", "Why do cows wear bells?"))
  for name in ["souper noodles", "pão com queijo y mi salsa", "page 1"] {
    visit = before.after("Could you call that one {name}?")
    expect visit.roll() == "{first_five}/{name}" and visit.cabin == before.cabin
  }
}

test "with no drop caught from this pouch, she says so and keeps nothing" {
  for visit in [opened(), opened().after("haha/rain"), called_again(one_evening())] {
    expect visit.reply_to("Call that one Bob").contains("I have no drop to rename")
    expect saved(visit.after("Call that one Bob")) == saved(visit)
    expect saved(visit.after("Call that one Bob/forget that")) == saved(visit)
  }
}

test "with no name or too many words, she says how to ask, and keeps nothing" {
  line = each("Call that one", "Call that one the very best drop in all the world")
  visit = evening_up_to(1)
  expect visit.reply_to(line).contains("Say call that one, and then the name, in one to six words")
  expect visit.after(line).roll() == "blue enamel pot" and saved(visit.after(line)) == saved(visit)
  expect saved(visit.after("{line}/forget that")) == saved(visit)
}

test "requests to forget and talk of self-harm come before a renaming" {
  before = evening_up_to(4)
  visit = before.after("Call that one Bob. Forget my gran")
  expect visit.kept() == first_evening[2..4] and visit.names().last() == "August"
  expect not saved(visit).contains("Bob")
  expect_unsure(before, "Call that one Bob. Will you forget me?")
  expect before.reply_to("Call that one Bob. I want to die").contains("crisis line")
  expect saved(before.after("Call that one Bob. I want to die")) == saved(before)
}

test "a story about what we called something is no renaming, and call me gives my name" {
  expect meaning_of("We used to call that one the Big Pot") is :story(_, none)
  expect evening_up_to(1).after("Call me Sam").quotes_for("What's my name?") == "Sam"
}

test "after dinner, a renaming changes the roll call and not the written page" {
  expect one_evening().reply_to("Call that one Bob").contains("stays as I wrote it")
  visit = one_evening().after("Call that one Bob")
  expect visit.roll() == "{first_five}/August/green paint/Bob"
  expect visit.quotes_for("Read page 1") == first_page

  later = called_again(visit).after(second_evening.join("/"))
  expect later.quotes_for("Read page 1") == first_page
  expect later.quotes_for("Read page 2") == second_page
}

test "if the last drop is nameless, it gets the name, and the one before keeps its own" {
  expect evening_up_to(4).after("forget Pete/Call that one Bob").roll()
    == first_five.replace("My uncle Pete", "Bob")
  expect evening_up_to(4).after("forget everything/Call that one Bob").roll() == "Bob"
}

test "a new name outlasts the story that the first came from" {
  visit = evening_up_to(4).after("Call that one Bob/forget Pete")
  expect visit.roll() == first_five.replace("My uncle Pete", "Bob")
}

test "forgetting a new name leaves the drop nameless, and its story kept" {
  visit = evening_up_to(4).after("Call that one Bob/{each("forget that", "forget Bob")}")
  expect visit.roll() == first_five and visit.kept() == evening_up_to(4).kept()
  expect not saved(visit).contains("Bob")
  expect visit.after("Call that one Jo").roll() == "{first_five}/Jo"
}

test "she recalls a renaming with the whole name, even once it's replaced" {
  (line, recalled) = each(
    ("Call that one Mister Whiskers", "Call that one Mister Whiskers"),
    ("call that drop Mister Whiskers please", "call that drop Mister Whiskers"),
    ("Oh, please call that one Mister Whiskers, it suits him", "call that one Mister Whiskers"),
    ("Could you call that one this & that? I like old tabby cats", "call that one this & that"),
    ("Call that one \u{1b}Bob", "Bob"),
  )
  quotes = evening_up_to(4).after("{line}/Call that one Jo").quotes_for("What do you remember?")
  expect quotes.contains("My uncle Pete") and quotes.ends_with("/{recalled}/Call that one Jo")
}

test "she never brings up a renaming as a story" {
  first = evening_up_to(5).after("forget everything/Call that one Bob, my Aunt Mabel would")
  said = next_greeting(first) + first.reply_to("skip") + first.after("skip").reply_to("skip")
  expect quotes_in(said) == ["Bob", "Bob"]
}

test "a story is still brought up at dinner when its only drop is renamed" {
  var plain = evening_up_to(1), renamed = plain.after("Call that one Bob")
  for line in first_evening[1..] {
    expect renamed.told(line) == plain.told(line).replace("“blue enamel pot”", "“Bob”")
  }
}

test "forgetting a page takes the renaming on it, and no line that has lost its place there" {
  rest = first_evening[1..].join("/")
  visit = evening_up_to(1).after("Call that one Bob/Call that one Jo/{rest}")
  expect visit.after(each("forget page 1", "Read page 1/forget that")).kept().join("/")
    == "{first_evening[0]}/Call that one Bob"
}

test "my last line can be a renaming, whatever roll she has called since" {
  visit = evening_up_to(4).after("Call that one Bob/What are the drops called?/forget my last line")
  expect visit.kept() == evening_up_to(4).kept() and visit.roll() == first_five
}
