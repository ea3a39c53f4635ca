const paprika = "Oh, please add Smoked Paprika, my aunt swore by it"

test "after dinner she asks for an ingredient, keeps the line and says it back" {
  var visit = opened().after(first_evening[..6].join("/"))
  expect visit.told(first_evening[6]).contains("what should go in my next attempt? Say add")
  expect visit.quotes_for(paprika) == "Smoked Paprika"
  expect visit.after(paprika).kept() == visit.kept() + [paprika]
}

test "add gives an ingredient, whatever else the line might be" {
  before = one_evening().after(each("thanks", "knock knock", "Why do cows wear bells?", long_story))
  for thing in ["souper noodles", "pão com queijo y mi salsa", "pfffft", "a page 1"] {
    expect before.quotes_for("Could you add {thing}?") == thing
    expect before.after("add {thing}").memory.stories.last()?.occasion == :ingredient
  }
}

test "with no words or too many, she says how to ask, and keeps nothing" {
  line = each("Add", "Add whatever you can find at the back of the cupboard")
  visit = one_evening()
  expect visit.reply_to(line).contains("Say add") and saved(visit.after(line)) == saved(visit)
}

test "requests to forget and talk of self-harm come before an ingredient" {
  visit = one_evening()
  expect saved(visit.after("Add ginger. Forget Pete")) == saved(visit.after("Forget Pete"))
  expect_unsure(visit, "Add ginger. Will you forget me?")
  expect visit.reply_to("Add ginger. I want to die").contains("crisis line")
  expect saved(visit.after("Add ginger. I want to die")) == saved(visit)
}

test "she reminds me how once, if I tell a story before I give an ingredient" {
  visit = one_evening()
  expect visit.after("thanks/Add").reply_to(long_story).contains("say add")
  for earlier in ["we had a lurcher", "Add ginger"] {
    expect not visit.after(earlier).reply_to(long_story).contains("say add")
  }

  expect not called_again(visit).reply_to(long_story).contains("say add")
}

test "she recalls an ingredient's line if I ask, but never brings it up as a story" {
  first = one_evening().after("forget everything/Add salt, my Aunt Mabel swore by it")
  expect first.quotes_for("What do you remember?") == "Add salt"
  expect first.quotes_for("Do you remember Mabel?") == "my Aunt Mabel swore by it"

  var visit = Visit.new(first.logbook())
  var said = text_of(visit.open())
  while visit.stage is not :after_dinner {
    said.add(visit.told(long_story))
    _ = visit.told("forget the dumplings")
  }

  expect not said.contains("Add salt") and not said.contains("Mabel")
}
