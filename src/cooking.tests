const paprika = "Oh, please add Smoked Paprika, my aunt swore by it"

test "after dinner she asks for an ingredient, keeps the line and says it back" {
  var visit = evening_up_to(6)
  expect visit.told(first_evening[6]).contains("what should go in my next attempt? Say add")
  expect visit.quotes_for(paprika) == "Smoked Paprika"
  expect visit.quotes_for("Add ginger please") == "ginger"
  expect visit.after(paprika).kept() == visit.kept() + [paprika]
}

test "add gives an ingredient, whatever else the line might be" {
  before = one_evening().after(each("thanks", "knock knock", "Why do cows wear bells?", long_story))
  for thing in ["souper noodles", "pão com queijo y mi salsa", "pfffft", "a page 1"] {
    expect before.quotes_for("Could you add {thing}?") == thing
    expect before.after("add {thing}").memory.stories.last()?.occasion == :ingredient
  }
}

test "with no words or too many, she says how to ask, and keeps nothing" {
  line = each("Add", "Add please", "Add whatever you can find at the back of the cupboard")
  visit = one_evening()
  expect visit.reply_to(line).contains("Say add") and saved(visit.after(line)) == saved(visit)
}

test "forget that, after an add that she couldn't follow, spares what came before" {
  before = one_evening().after("Add ginger")
  visit = before.after("Add whatever you can find at the back of the cupboard")
  expect visit.reply_to("forget that").contains("ask me again")
  expect saved(visit.after("forget that")) == saved(before)
}

test "requests to forget and talk of self-harm come before an ingredient" {
  visit = one_evening()
  expect saved(visit.after("Add ginger. Forget Pete")) == saved(visit.after("Forget Pete"))
  expect_unsure(visit, "Add ginger. Will you forget me?")
  expect visit.reply_to("Add ginger. I want to die").contains("crisis line")
  expect saved(visit.after("Add ginger. I want to die")) == saved(visit)
}

test "she reminds me how once, if I tell a story before I give an ingredient" {
  visit = one_evening()
  expect visit.after("thanks/Add").reply_to(long_story).contains("say add")
  for earlier in ["we had a lurcher", "Add ginger"] {
    expect not visit.after(earlier).reply_to(long_story).contains("say add")
  }

  expect not called_again(visit).reply_to(long_story).contains("say add")
}

test "she recalls an ingredient's line if I ask, but never brings it up as a story" {
  first = one_evening().after("forget everything/Add salt, my Aunt Mabel swore by it")
  expect first.quotes_for("What do you remember?") == "Add salt"
  expect first.quotes_for("Do you remember Mabel?") == "my Aunt Mabel swore by it"

  var visit = reloaded(first)
  var said = text_of(visit.open())
  while visit.stage is not :after_dinner {
    said.add(visit.told(long_story))
    _ = visit.told("forget the dumplings")
  }

  expect not said.contains("Add salt") and not said.contains("Mabel")
}

fn third_call() -> Visit {
  second = called_again(one_evening().after("Add ginger/{paprika}"))
  called_again(second.after("{second_evening.join("/")}/add a squeeze of lime"))
}

test "the next pouch has my latest ingredient, which she quotes as she greets me and at dinner" {
  first = one_evening().after("Add ginger/{paprika}")
  expect quotes_in(next_greeting(first))[1..].join("/") == "Smoked Paprika"

  second = called_again(first).after(second_evening[..4].join("/"))
  expect second.reply_to(second_evening[4]).contains("“Smoked Paprika”")
}

test "a page has just the ingredient that was new in its pouch" {
  visit = third_call()
  expect visit.quotes_for("Read page 2") == "{second_page}/Smoked Paprika"
  expect visit.quotes_for("Read page 1") == first_page
}

test "until it's cooked, a forgotten ingredient gives way to the one before" {
  first = one_evening().after("Add ginger/Add cumin/forget that")
  expect quotes_in(next_greeting(first))[1..].join("/") == "ginger"
}

test "nothing takes the place of a cooked ingredient, on its page or in a later pouch" {
  visit = third_call().after("forget the paprika")
  expect visit.quotes_for("Read page 2") == second_page and not saved(visit).contains("Paprika")

  second = called_again(one_evening().after("Add ginger/{paprika}")).after("forget the paprika")
  finished = called_again(second).after(second_evening.join("/"))
  expect finished.quotes_for("Read page 2") == second_page
  expect not next_greeting(finished).contains("ginger")
}

test "forgetting a page takes its ingredient, but none that she didn't cook" {
  expect third_call().after("forget page 2").kept()[6..].join("/")
    == "Add ginger/add a squeeze of lime"
}

test "her own recipe has my ingredients, oldest first, less any that's forgotten" {
  visit = third_call()
  for question in ["What's the recipe?", "what's in the soup", "Is the recipe like my dad's?"] {
    expect visit.quotes_for(question) == "Smoked Paprika/a squeeze of lime"
    expect visit.reply_to(question).contains("carrot")
  }

  expect visit.after("forget the paprika").quotes_for("What's the recipe?") == "a squeeze of lime"
}

test "her father's recipe has the peel once she has found it, and nothing of mine" {
  question = each("What's your father's recipe?", "What's in Abel's soup?", "How does he make it?")
  expect at_dinner().reply_to(question).contains("Pumpkin")
  expect not at_dinner().reply_to(question).contains("peel")
  for visit in [one_evening().after("Add ginger"), third_call()] {
    reply = visit.reply_to(question)
    expect reply.contains("pumpkin") and reply.contains("orange peel") and not reply.contains("“")
  }
}

test "the recipe is her father's until she has made her own" {
  reply = one_evening().after("Add ginger").reply_to("What's the recipe?")
  expect reply.contains("pumpkin") and reply.contains("peel") and not reply.contains("ginger")
}

test "forget that, after the recipe, takes the lines that she quoted from" {
  visit = third_call().after("What's the recipe?/forget that")
  expect visit.kept().filter(line => line != "Add ginger") == two_evenings().kept()
  expect visit.kept().has("Add ginger") and visit.quotes_for("What's the recipe?") == ""
}

test "before dinner ends, add begins a story, which is never in the recipe" {
  line = "Add the flour slowly"
  var visit = opened()
  while visit.stage is not :after_dinner { _ = visit.told(line) }
  expect visit.memory.tales().size == visit.kept().size
  expect called_again(visit).quotes_for("What's the recipe?") == ""
}

test "the last thing can be an ingredient, whatever page she has read since" {
  visit = one_evening().after("Add ginger/Add cumin/Read page 1/forget the last thing I told you")
  expect visit.kept() == one_evening().kept() + ["Add ginger"]
  expect next_greeting(visit).contains("And it has “ginger” in it")
}
