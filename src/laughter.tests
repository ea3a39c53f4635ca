test "a laugh splits the drops, and catches none" {
  var visit = opened()
  expect visit.told(each("haha", "A ladle walks into a bar", "tell me a joke"))
    .contains("Now there are 8")
  expect visit.cabin.drop_count() == 8 and visit.cabin.pouch == 56
  expect visit.mood.feeling == :giggly
}

test "she plays along with a knock-knock joke" {
  var visit = opened()
  expect visit.told("Want to hear a joke?").contains("Go on.")
  expect visit.told("knock knock").contains("Who's there?")
  expect visit.told("Lettuce").contains("“Lettuce” who?")
  expect visit.told("Lettuce in, it's a vacuum out here").contains("Now there are 8")
}

test "a laughing face in the middle of a joke isn't taken for its next line" {
  var visit = opened()
  _ = visit.told(each("knock knock", "why do cows wear bells?"))
  expect visit.told("😁").contains("Now there are 8") and visit.memory.stories.is_empty()
}

test "she hears a funny story out before she laughs" {
  var visit = opened()
  _ = visit.told("a goat ate my uncle's best hat at the wedding")
  expect visit.cabin.pouch == 78 and visit.cabin.drop_count() == 7
}

test "she answers where the soup is, even if she took my last question for a riddle" {
  var visit = confided().after("Why do stars twinkle?")
  drop_count = visit.cabin.drop_count()
  expect visit.told("Where's the soup?").contains("That's all 240 of it.")
  expect visit.cabin.drop_count() == drop_count and visit.kept() == [biscuit, daniel]
}

test "while she waits for a riddle's punchline, she answers a question as at any other time" {
  riddle = each("Why do stars twinkle?", "I know a joke/What is brown and sticky?")
  var visit = confided().after(riddle)
  var at_ease = copy visit
  at_ease.joke_stage = none
  question = each(
    "where's the soup",
    "What's your father like?",
    "What do you remember?",
    "what are the drops called?",
    "What's my name?",
    "What do you mean?",
    "Can I tell you something?",
    "and you?",
  )
  for line in [question, long_story] { expect visit.told(line) == at_ease.told(line) }
  expect saved(visit) == saved(at_ease)
}

test "a punchline still gets its laugh, even one that's shaped like a question" {
  lines = each(
    "Why did the tomato blush?/Because it saw the salad dressing",
    "Why did the tomato blush?/Wouldn't you, in a salad?",
    "knock knock/Howard/How are you?",
  )
  visit = confided().after(lines)
  expect visit.mood.feeling == :giggly and visit.kept()[2..].join("/") == lines.cut('/').1
}

// She keeps it, answers it as grief, doesn't laugh, and doesn't open the next call with it.
fn expect_grief(before: Visit, line: Str) {
  var visit = copy before
  reply = visit.told(line)
  expect (line, reply.contains("I'll be careful with it")) == (line, true)
  expect visit.kept() == ["{line}"] and visit.cabin.hair == 0 and visit.mood.feeling != :giggly
  expect quotes_in(next_greeting(visit)) == []
}

test "she doesn't laugh at a death, or open my next visit with it" {
  line = each(
    "I watched my mum die after she fell in the garden",
    "My dad fell into the river and drowned",
    "We lost the baby in March after a miscarriage",
  )
  expect_grief(opened(), line)
}

test "she still laughs at a fall that hurt nobody" {
  expect opened().after("My dad fell into the pond in his best suit").cabin.hair > 0
}

fn expect_no_joke(before: Visit, question: Str) {
  var visit = copy before
  reply = visit.told(question) + visit.told("I miss her so much")
  expect (question, reply.contains("joke"), visit.cabin.hair) == (question, false, 0)
}

test "she doesn't take my why for a riddle" {
  expect_no_joke(opened(), each("Why did my mum have to die?", "Why does nobody love me?"))
}

test "any form of die, drown or miscarriage is grief, however funny the rest, and names no drop" {
  form = each(
    "die",
    "dies",
    "died",
    "dying",
    "drown",
    "drowns",
    "drowned",
    "drowning",
    "miscarriage",
    "miscarriages",
    "miscarry",
    "miscarries",
    "miscarried",
    "miscarrying",
  )
  for joking in ["thanks", "I know a joke", "knock knock", "Why do cows wear bells?"] {
    before = opened().after(joking)
    for story in ["The goat fell in, %, haha", "Mum walked into a bar. %", "%, like my sister"] {
      line = story.replace("%", form)
      expect_grief(before, line)
      expect (line, before.after(line).names().any(name => name.contains(form))) == (line, false)
    }
  }
}

test "no why question with my or me in it is a riddle, even when she expects a joke" {
  opening = each("Why did", "Why do", "why does", "Why can't", "Why was", "Oh, why are")
  for before in [opened(), opened().after("I know a joke")] {
    for rest in ["my wife leave", "people avoid ME", "the chicken peck me"] {
      for ending in ["", "?", "? I keep wondering"] {
        expect_no_joke(before, "{opening} {rest}{ending}")
      }
    }
  }
}

test "a riddle may still have my or me in its answer, or in a question that isn't a why" {
  lines = each(
    "Why did the chicken cross the road? To get to my house",
    "Why did the chicken cross the road?/To get away from me",
    "What do you call my dog in space?/Pluto",
  )
  expect opened().after(lines).cabin.hair > 0
}
