test "dinner brings your words back, and ends with the recipe" {
  var visit = at_dinner()
  expect visit.stage == :first_course and visit.cabin.pouch == 240 and visit.names().size == 6
  expect visit.told("cheese on toast").contains("I asked you for a smell, and you said “Creosote")
  expect visit.cabin.eaten == 120

  ending = visit.told("to small mercies")
  expect ending.contains("“to small mercies”") and ending.contains("orange peel")
  expect visit.names().all(name => ending.contains("“{name}”"))
  expect visit.stage == :after_dinner and visit.cabin.eaten == 240
}

test "dinner waits while she forgets, and goes on with nothing to quote" {
  var visit = at_dinner()
  _ = visit.told("forget everything")
  expect visit.stage == :first_course
  for _ in 0..2 { expect not visit.told("skip").contains("“") }
  expect visit.stage == :after_dinner
}

test "a question at dinner doesn't cost you the toast" {
  var visit = at_dinner()
  for line in ["cheese on toast", "what's your father like?"] { _ = visit.told(line) }
  expect visit.told("to Abel").contains("I'll drink to that")
}

test "a dinner that was cut short carries on" {
  var second = reloaded(at_dinner())
  expect text_of(second.open()).contains("I kept dinner warm")
  expect second.told("cheese on toast").contains("What shall we drink to?")
}

fn Visit.words_under(self, page: Int, heading: memory.Heading) -> List<Text> {
  @memory.written(page, heading).map(quote => copy quote.text)
}

test "she writes a page when dinner ends, and it outlasts its pouch" {
  expect evening_up_to(6).pages.is_empty()

  visit = called_again(two_evenings())
  expect visit.pages.map(page => (page.number, Int(page.eaten), Int(page.hair)))
    == [(1, 238, 2), (2, 240, 0)]
  expect visit.words_under(1, :drops) == one_evening().names()
  expect visit.words_under(1, :table) == ["Cheese on toast with mustard"]
  expect visit.words_under(2, :table) == [] and visit.words_under(2, :toast) == ["To the ferry"]
}

test "a page has the whole of my answer, but nothing that can't be printed" {
  (answer, written) = each(
    ("Bread, cheese and a pickled onion. And you?", "Bread, cheese and a pickled onion"),
    ("Kippers (cold)!", "Kippers (cold)"),
    ("hot plum jam\u{1b}[2J", "hot plum jam"),
  )
  expect at_dinner().after("{answer}/skip").words_under(1, :table) == ["{written}"]
}

test "in the middle of dinner there's nothing to catch, and the rest waits for the next call" {
  var visit = evening_up_to(6)
  expect visit.told("Catch it").contains("There's nothing left to catch")
  expect visit.cabin.pouch == 119
  expect visit.told("bye").contains("I'll keep the rest warm")

  greeting = next_greeting(visit)
  expect greeting.contains("I saved the last of it")
    and greeting.contains("What shall we drink to?")
}

test "she brings up a painful story gently" {
  grief = "My gran died last spring and left me her blue enamel pot and all her wooden spoons"
  visit = opened().after("{grief}/{first_evening[1..4].join("/")}")
  reply = visit.reply_to(first_evening[4])
  expect reply.contains("Dinner is served")
  expect reply.contains(
    "You said “left me her blue enamel pot”. I haven't stopped thinking about that. "
      + "I'm glad you told me."
  )
}
