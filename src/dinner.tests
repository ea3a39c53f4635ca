const first_evening: List<Text> = [
  "My gran made plum dumplings in a blue enamel pot and let me roll them in the sugar",
  "haha",
  "There is a wet street and a bus stop and a tabby cat asleep on top of the recycling bin",
  "My uncle Pete painted his fence with creosote every August while we sat on the wall and watched him",
  "I once dropped a whole tin of green paint down the stairs of our house in Leeds",
  "Cheese on toast with mustard",
  "To absent friends",
]

const second_evening: List<Text> = [
  "I hid in the airing cupboard with a torch and a pile of comics until somebody needed the towels",
  "I have a bus ticket from the day I met Marianne and it is still in my brown wallet",
  "I can hear the fridge humming and a fox that screams behind the allotments at three in the morning",
  "skip",
  "To the ferry",
]

// The visit as it is after these lines, which have slashes between them.
fn Visit.after(take self, lines: Str) -> Visit {
  for line in lines.split('/') { _ = @told(line) }
  self
}

fn one_evening() -> Visit { opened().after(first_evening.join("/")) }

fn two_evenings() -> Visit { called_again(one_evening()).after(second_evening.join("/")) }

fn Visit.words_under(self, page: Int, heading: memory.Heading) -> List<Text> {
  @memory.written(page, heading).map(quote => copy quote.text)
}

test "she writes a page when dinner ends, and it outlasts its pouch" {
  expect opened().after(first_evening[..6].join("/")).pages.is_empty()

  visit = called_again(two_evenings())
  expect visit.pages.map(page => (page.number, Int(page.eaten), Int(page.hair)))
    == [(1, 238, 2), (2, 240, 0)]
  expect visit.words_under(1, :drops) == one_evening().names()
  expect visit.words_under(1, :table) == ["Cheese on toast with mustard"]
  expect visit.words_under(2, :table) == [] and visit.words_under(2, :toast) == ["To the ferry"]
}

test "a page has the whole of my answer, but nothing that can't be printed" {
  (answer, written) = each(
    ("Bread, cheese and a pickled onion. And you?", "Bread, cheese and a pickled onion"),
    ("Kippers (cold)!", "Kippers (cold)"),
    ("hot plum jam\u{1b}[2J", "hot plum jam"),
  )
  expect at_dinner().after("{answer}/skip").words_under(1, :table) == ["{written}"]
}
