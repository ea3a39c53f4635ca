fn Visit.words_under(self, page: Int, heading: memory.Heading) -> List<Text> {
  @memory.written(page, heading).map(quote => copy quote.text)
}

test "she writes a page when dinner ends, and it outlasts its pouch" {
  expect opened().after(first_evening[..6].join("/")).pages.is_empty()

  visit = called_again(two_evenings())
  expect visit.pages.map(page => (page.number, Int(page.eaten), Int(page.hair)))
    == [(1, 238, 2), (2, 240, 0)]
  expect visit.words_under(1, :drops) == one_evening().names()
  expect visit.words_under(1, :table) == ["Cheese on toast with mustard"]
  expect visit.words_under(2, :table) == [] and visit.words_under(2, :toast) == ["To the ferry"]
}

test "a page has the whole of my answer, but nothing that can't be printed" {
  (answer, written) = each(
    ("Bread, cheese and a pickled onion. And you?", "Bread, cheese and a pickled onion"),
    ("Kippers (cold)!", "Kippers (cold)"),
    ("hot plum jam\u{1b}[2J", "hot plum jam"),
  )
  expect at_dinner().after("{answer}/skip").words_under(1, :table) == ["{written}"]
}
