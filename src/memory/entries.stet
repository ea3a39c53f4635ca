// The words that your lines give to the pages of her logbook.
part of memory

// Sets a line's words aside for a page, if it named drops or answered her at dinner.
pub fn Memory.enter(edit self, story: Size, page: Int) {
  line = @stories[story]
  if not line.drop_names.is_empty() {
    @stories[story].entry = Entry { page, heading: :drops, words: line.drop_names }
  } else if dinner_heading(line.occasion) is some(heading)
      and phrases.whole_answer(line.text) is some(span) {
    @stories[story].entry = Entry { page, heading, words: [@quote(story, span).text] }
  }
}

table dinner_heading(occasion: Occasion) -> Heading? {
  :answer(:table) => :table
  :answer(:toast) => :toast
  else            => none
}

// Your words under one heading of a page, in the order that you gave them.
pub fn Memory.written(self, page: Int, heading: Heading) -> List<Quote> {
  claim every quote in result { @has_heard(quote.text) }

  @entered(entry => entry.page == page and entry.heading == heading)
}

fn Memory.entered(self, is_wanted: fn(Entry) -> Bool) -> List<Quote> {
  claim every quote in result { @has_heard(quote.text) }

  var quotes = List<Quote>()
  for position, story in @stories {
    if story.entry is some(entry) and is_wanted(entry) {
      for words in entry.words { quotes.push(Quote { text: words, story: position }) }
    }
  }

  quotes
}

// The wordings of the lines that give words to these pages.
pub fn Memory.wordings_on(self, pages: [Int]) -> List<Wording> {
  claim every story in @stories {
    result.has(Wording.of_line(story.text)) == @repeats_a_line_on(pages, story)
  }

  var wordings = List<Wording>()
  for story in @stories {
    if story.entry is some(entry) and entry.heading is not :suggestion and pages.has(entry.page) {
      wordings.push(Wording.of_line(story.text))
    }
  }

  wordings
}

pub spec fn Memory.repeats_a_line_on(self, pages: [Int], story: Story) -> Bool {
  any other in @stories {
    other.entry is some(entry)
      and entry.heading is :drops | :table | :toast | :ingredient
      and pages.has(entry.page)
      and story.repeats(other.text)
  }
}
