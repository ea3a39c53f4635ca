// Your ingredients. Each is a suggestion until she cooks it.
part of memory

// Keeps a line that gives an ingredient for the pouch that will have this page.
pub fn Memory.suggest(edit self, line: Str, span: Span, page: Int) -> Quote {
  story = @keep(line, :ingredient)
  ingredient = @quote(story, span)
  @stories[story].entry = Entry { page, heading: :suggestion, words: [ingredient.text] }
  ingredient
}

// Whether `line` has been added, with this piece of it as a suggestion for the page.
pub spec fn Memory.has_suggested(self, line: Str, span: Span, page: Int, since: Memory) -> Bool {
  @added_to(since) is some(story)
    and story.text == line
    and story.entry is some(entry)
    and entry.page == page
    and entry.heading is :suggestion
    and entry.words is [words]
    and span.start <= span.end <= line.size
    and words.bytes == line.bytes[span.start..span.end]
}

// The latest suggestion for a page becomes its ingredient. This is settled once, as the pouch is
// made, so that no other can take its place if it's forgotten.
pub fn Memory.cook(edit self, page: Int) {
  claim @has_cooked(page, since: old self)

  story = @stories.find_last_where(each => each.is_suggested_for(page)) else return
  if edit @stories[story].entry is some(entry) { entry.heading = :ingredient }
}

fn Story.is_suggested_for(self, page: Int) -> Bool {
  @entry is some(entry) and entry.page == page and entry.heading is :suggestion
}

// Whether the latest suggestion for the page is now its ingredient, and no other entry has changed.
pub spec fn Memory.has_cooked(self, page: Int, since: Memory) -> Bool {
  @stories.size == since.stories.size and every at, story in since.stories {
    if story.suggests_for(page) and every later in at + 1..since.stories.size {
      not since.stories[later].suggests_for(page)
    } {
      @stories[at].entry is some(entry)
        and entry.page == page
        and entry.heading is :ingredient
        and entry.words == story.entry?.words
    } else {
      @stories[at].entry == story.entry
    }
  }
}

spec fn Story.suggests_for(self, page: Int) -> Bool {
  @entry is some(entry) and entry.page == page and entry.heading is :suggestion
}

// The ingredients of yours that are in her soup, oldest first.
pub fn Memory.recipe(self) -> List<Quote> {
  claim every quote in result { @has_heard(quote.text) }

  @entered(entry => entry.heading is :ingredient)
}
