// Cuts quotes from her lines, and picks the lines that are worth quoting.
part of memory

pub fn Memory.quote(self, story: Size, span: Span) -> Quote {
  claim result.story == story and @stories[story].text.contains(result.text)
  claim @has_heard(result.text)

  line = @stories[story].text
  words = line[span.start..span.end]
  prove appears_at(line, words, span.start)
  Quote { text: words, story }
}

// The most vivid few words of a line.
pub fn Memory.phrase(self, story: Size) -> Quote? {
  claim if result is some(quote) { @has_heard(quote.text) }

  @quote(story, try phrases.names(@stories[story].text).first())
}

pub fn Memory.passage(self, story: Size, subjects: [search.Term] = []) -> Quote? {
  claim if result is some(quote) { @has_heard(quote.text) }

  line = @stories[story]
  if line.occasion is :renaming
      and subjects.is_empty()
      and labels.renaming_in(line.text) is some(span) {
    return @quote(story, span)
  }

  about = if subjects.is_empty() { line.ingredient_terms() } else { copy subjects }
  @quote(story, try phrases.passage(line.text, about))
}

fn Story.ingredient_terms(self) -> List<search.Term> {
  if @occasion is not :ingredient { return [] }

  entry = @entry else return []
  entry.words
    .flat_map(words => words_in(words))
    .filter(word => phrases.is_telling(word))
    .map(word => search.Term.of([copy word]))
}

// The positions of the lines that are worth bringing up again, oldest first.
pub fn Memory.tales(self) -> List<Size> {
  @recollections().filter(story => @stories[story].occasion is not :ingredient | :renaming)
}

// The positions of the lines that she recalls if you ask, oldest first. An older logbook can
// hold a line with no words to quote.
pub fn Memory.recollections(self) -> List<Size> {
  var positions = List<Size>()
  for position, story in @stories {
    if story.occasion is not :introduction and not words_in(story.text).is_empty() {
      positions.push(position)
    }
  }

  positions
}
