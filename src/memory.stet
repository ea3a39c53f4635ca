// All that Ines keeps of what you typed. Only this module can make a Quote, and it cuts each one
// from a line that she still has.
part memory/removal, memory/repairs

import json { Json }
import ./jokes
import ./labels
import ./phrases
import ./prompts { Prompt }
import ./search
import ./words { Span, Wording, words_in }

// Why a line was said.
pub type Occasion = answer(Prompt) | aside | introduction | joke | ingredient | renaming

// A suggestion is an ingredient that she hasn't cooked, and isn't part of the page.
pub type Heading = drops | table | toast | ingredient | suggestion

// The words that a line gives to a page of the logbook.
pub data Entry { page: Int, heading: Heading, words: List<Text> }

pub type Story {
  pub readonly text: Text,
  pub readonly occasion: Occasion,
  // Drops' names are kept with the line that they came from, so they can't outlive it.
  pub readonly drop_names: List<Text> = [],
  // The number of the first drop that it named. A pouch's drops count from 1, as she catches them.
  pub readonly first_drop: Int? = none,
  // The two lines of a knock-knock joke share a number, and every other joke has its own.
  pub readonly joke_number: u32? = none,
  // This is made as she hears the line, and can be read once the page is written.
  pub readonly entry: Entry? = none,
}
  claim every name in @drop_names { @text.contains(name) }
  claim if @entry is some(entry) {
    every words in entry.words { @text.contains(words) }
  }

pub type Memory { pub readonly stories: List<Story> = [] }

pub Story is Json
pub Memory is Json

// `story` is the position of the line that it came from.
pub type Quote { pub readonly text: Text, pub readonly story: Size }

pub fn Memory.new() -> Memory { Memory {} }

// Whether these exact words are in a line that she has.
pub spec fn Memory.has_heard(self, words: Str) -> Bool {
  any story in @stories { story.text.contains(words) }
}

pub spec fn Memory.adds_only(self, line: Str, to: Memory) -> Bool {
  every story in @stories {
    story.text == line or any earlier in to.stories { earlier.text == story.text }
  }
}

// Whether every line of `earlier` is still in its place, with its drops' names.
pub spec fn Memory.keeps_all_of(self, earlier: Memory) -> Bool {
  @stories.size >= earlier.stories.size
    and every at, story in earlier.stories { @stories[at] == story }
}

// Whether this is `earlier`, with at most `line` added at the end.
pub spec fn Memory.appends_only(self, line: Str, to: Memory) -> Bool {
  @keeps_all_of(to)
    and @stories.size <= to.stories.size + 1
    and if @stories.size > to.stories.size { @stories[to.stories.size].text == line }
}

// The line that follows those of `earlier`.
pub spec fn Memory.added_to(self, earlier: Memory) -> Story? { @stories.get(earlier.stories.size) }

pub spec fn Memory.names_added(self, to: Memory) -> [Text] {
  if @added_to(to) is some(story) { story.drop_names } else { [] }
}

pub spec fn Memory.has_same_lines(self, other: Memory) -> Bool {
  @stories.size == other.stories.size and every at, story in @stories {
    story.text == other.stories[at].text and story.occasion == other.stories[at].occasion
  }
}

// Whether `line` has been added, with this piece of it as a suggestion for the page.
pub spec fn Memory.has_suggested(self, line: Str, span: Span, page: Int, since: Memory) -> Bool {
  @added_to(since) is some(story)
    and story.text == line
    and story.entry is some(entry)
    and entry.page == page
    and entry.heading is :suggestion
    and entry.words is [words]
    and span.start <= span.end <= line.size
    and words.bytes == line.bytes[span.start..span.end]
}

// Whether the latest suggestion for the page is now its ingredient, and no other entry has changed.
pub spec fn Memory.has_cooked(self, page: Int, since: Memory) -> Bool {
  @stories.size == since.stories.size and every at, story in since.stories {
    if story.suggests_for(page) and every later in at + 1..since.stories.size {
      not since.stories[later].suggests_for(page)
    } {
      @stories[at].entry is some(entry)
        and entry.page == page
        and entry.heading is :ingredient
        and entry.words == story.entry?.words
    } else {
      @stories[at].entry == story.entry
    }
  }
}

spec fn Story.suggests_for(self, page: Int) -> Bool {
  @entry is some(entry) and entry.page == page and entry.heading is :suggestion
}

// Whether `line` has been added, with this piece of it as the drop's name in place of the old one.
pub spec fn Memory.has_renamed(
  self,
  line: Str,
  span: Span,
  drop: Int,
  page: Int?,
  since: Memory,
) -> Bool {
  @stories.size == since.stories.size + 1
    and every at, earlier in since.stories {
      @stories[at].has_let_go_of(drop, page, since: earlier)
    }
    and @added_to(since) is some(story)
    and story.text == line
    and story.occasion is :renaming
    and story.first_drop == drop
    and story.drop_names is [name]
    and span.start <= span.end <= line.size
    and name.bytes == line.bytes[span.start..span.end]
    and if page is some(number) { story.gives_its_names_to(number) } else { story.entry is none }
}

spec fn Story.has_let_go_of(self, drop: Int, page: Int?, since: Story) -> Bool {
  last = since.drop_names.size - 1
  if not (last >= 0 and since.first_drop is some(first) and first + last == drop) {
    return self == since
  }

  @text == since.text
    and @occasion == since.occasion
    and @joke_number == since.joke_number
    and @first_drop == since.first_drop
    and @drop_names == since.drop_names[..last]
    and if page is some(number) and since.entry?.page == number {
      @gives_its_names_to(number)
    } else {
      @entry == since.entry
    }
}

spec fn Story.gives_its_names_to(self, page: Int) -> Bool {
  if @drop_names.is_empty() { return @entry is none }

  @entry is some(entry)
    and entry.page == page
    and entry.heading is :drops
    and entry.words == @drop_names
}

pub spec fn Story.name_for(self, drop: Int) -> Text? {
  if @first_drop is some(first) and first <= drop < first + @drop_names.size {
    @drop_names[drop - first]
  } else {
    none
  }
}

// No other drop gains a name, loses one or has it changed.
pub proof fn renaming_spares_other_drops(
  before: Memory,
  after: Memory,
  line: Str,
  span: Span,
  drop: Int,
  page: Int?,
  other: Int,
) {
  require after.has_renamed(line, span, drop, page, since: before), other != drop
  claim every at, story in before.stories {
    after.stories[at].name_for(other) == story.name_for(other)
  }

  claim after.stories[before.stories.size].name_for(other) is none
}

// Returns the line's position.
pub fn Memory.keep(edit self, line: Str, occasion: Occasion, joke_number: u32? = none) -> Size {
  claim @stories.size == result + 1 and @stories[..result] == old @stories
  claim @stories[result] == Story { text: line, occasion, joke_number }
  claim @adds_only(line, to: old self)

  @stories.push(Story { text: line, occasion, joke_number })
  @stories.size - 1
}

pub fn Memory.unused_joke_number(self) -> u32 {
  claim every story in @stories { story.joke_number != result }

  var unused: u32 = 0
  for story in @stories {
    if story.joke_number is some(number) and number >= unused { unused = number + 1 }
  }

  unused
}

pub fn Memory.quote(self, story: Size, span: Span) -> Quote {
  claim result.story == story and @stories[story].text.contains(result.text)
  claim @has_heard(result.text)

  line = @stories[story].text
  words = line[span.start..span.end]
  prove appears_at(line, words, span.start)
  Quote { text: words, story }
}

// The most vivid few words of a line.
pub fn Memory.phrase(self, story: Size) -> Quote? {
  claim if result is some(quote) { @has_heard(quote.text) }

  @quote(story, try phrases.names(@stories[story].text).first())
}

pub fn Memory.passage(self, story: Size, subjects: [search.Term] = []) -> Quote? {
  claim if result is some(quote) { @has_heard(quote.text) }

  line = @stories[story]
  if line.occasion is :renaming
      and subjects.is_empty()
      and labels.renaming_in(line.text) is some(span) {
    return @quote(story, span)
  }

  about = if subjects.is_empty() { line.ingredient_terms() } else { copy subjects }
  @quote(story, try phrases.passage(line.text, about))
}

fn Story.ingredient_terms(self) -> List<search.Term> {
  if @occasion is not :ingredient { return [] }

  entry = @entry else return []
  entry.words
    .flat_map(words => words_in(words))
    .filter(word => phrases.is_telling(word))
    .map(word => search.Term.of([copy word]))
}

// What you last asked to be called.
pub fn Memory.your_name(self) -> Quote? {
  claim if result is some(quote) { @has_heard(quote.text) }

  story = try @stories.find_last_where(
    each => each.occasion is :introduction and phrases.introduced_name(each.text) is not none
  )
  @quote(story, try phrases.introduced_name(@stories[story].text))
}

// Every name that you've given her.
pub fn Memory.your_names(self) -> List<search.Term> {
  var names = List<search.Term>()
  for story in @stories {
    found = phrases.own_names(story.text)
    if not found.is_empty() and not story.only_describes_you() { names.append(found) }
  }

  names
}

fn Story.only_describes_you(self) -> Bool {
  @occasion is :aside | :answer(_) and phrases.is_bare_introduction(@text)
}

// The names of the drops in the pouch, in the order that she caught them.
pub fn Memory.drop_names(self) -> List<Quote> {
  claim every quote in result { @has_heard(quote.text) }

  var names = List<Quote>()
  for position, story in @stories {
    for name in story.drop_names { names.push(Quote { text: name, story: position }) }
  }

  names
}

// This counts a drop of this pouch that has since been renamed.
pub fn Story.has_named_a_drop(self) -> Bool {
  @first_drop is not none or not @drop_names.is_empty()
}

// The names that a line offers, best first, less those that a drop already has.
pub fn Memory.unused_names(self, story: Size) -> List<Span> {
  text = @stories[story].text
  var taken = Set.of(@drop_names().map(name => name.text.lower_ascii())), unused = List<Span>()
  for span in phrases.names(text) {
    name = text[span.start..span.end].lower_ascii()
    if not taken.has(name) { unused.push(span) }
    taken.add(name)
  }

  unused
}

pub fn Memory.name_drop(edit self, story: Size, span: Span, drop: Int) -> Quote {
  claim @has_heard(result.text)
  claim @has_same_lines(old self)
  claim every at in 0..story { @stories[at] == (old @stories)[at] }
  claim @stories[story].drop_names == (old @stories)[story].drop_names + [result.text]
  claim @stories[story].first_drop
    == if (old @stories)[story].drop_names.is_empty() {
      drop
    } else {
      (old @stories)[story].first_drop
    }

  name = @quote(story, span)
  if @stories[story].drop_names.is_empty() { @stories[story].first_drop = drop }
  @stories[story].drop_names.push(copy name.text)
  name
}

// Whether she knows which drop the last name on the roll belongs to, if there is one.
pub fn Memory.can_place_last_name(self) -> Bool {
  story = @stories.last_where(each => not each.drop_names.is_empty()) else return true
  story.first_drop is not none
}

// Keeps a line that names the last drop, whose number is `drop`. Its old name is let go, so that
// forgetting either line doesn't affect the other. `page` is none once the pouch's page is written.
pub fn Memory.rename_last_drop(edit self, line: Str, span: Span, drop: Int, page: Int?) -> Quote {
  claim @has_renamed(line, span, drop, page, since: old self)
  claim @adds_only(line, to: old self) and @has_heard(result.text)

  for edit each in @stories { each.let_go_of(drop, page) }

  story = @keep(line, :renaming)
  name = @name_drop(story, span, drop)
  if page is some(number) { @enter(story, number) }
  name
}

fn Story.let_go_of(edit self, drop: Int, page: Int?) {
  claim @has_let_go_of(drop, page, since: old self)

  if @drop_names.is_empty() or @first_drop != drop - @drop_names.size + 1 { return }

  _ = @drop_names.pop()
  if page is some(number) and @entry?.page == number {
    @entry = if @drop_names.is_empty() {
      none
    } else {
      Entry { page: number, heading: :drops, words: @drop_names }
    }
  }
}

// A new pouch starts with no names, and may reuse the old ones.
pub fn Memory.clear_drop_names(edit self) {
  claim @has_same_lines(old self)
  claim every story in @stories { story.drop_names.is_empty() }
  claim every at, story in @stories { story.entry == (old @stories)[at].entry }

  for edit story in @stories {
    story.drop_names.clear()
    story.first_drop = none
  }
}

// Sets a line's words aside for a page, if it named drops or answered her at dinner.
pub fn Memory.enter(edit self, story: Size, page: Int) {
  line = @stories[story]
  if not line.drop_names.is_empty() {
    @stories[story].entry = Entry { page, heading: :drops, words: line.drop_names }
  } else if dinner_heading(line.occasion) is some(heading)
      and phrases.whole_answer(line.text) is some(span) {
    @stories[story].entry = Entry { page, heading, words: [@quote(story, span).text] }
  }
}

table dinner_heading(occasion: Occasion) -> Heading? {
  :answer(:table) => :table
  :answer(:toast) => :toast
  else            => none
}

// Keeps a line that gives an ingredient for the pouch that will have this page.
pub fn Memory.suggest(edit self, line: Str, span: Span, page: Int) -> Quote {
  story = @keep(line, :ingredient)
  ingredient = @quote(story, span)
  @stories[story].entry = Entry { page, heading: :suggestion, words: [ingredient.text] }
  ingredient
}

// The latest suggestion for a page becomes its ingredient. This is settled once, as the pouch is
// made, so that no other can take its place if it's forgotten.
pub fn Memory.cook(edit self, page: Int) {
  claim @has_cooked(page, since: old self)

  story = @stories.find_last_where(each => each.is_suggested_for(page)) else return
  if edit @stories[story].entry is some(entry) { entry.heading = :ingredient }
}

fn Story.is_suggested_for(self, page: Int) -> Bool {
  @entry is some(entry) and entry.page == page and entry.heading is :suggestion
}

// The wordings of the lines that give words to these pages.
pub fn Memory.wordings_on(self, pages: [Int]) -> List<Wording> {
  claim every story in @stories {
    result.has(Wording.of_line(story.text)) == @repeats_a_line_on(pages, story)
  }

  var wordings = List<Wording>()
  for story in @stories {
    if story.entry is some(entry) and entry.heading is not :suggestion and pages.has(entry.page) {
      wordings.push(Wording.of_line(story.text))
    }
  }

  wordings
}

pub spec fn Memory.repeats_a_line_on(self, pages: [Int], story: Story) -> Bool {
  any other in @stories {
    other.entry is some(entry)
      and entry.heading is :drops | :table | :toast | :ingredient
      and pages.has(entry.page)
      and story.repeats(other.text)
  }
}

// Your words under one heading of a page, in the order that you gave them.
pub fn Memory.written(self, page: Int, heading: Heading) -> List<Quote> {
  claim every quote in result { @has_heard(quote.text) }

  @entered(entry => entry.page == page and entry.heading == heading)
}

// The ingredients of yours that are in her soup, oldest first.
pub fn Memory.recipe(self) -> List<Quote> {
  claim every quote in result { @has_heard(quote.text) }

  @entered(entry => entry.heading is :ingredient)
}

fn Memory.entered(self, is_wanted: fn(Entry) -> Bool) -> List<Quote> {
  claim every quote in result { @has_heard(quote.text) }

  var quotes = List<Quote>()
  for position, story in @stories {
    if story.entry is some(entry) and is_wanted(entry) {
      for words in entry.words { quotes.push(Quote { text: words, story: position }) }
    }
  }

  quotes
}

// The positions of the lines that are worth bringing up again, oldest first.
pub fn Memory.tales(self) -> List<Size> {
  @recollections().filter(story => @stories[story].occasion is not :ingredient | :renaming)
}

// The positions of the lines that she recalls if you ask, oldest first. An older logbook can
// hold a line with no words to quote.
pub fn Memory.recollections(self) -> List<Size> {
  var positions = List<Size>()
  for position, story in @stories {
    if story.occasion is not :introduction and not words_in(story.text).is_empty() {
      positions.push(position)
    }
  }

  positions
}

pub fn Memory.has_answer_to(self, prompt: Prompt) -> Bool {
  @stories.any(story => story.occasion == :answer(prompt))
}

pub spec fn Memory.repeats_your_name(self, story: Story) -> Bool {
  any name in @your_names() { story.has(name) }
}
