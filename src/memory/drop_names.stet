// The names of this pouch's drops, each kept with the line that it came from.
part of memory

pub spec fn Memory.names_added(self, to: Memory) -> [Text] {
  if @added_to(to) is some(story) { story.drop_names } else { [] }
}

// The names of the drops in the pouch, in the order that she caught them.
pub fn Memory.drop_names(self) -> List<Quote> {
  claim every quote in result { @has_heard(quote.text) }

  var names = List<Quote>()
  for position, story in @stories {
    for name in story.drop_names { names.push(Quote { text: name, story: position }) }
  }

  names
}

// This counts a drop of this pouch that has since been renamed.
pub fn Story.has_named_a_drop(self) -> Bool {
  @first_drop is not none or not @drop_names.is_empty()
}

// The names that a line offers, best first, less those that a drop already has.
pub fn Memory.unused_names(self, story: Size) -> List<Span> {
  text = @stories[story].text
  var taken = Set.of(@drop_names().map(name => name.text.lower_ascii())), unused = List<Span>()
  for span in phrases.names(text) {
    name = text[span.start..span.end].lower_ascii()
    if not taken.has(name) { unused.push(span) }
    taken.add(name)
  }

  unused
}

pub fn Memory.name_drop(edit self, story: Size, span: Span, drop: Int) -> Quote {
  claim @has_heard(result.text)
  claim @has_same_lines(old self)
  claim every at in 0..story { @stories[at] == (old @stories)[at] }
  claim @stories[story].drop_names == (old @stories)[story].drop_names + [result.text]
  claim @stories[story].first_drop
    == if (old @stories)[story].drop_names.is_empty() {
      drop
    } else {
      (old @stories)[story].first_drop
    }

  name = @quote(story, span)
  if @stories[story].drop_names.is_empty() { @stories[story].first_drop = drop }
  @stories[story].drop_names.push(copy name.text)
  name
}

// A new pouch starts with no names, and may reuse the old ones.
pub fn Memory.clear_drop_names(edit self) {
  claim @has_same_lines(old self)
  claim every story in @stories { story.drop_names.is_empty() }
  claim every at, story in @stories { story.entry == (old @stories)[at].entry }

  for edit story in @stories {
    story.drop_names.clear()
    story.first_drop = none
  }
}

// Whether she knows which drop the last name on the roll belongs to, if there is one.
pub fn Memory.can_place_last_name(self) -> Bool {
  story = @stories.last_where(each => not each.drop_names.is_empty()) else return true
  story.first_drop is not none
}

// Keeps a line that names the last drop, whose number is `drop`. Its old name is let go, so that
// forgetting either line doesn't affect the other. `page` is none once the pouch's page is written.
pub fn Memory.rename_last_drop(edit self, line: Str, span: Span, drop: Int, page: Int?) -> Quote {
  claim @has_renamed(line, span, drop, page, since: old self)
  claim @adds_only(line, to: old self) and @has_heard(result.text)

  for edit each in @stories { each.let_go_of(drop, page) }

  story = @keep(line, :renaming)
  name = @name_drop(story, span, drop)
  if page is some(number) { @enter(story, number) }
  name
}

fn Story.let_go_of(edit self, drop: Int, page: Int?) {
  claim @has_let_go_of(drop, page, since: old self)

  if @drop_names.is_empty() or @first_drop != drop - @drop_names.size + 1 { return }

  _ = @drop_names.pop()
  if page is some(number) and @entry?.page == number {
    @entry = if @drop_names.is_empty() {
      none
    } else {
      Entry { page: number, heading: :drops, words: @drop_names }
    }
  }
}

// Whether `line` has been added, with this piece of it as the drop's name in place of the old one.
pub spec fn Memory.has_renamed(
  self,
  line: Str,
  span: Span,
  drop: Int,
  page: Int?,
  since: Memory,
) -> Bool {
  @stories.size == since.stories.size + 1
    and every at, earlier in since.stories {
      @stories[at].has_let_go_of(drop, page, since: earlier)
    }
    and @added_to(since) is some(story)
    and story.text == line
    and story.occasion is :renaming
    and story.first_drop == drop
    and story.drop_names is [name]
    and span.start <= span.end <= line.size
    and name.bytes == line.bytes[span.start..span.end]
    and if page is some(number) { story.gives_its_names_to(number) } else { story.entry is none }
}

spec fn Story.has_let_go_of(self, drop: Int, page: Int?, since: Story) -> Bool {
  last = since.drop_names.size - 1
  if not (last >= 0 and since.first_drop is some(first) and first + last == drop) {
    return self == since
  }

  @text == since.text
    and @occasion == since.occasion
    and @joke_number == since.joke_number
    and @first_drop == since.first_drop
    and @drop_names == since.drop_names[..last]
    and if page is some(number) and since.entry?.page == number {
      @gives_its_names_to(number)
    } else {
      @entry == since.entry
    }
}

spec fn Story.gives_its_names_to(self, page: Int) -> Bool {
  if @drop_names.is_empty() { return @entry is none }

  @entry is some(entry)
    and entry.page == page
    and entry.heading is :drops
    and entry.words == @drop_names
}

pub spec fn Story.name_for(self, drop: Int) -> Text? {
  if @first_drop is some(first) and first <= drop < first + @drop_names.size {
    @drop_names[drop - first]
  } else {
    none
  }
}

// No other drop gains a name, loses one or has it changed.
pub proof fn renaming_spares_other_drops(
  before: Memory,
  after: Memory,
  line: Str,
  span: Span,
  drop: Int,
  page: Int?,
  other: Int,
) {
  require after.has_renamed(line, span, drop, page, since: before), other != drop
  claim every at, story in before.stories {
    after.stories[at].name_for(other) == story.name_for(other)
  }

  claim after.stories[before.stories.size].name_for(other) is none
}
