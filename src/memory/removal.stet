// Taking lines out of her memory, with all that came from them.
part of memory

// The lines to forget, in terms that her memory can test by itself. Each field picks more of them.
pub data Selection {
  everything: Bool,
  introductions: Bool,
  jokes: Bool,
  answers_to: List<Prompt>,
  terms: List<search.Term>,
  wordings: List<Wording>,
  last_line: Bool,  // with its repeats. This is no mere wording, and `Memory.forget` says why.
}

pub spec fn Story.has(self, term: search.Term) -> Bool { search.Term.of_line(@text).has(term) }

pub spec fn Story.repeats(self, line: Str) -> Bool {
  Wording.of_line(@text) == Wording.of_line(line)
}

pub spec fn Story.shares_a_joke_with(self, other: Story) -> Bool {
  @joke_number is not none and @joke_number == other.joke_number
}

pub spec fn Memory.goes_with_last_line(self, story: Story) -> Bool {
  @stories.last() is some(last) and (story.repeats(last.text) or story.shares_a_joke_with(last))
}

// Whether a selection picks this line by what it is or says, wherever it stands.
pub spec fn Story.is_picked_by(self, selection: Selection) -> Bool {
  selection.everything
    or selection.wordings.has(Wording.of_line(@text))
    or any term in selection.terms { @has(term) }
    or match @occasion {
      :introduction => selection.introductions
      :joke => selection.jokes
      :answer(prompt) => selection.answers_to.has(prompt)
      :aside | :ingredient | :renaming => false
    }
}

// Whether a selection picks this line or the other line of its joke, or takes it with the last
// line.
pub spec fn Memory.loses(self, story: Story, selection: Selection) -> Bool {
  opaque
  story.is_picked_by(selection)
    or selection.last_line and @goes_with_last_line(story)
    or any other in @stories {
      other.shares_a_joke_with(story) and other.is_picked_by(selection)
    }
}

pub fn Memory.forget(edit self, selection: Selection) {
  // Each line that's selected goes, with the rest of its joke. The others stay as they were.
  claim @stories == (old @stories).filter(story => not (old self).loses(story, selection))
  claim every story in @stories { not story.is_picked_by(selection) }

  // She's never left with half a joke, unless the other half went as a repeat of the last line.
  claim every kept in @stories {
    every other in old @stories {
      if other.shares_a_joke_with(kept) and not @stories.has(other) {
        selection.last_line
          and (old @stories).last() is some(last)
          and other.repeats(last.text)
          and not other.shares_a_joke_with(last)
      }
    }
  }

  var widened = copy selection, whole_jokes = @jokes_touched_by(selection)

  // The last line joins only once those jokes are found. "The last thing" may take the rest of its
  // own joke, but not the rest of an earlier one that has a repeat of it.
  if selection.last_line and @stories.last() is some(last) {
    widened.wordings.push(Wording.of_line(last.text))
    if last.joke_number is some(number) { whole_jokes.add(number) }
  }

  @stories.retain(story => not (widened.covers(story) or story.is_part_of(whole_jokes)))
  prove @stories == (old @stories).filter(story => not (old self).loses(story, selection)) by {
    filter_same(
      old @stories,
      story => not (widened.covers(story) or story.is_part_of(whole_jokes)),
      story => not (old self).loses(story, selection),
    )
  }
}

fn Selection.covers(self, story: Story) -> Bool {
  claim result == story.is_picked_by(self)

  @everything
    or @introductions and story.occasion is :introduction
    or @jokes and story.occasion is :joke
    or story.occasion is :answer(prompt) and @answers_to.has(prompt)
    or not @wordings.is_empty() and @wordings.has(Wording.of_line(story.text))
    or not @terms.is_empty() and search.mentions_any(story.text, @terms)
}

fn Memory.jokes_touched_by(self, selection: Selection) -> Set<u32> {
  claim every number: u32 {
    result.has(number) == any story in @stories {
      story.joke_number == number and story.is_picked_by(selection)
    }
  }

  var touched = Set<u32>()
  for story in @stories {
    if story.joke_number is some(number) and selection.covers(story) { touched.add(number) }
  }

  touched
}

fn Story.is_part_of(self, joke_numbers: Set<u32>) -> Bool {
  @joke_number is some(number) and joke_numbers.has(number)
}

// The position of the latest joke, unless the terms name one.
pub fn Memory.unnamed_joke(self, terms: [search.Term]) -> Size? {
  claim if result is some(joke) { joke < @stories.size and @stories[joke].occasion is :joke }
  claim if result is some(joke) {
    every later in @stories[joke + 1..] { later.occasion is not :joke }
  }

  claim (result is not none)
    == (any story in @stories { story.occasion is :joke } and every story in @stories {
      if story.occasion is :joke {
        every term in terms { not story.has(term) }
      }
    })

  if @stories.any(story => story.occasion is :joke and search.mentions_any(story.text, terms)) {
    return none
  }

  @stories.find_last_where(story => story.occasion is :joke)
}

pub spec fn Memory.repeats_unnamed_joke(self, story: Story, terms: [search.Term]) -> Bool {
  @unnamed_joke(terms) is some(joke) and story.repeats(@stories[joke].text)
}
