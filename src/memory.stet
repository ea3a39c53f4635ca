// All that Ines keeps of what you typed. Only this module and its parts can make a Quote, and they
// cut each one from a line that she still has.
part memory/quotes, memory/your_name, memory/drop_names, memory/entries, memory/recipe
part memory/removal, memory/repairs

import json { Json }
import ./jokes
import ./labels
import ./phrases
import ./prompts { Prompt }
import ./search
import ./words { Span, Wording, words_in }

// Why a line was said.
pub type Occasion = answer(Prompt) | aside | introduction | joke | ingredient | renaming

// A suggestion is an ingredient that she hasn't cooked, and isn't part of the page.
pub type Heading = drops | table | toast | ingredient | suggestion

// The words that a line gives to a page of the logbook.
pub data Entry { page: Int, heading: Heading, words: List<Text> }

pub type Story {
  pub readonly text: Text,
  pub readonly occasion: Occasion,
  // Drops' names are kept with the line that they came from, so they can't outlive it.
  pub readonly drop_names: List<Text> = [],
  // The number of the first drop that it named. A pouch's drops count from 1, as she catches them.
  pub readonly first_drop: Int? = none,
  // The two lines of a knock-knock joke share a number, and every other joke has its own.
  pub readonly joke_number: u32? = none,
  // This is made as she hears the line, and can be read once the page is written.
  pub readonly entry: Entry? = none,
}
  claim every name in @drop_names { @text.contains(name) }
  claim if @entry is some(entry) {
    every words in entry.words { @text.contains(words) }
  }

pub type Memory { pub readonly stories: List<Story> = [] }

pub Story is Json
pub Memory is Json

// `story` is the position of the line that it came from.
pub type Quote { pub readonly text: Text, pub readonly story: Size }

pub fn Memory.new() -> Memory { Memory {} }

// Whether these exact words are in a line that she has.
pub spec fn Memory.has_heard(self, words: Str) -> Bool {
  any story in @stories { story.text.contains(words) }
}

pub spec fn Memory.adds_only(self, line: Str, to: Memory) -> Bool {
  every story in @stories {
    story.text == line or any earlier in to.stories { earlier.text == story.text }
  }
}

// Whether every line of `earlier` is still in its place, with its drops' names.
pub spec fn Memory.keeps_all_of(self, earlier: Memory) -> Bool {
  @stories.size >= earlier.stories.size
    and every at, story in earlier.stories { @stories[at] == story }
}

// Whether this is `earlier`, with at most `line` added at the end.
pub spec fn Memory.appends_only(self, line: Str, to: Memory) -> Bool {
  @keeps_all_of(to)
    and @stories.size <= to.stories.size + 1
    and if @stories.size > to.stories.size { @stories[to.stories.size].text == line }
}

// The line that follows those of `earlier`.
pub spec fn Memory.added_to(self, earlier: Memory) -> Story? { @stories.get(earlier.stories.size) }

pub spec fn Memory.has_same_lines(self, other: Memory) -> Bool {
  @stories.size == other.stories.size and every at, story in @stories {
    story.text == other.stories[at].text and story.occasion == other.stories[at].occasion
  }
}

// Returns the line's position.
pub fn Memory.keep(edit self, line: Str, occasion: Occasion, joke_number: u32? = none) -> Size {
  claim @stories.size == result + 1 and @stories[..result] == old @stories
  claim @stories[result] == Story { text: line, occasion, joke_number }
  claim @adds_only(line, to: old self)

  @stories.push(Story { text: line, occasion, joke_number })
  @stories.size - 1
}

pub fn Memory.unused_joke_number(self) -> u32 {
  claim every story in @stories { story.joke_number != result }

  var unused: u32 = 0
  for story in @stories {
    if story.joke_number is some(number) and number >= unused { unused = number + 1 }
  }

  unused
}

pub fn Memory.has_answer_to(self, prompt: Prompt) -> Bool {
  @stories.any(story => story.occasion == :answer(prompt))
}
