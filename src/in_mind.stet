// What "that" would mean, if the next line were "forget that".
part of visit

type GoneAlready = never_kept | just_forgotten

spec fn Visit.is_meant_by_that(self, story: Story) -> Bool {
  if not @in_mind.is_empty() { return @in_mind.has(Wording.of_line(story.text)) }

  @memory.stories.last() is some(latest) and story.repeats(latest.text)
}

pub spec fn Visit.has_nothing_for_that(self) -> Bool {
  every story in @memory.stories { not @asks_for(Request { that: true }, story) }
}

// This ends each turn. She had `count_before` lines when it began.
fn Visit.note_what_that_covers(edit self, line: Str, meaning: Meaning, count_before: Size) {
  claim if meaning is :unsure {
    @in_mind == old @in_mind and @gone_already == old @gone_already
  }

  claim if meaning is not :unsure and @memory.stories.size > count_before {
    @gone_already is none
      and @in_mind.has(Wording.of_line(line))
      and every story in @memory.stories {
        if story.text == line { @is_meant_by_that(story) }
      }
  }

  if meaning is :unsure { return }

  was_kept = @memory.stories.size > count_before
  has_forgotten = @memory.stories.size < count_before
  asked_name = meaning is :question(:your_name) | :story(_, some(:your_name))
  var mentioned = @quoted_wordings(counts_name: asked_name)
  if was_kept { mentioned.push(Wording.of_line(line)) }

  // Other talk leaves "that" where it was.
  if has_forgotten or not mentioned.is_empty() { @in_mind = mentioned }

  @gone_already = if has_forgotten {
    :just_forgotten
  } else if not was_kept and @has_passed_over(meaning) {
    :never_kept
  } else {
    none
  }
}

// The lines that this reply quotes from. Your name counts only if you asked for it, and not when
// she greets you by it.
fn Visit.quoted_wordings(self, counts_name: Bool) -> List<Wording> {
  @voice.quotes
    .filter(quote => counts_name or @memory.stories[quote.story].occasion is not :introduction)
    .map(quote => Wording.of_line(@memory.stories[quote.story].text))
}

// Whether "forget that" would most likely mean this line itself, although she didn't keep it.
fn Visit.has_passed_over(self, meaning: Meaning) -> Bool {
  match meaning {
    :static | :foreign | :distress | :question(:unknown) | :ingredient(none) | :renaming(_) => true
    :question(_) => @voice.quotes.is_empty()
    else => false
  }
}
