// What "that" would mean, if the next line were "forget that".
part of visit

type GoneAlready = never_kept | just_forgotten

spec fn Visit.is_meant_by_that(self, story: Story) -> Bool {
  if not @in_mind.is_empty() { return @in_mind.has(Wording.of_line(story.text)) }

  @memory.stories.last() is some(latest) and story.repeats(latest.text)
}

// Notes what "that" would mean next: the line that she has just kept, and those that she quoted
// from. Your name only counts if you asked for it, and not when she greets you by it.
fn Visit.bear_in_mind(edit self, line: Str, was_kept: Bool, asked_name: Bool = false) {
  claim if was_kept { @in_mind.has(Wording.of_line(line)) }
  claim every story in @memory.stories {
    if was_kept and story.text == line { @is_meant_by_that(story) }
  }

  quoted = @voice.quotes.filter(
    quote => asked_name or @memory.stories[quote.story].occasion is not :introduction
  )
  if not was_kept and quoted.is_empty() { return }

  @in_mind = quoted.map(quote => Wording.of_line(@memory.stories[quote.story].text))
  if was_kept { @in_mind.push(Wording.of_line(line)) }
}
