// What you have asked to be called.
part of memory

// What you last asked to be called.
pub fn Memory.your_name(self) -> Quote? {
  claim if result is some(quote) { @has_heard(quote.text) }

  story = try @stories.find_last_where(
    each => each.occasion is :introduction and phrases.introduced_name(each.text) is not none
  )
  @quote(story, try phrases.introduced_name(@stories[story].text))
}

// Every name that you've given her.
pub fn Memory.your_names(self) -> List<search.Term> {
  var names = List<search.Term>()
  for story in @stories {
    found = phrases.own_names(story.text)
    if not found.is_empty() and not story.was_not_taken_for_a_name() { names.append(found) }
  }

  names
}

fn Story.was_not_taken_for_a_name(self) -> Bool {
  @occasion is :aside | :answer(_) and phrases.is_bare_introduction(@text)
}

pub spec fn Memory.repeats_your_name(self, story: Story) -> Bool {
  any name in @your_names() { story.has(name) }
}
