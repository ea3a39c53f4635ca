// Fills in what an older version didn't save. `logbook.load` runs these on every logbook, and
// nothing else does.
part of memory

// An older logbook doesn't say which lines make one joke, so this goes by how they read.
pub fn Memory.number_older_jokes(edit self) {
  claim @has_same_lines(old self)

  var number = @unused_joke_number()
  for at in 0..@stories.size {
    if not @stories[at].is_unnumbered_joke() { continue }

    goes_on = @stories.get(at + 1) is some(next)
      and next.is_unnumbered_joke()
      and jokes.reads_as_knock_knock(@stories[at].text, next.text)
    @stories[at].joke_number = number
    if not goes_on { number += 1 }
  }
}

fn Story.is_unnumbered_joke(self) -> Bool { @occasion is :joke and @joke_number is none }

// An older logbook doesn't say which drop has which name. That's plain only if none is nameless.
pub fn Memory.number_older_drops(edit self, catch_count: Int) {
  claim @has_same_lines(old self)

  if @drop_names().size != catch_count { return }

  var drop = 1
  for edit story in @stories {
    if not story.drop_names.is_empty() { story.first_drop = drop }
    drop += story.drop_names.size
  }
}

// An older logbook has no entries, and doesn't say where the lines for the pouch under way begin.
// So after the first pouch, this only enters those from its first named drop onward.
pub fn Memory.enter_older_lines(edit self, page: Int) {
  // No other page gains or loses a word.
  claim @has_same_lines(old self)
  claim every at, story in old @stories {
    @stories[at].entry == story.entry or story.entry is none and @stories[at].entry?.page == page
  }

  var is_this_pouch = page == 1
  for at in 0..@stories.size {
    if not @stories[at].drop_names.is_empty() { is_this_pouch = true }
    if is_this_pouch and @stories[at].entry is none { @enter(at, page) }
  }
}
