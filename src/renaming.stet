// Giving the last drop that she caught a name of your own.
part of visit

type NoDrop = none_caught | lost_track

// Why there's no drop that she can rename, or none if there is one.
fn Visit.why_no_drop(self) -> NoDrop? {
  if @cabin.catch_count() <= 0 { return :none_caught }
  if @memory.can_place_last_name() { none } else { :lost_track }
}

// Whether a line with this meaning, if it came now, would rename a drop.
pub spec fn Visit.would_rename(self, meaning: Meaning) -> Bool {
  meaning is :renaming(some(_)) and @cabin.catch_count() > 0 and @memory.can_place_last_name()
}

// Whether the last drop has these words for its name, or else her memory is as it was.
pub spec fn Visit.has_heard_renaming(self, line: Str, words: Span?, before: Visit) -> Bool {
  if words is some(span) and before.would_rename(:renaming(words)) {
    page: Int? = if before.stage is :after_dinner { none } else { before.page_number() }
    @memory.has_renamed(line, span, before.cabin.catch_count(), page, since: before.memory)
  } else {
    @memory == before.memory
  }
}

fn Visit.hear_renaming(edit self, line: Str, words: Span?) {
  claim @has_heard_renaming(line, words, old self)
  claim @memory.adds_only(line, to: old @memory)

  if @why_no_drop() is some(reason) {
    @voice.say(no_drop_script(reason))
    return @voice.say("When I next catch one, it's yours. Say call that one, and then the name.")
  }

  span = words else return @voice.say("""
    I'm sorry, I couldn't get that onto the roll. Say call that one, and then the name, in one to six
    words.
    """)

  page: Int? = if @stage is :after_dinner { none } else { @page_number() }
  @voice.say(
    """
      - “%” it is. Yes, that suits it better.
      - For the log: that drop now answers to “%”.
      """,
    @memory.rename_last_drop(line, span, @cabin.catch_count(), page),
  )
  if page is none {
    @voice.say("The page is in ink, though, so that stays as I wrote it.")
  }
}

table no_drop_script(reason: NoDrop) -> Literal {
  :none_caught => "I'm sorry, I have no drop to rename. I haven't caught one from this pouch yet."
  :lost_track  => "I'm sorry, I have no drop to rename. I've lost track of which one I caught last."
}
