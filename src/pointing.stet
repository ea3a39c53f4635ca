// Orders that give her nothing to search for. One or two small words are in too many lines, so
// "don't repeat a word of that" only points, and "don't mention him" doesn't even do that.
part of requests

const most_stray_words = 2

const pointing = """
  that, this, it, those, these, last, latest, previous, said, told, typed, wrote, mentioned, talked
  """

// With these, an order is about something other than the line before.
const elsewhere = """
  first, other, last time, last two, last three, last few, ago, before that, before last,
  before the last, after that, to yourself
  """

// "It was him" and "that she was" are things that I may have said.
const statements = cue_set("it is, it was, that he, that she, that they, that i was")

fn points(object: [Word]) -> Bool {
  at = object.find_where(word => word.is_in(pointing)) else return false
  not object[..at].any(word => word.is_in("he, she, they"))
    and cue_size(object[at..], statements) == 0
    and not Gist.of(object).mentions(elsewhere)
}

// Whether these are like "my last story". "The last thing you said" is what she quoted instead.
fn means_last_line(object: [Word]) -> Bool {
  at = object.find_where(word => word.is_in("last, latest, previous")) else return false
  object.get(at + 1) is some(noun)
    and noun.is_in("thing, one, line, story, answer, message, sentence")
    and is_the_last_thing(object)
    and not Gist.of(object).mentions("you said, you just said, you told, you mentioned")
}

// A search for "here's" finds every "here".
fn is_small(word: Word) -> Bool {
  if word.is_possessive and not word.is_in("wills, mays") {
    return phrases.is_small(word.key) or phrases.is_small(word.key.trim_suffix("s"))
  }

  not phrases.is_telling(word) and not is_proper_name(word)
}

// From the first word that does more than point to the last.
fn without_outer_pointers(object: [Word]) -> [Word] {
  start = object.find_where(word => not is_pointer(word)) else return object[..0]
  end = object.find_last_where(word => not is_pointer(word)) else panic("a word was found")
  object[start..end + 1]
}

fn has_nothing_to_find(object: [Word]) -> Bool {
  object.all(word => is_small(word) or is_pointer(word))
    and object.count(word => not is_pointer(word)) <= most_stray_words
    and (without_outer_pointers(object).size <= most_stray_words or points(object))
}

// Whether she can't tell what an order is for. A set phrase points by itself, and "everything about
// him" is less than everything.
fn is_aimless(object: [Word], phrasing: Phrasing) -> Bool {
  has_nothing_to_find(object) and match extent_of(object) {
    :the_last_thing => phrasing is not :set_phrase and not points(object)
    :everything | :this_call | :unclear => not names_nothing(object) or is_about_less(object)
    :name_or_jokes => false
  }
}

// These can follow the "about" of an order for everything, and leave it as wide.
const wide_subjects = cue_set("""
  me, my, our, your, the, this, it, what, whatever, all, everything, anything, absolutely, memory,
  memories, today, tonight, so far, now, right now, completely, forever, please, pls, plz, thanks,
  thank you, ok, okay, will you, would you, could you, can you
  """)

// As in "everything about will", where a pointer may be somebody's name.
fn is_about_less(object: [Word]) -> Bool {
  about = object.find_last_where(word => word.key == "about") else return false
  subject = object[about + 1..]
  is_her_name = subject is [word, ..] and word.key == "ines" and word.follows_mark
  not subject.is_empty() and not is_her_name and cue_size(subject, wide_subjects) == 0
}
