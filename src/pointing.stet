// Orders that give her nothing to search for. She asks two things of an order's words:
// - Do they name anything? The `has_only_stock_` functions are three ways of saying no.
// - If not, do they point at recent talk? That's either "the last thing", which is the last line
//   that she kept, or "that", which is whatever she has just kept or quoted.
part of requests

// Any order may have these, so they don't say what is to go.
const stock_words = """
  that, this, it, those, these, them, what, whatever, about, all, of, i, ive, just, ever, said, say,
  told, tell, typed, wrote, mentioned, you, your, the, my, me, for, last, previous, latest, earlier,
  before, one, thing, things, bit, part, stuff, line, story, stories, answer, sentence, message,
  word, words, name, names, drop, drops, joke, jokes, please, thanks, thank, ines, again, up, now,
  too, ok, okay, from, memory, memories, conversation, everything, anything, any, know, have,
  completely, forever, and, as, well, would, will, could, can, actually, then, anymore, more, so,
  far, today, tonight, we, weve, our, talked, whole, down, to, anyone, right, immediately,
  absolutely, remember, pls, plz, thx, sorry, lol, also
  """

fn is_stock_word(word: Word) -> Bool { word.is_in(stock_words) and not is_proper_name(word) }

// As in "what I just said" or "everything".
fn has_only_stock_words(object: [Word]) -> Bool { object.all(word => is_stock_word(word)) }

// Whether these are like "what I just said" or "that bit about Dad", and not "that to my sister".
fn has_only_stock_words_before_about(said: [Word]) -> Bool {
  named = without_afterword(said).find_where(word => not word.is_in(stock_words)) else return true
  said[..named].any(word => word.key == "about")
}

const most_stray_words = 2

// One or two small words are in too many lines to search for. So "a word of that" and "him" name
// nothing either.
fn has_only_stock_or_stray_words(object: [Word]) -> Bool {
  object.all(word => is_too_common_to_find(word) or is_stock_word(word))
    and object.count(word => not is_stock_word(word)) <= most_stray_words
    and (without_outer_stock_words(object).size <= most_stray_words
      or points_at_recent_talk(object))
}

// Whether a search for it would be one for a small word, as "here's" is, and "Will" isn't.
fn is_too_common_to_find(word: Word) -> Bool {
  if word.is_possessive and not word.is_in("wills, mays") {
    return phrases.is_small(word.key) or phrases.is_small(word.key.trim_suffix("s"))
  }

  not phrases.is_telling(word) and not is_proper_name(word)
}

// From the first word that isn't a stock word to the last.
fn without_outer_stock_words(object: [Word]) -> [Word] {
  start = object.find_where(word => not is_stock_word(word)) else return object[..0]
  end = object.find_last_where(word => not is_stock_word(word)) else panic("a word was found")
  object[start..end + 1]
}

// Whether they name nothing, and aren't for everything, this call, your name or jokes. They needn't
// point, so "him" passes too.
fn may_mean_recent_talk(object: [Word]) -> Bool {
  has_only_stock_or_stray_words(object) and extent_of(object) is :recent_talk
}

const pointing_words = """
  that, this, it, those, these, last, latest, previous, said, told, typed, wrote, mentioned, talked
  """

// With these, an order is about something other than the line before.
const elsewhere = """
  first, other, last time, last two, last three, last few, ago, before that, before last,
  before the last, after that, to yourself
  """

// "It was him" and "that she was" are things that I may have said.
const statements = cue_set("it is, it was, that he, that she, that they, that i was")

// Whether they have a word such as "that" or "last", and nothing leads it elsewhere.
fn points_at_recent_talk(object: [Word]) -> Bool {
  at = object.find_where(word => word.is_in(pointing_words)) else return false
  not object[..at].any(word => word.is_in("he, she, they"))
    and cue_size(object[at..], statements) == 0
    and not Gist.of(object).mentions(elsewhere)
}

// Whether they're a whole "that" or "the last thing", and don't lead up to a name as "about my"
// does.
fn is_complete_pointer(object: [Word]) -> Bool {
  may_mean_recent_talk(object)
    and points_at_recent_talk(object)
    and Gist.of(object).mentions("that, this, it, said, last, latest, previous")
}

// Tells "the last thing" or "my last story" from "that". "The last thing you said" is what she
// quoted, so it means "that".
fn means_last_line(object: [Word]) -> Bool {
  at = object.find_where(word => word.is_in("last, latest, previous")) else return false
  object.get(at + 1) is some(noun)
    and noun.is_in("thing, one, line, story, answer, message, sentence")
    and may_mean_recent_talk(object)
    and not Gist.of(object).mentions("you said, you just said, you told, you mentioned")
}

// Whether she can't tell what an order is for. A set phrase points by itself, and "everything about
// him" is less than everything.
fn is_aimless(object: [Word], phrasing: Phrasing) -> Bool {
  has_only_stock_or_stray_words(object) and match extent_of(object) {
    :recent_talk => phrasing is not :set_phrase and not points_at_recent_talk(object)
    :everything | :this_call | :unclear => not has_only_stock_words(object) or is_about_less(object)
    :name_or_jokes => false
  }
}

// These can follow the "about" of an order for everything, and leave it as wide.
const wide_subjects = cue_set("""
  me, my, our, your, the, this, it, what, whatever, all, everything, anything, absolutely, memory,
  memories, today, tonight, so far, now, right now, completely, forever, please, pls, plz, thanks,
  thank you, ok, okay, will you, would you, could you, can you
  """)

// As in "everything about will", where a stock word may be somebody's name.
fn is_about_less(object: [Word]) -> Bool {
  about = object.find_last_where(word => word.key == "about") else return false
  subject = object[about + 1..]
  is_her_name = subject is [word, ..] and word.key == "ines" and word.follows_mark
  not subject.is_empty() and not is_her_name and cue_size(subject, wide_subjects) == 0
}
