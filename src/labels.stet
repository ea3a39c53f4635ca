// Finds the few words that you give her in "Oh, please add ginger, my aunt swore by it" or "Call
// that one Mister Whiskers".
import ./phrases
import ./requests { polite_size }
import ./words { Span, Word, sentences, words_in }

const most_words = 6

pub fn begins_with_add(said: [Word]) -> Bool { said.get(polite_size(said))?.key == "add" }

pub fn ingredient_in(line: Str) -> Span? {
  said = words_in(line)
  if begins_with_add(said) { label_from(line, said, polite_size(said) + 1) } else { none }
}

pub fn begins_with_call_that(said: [Word]) -> Bool {
  [call, that, drop, ..] = said[polite_size(said)..] else return false
  call.key == "call"
    and that.key == "that"
    and drop.is_in("one, drop")
    and not that.follows_mark
    and not drop.follows_mark
}

pub fn new_name_in(line: Str) -> Span? {
  said = words_in(line)
  if begins_with_call_that(said) { label_from(line, said, polite_size(said) + 3) } else { none }
}

// From "call" to the end of the name, or just the name if the rest can't be printed.
pub fn renaming_in(line: Str) -> Span? {
  name = try new_name_in(line)
  said = words_in(line)
  asking = said[polite_size(said)..].filter(word => word.span.end <= name.end)
  phrases.stretch(line, asking) else name
}

// The words from `first` up to the first comma or the sentence's end, less any "please" that ends
// them, unless there are none or too many.
fn label_from(line: Str, said: [Word], first: Size) -> Span? {
  sentence_starts = Set.of(sentences(line).map(sentence => sentence.words[0].span.start))
  var end = first, word_count = 0
  while end < said.size {
    start = said[end].span.start
    gap = line[said[end - 1].span.end..start]
    is_decimal_point = gap == "." and line[start - 2].is_digit() and line[start].is_digit()
    if not is_decimal_point {
      if gap.has(',') or sentence_starts.has(start) { break }
      word_count += 1
    }

    end += 1
  }

  while end > first and said[end - 1].key == "please" {
    end -= 1
    word_count -= 1
  }

  if word_count > most_words { none } else { phrases.stretch(line, said[first..end]) }
}
