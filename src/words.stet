// Splits a typed line into sentences and words, and remembers where each word came from.
//
// Words are compared with lists of three kinds, which all spell a word as its `key` does:
// - A plain string with commas, such as "is, are, thank you", is the usual kind. `Word.is_in` and
//   `Gist` take one, and only a Gist knows "cook*". It's split anew at each use.
// - A `word_set` has single words, and suits a long list that's tried on every word of a line.
// - A `cue_set` may have phrases, and `cue_size` tells how many of the next words make one. Use it
//   to step over a phrase, or to try a list at every word of a line.
import unicode

// A range of bytes in a typed line.
pub data Span { start: Size, end: Size }

pub data Word {
  key: Text,  // in lower case, without accents or apostrophes, so "Avó's" is "avos"
  span: Span,
  is_capitalized: Bool,
  is_contraction: Bool,  // This tells "she'll" from "shell".
  is_possessive: Bool,
  // Only a space lies between this word and the one before, so they can be quoted together.
  is_joined: Bool,
  follows_mark: Bool,  // There's more than blank space before it, such as a comma or a minus sign.
}

pub data Sentence { words: List<Word>, ending: Ending }
pub type Ending = open | full_stop | question_mark

pub const titles = "mr, mrs, ms, dr, st"  // Their full stops don't end a sentence.

pub fn sentences(line: Str) -> List<Sentence> {
  var all = List<Sentence>(), words = List<Word>(), previous_end = 0
  for span in word_spans(line) {
    gap = line[previous_end..span.start]
    follows_title = gap == ". " and words.last() is some(last) and last.is_in(titles)
    if not words.is_empty() and ending_in(gap) is not :open and not follows_title {
      all.push(Sentence { words: replace(edit words, []), ending: ending_in(gap) })
    }

    is_joined = (gap == " " or follows_title) and not words.is_empty()
    words.push(Word.at(line, span, is_joined, follows_mark: not gap.is_blank()))
    previous_end = span.end
  }

  if not words.is_empty() {
    all.push(Sentence { words, ending: ending_in(line[previous_end..]) })
  }

  all
}

pub fn words_in(line: Str) -> List<Word> {
  claim every word in result {
    any sentence in sentences(line) { sentence.words.has(word) }
  }

  sentences(line).flat_map(sentence => copy sentence.words)
}

fn ending_in(gap: Str) -> Ending {
  if gap.has('?') { return :question_mark }
  if gap.has('!') or gap.has('.') and not gap.contains("..") { :full_stop } else { :open }
}

// A hyphen or an apostrophe is part of a word if it stands alone between two letters. An accent
// needs a letter to sit on, since emoji have such marks too.
fn word_spans(line: Str) -> List<Span> {
  var spans = List<Span>(), continues_at: Int? = none
  for (at, char) in unicode.char_indices(line) {
    end = at + char.utf8_size()
    if is_word_char(char) or is_accent(char) and spans.last()?.end == at {
      start = if continues_at == at and spans.pop() is some(so_far) { so_far.start } else { at }
      spans.push(Span { start, end })
      continues_at = end
    } else if (char == '-' or is_apostrophe(char)) and spans.last()?.end == at {
      continues_at = end
    }
  }

  spans
}

fn is_word_char(char: Char) -> Bool {
  unicode.is_letter(char) and not is_apostrophe(char) or unicode.is_digit(char)
}

fn is_apostrophe(char: Char) -> Bool { char is '\'' | '’' | '‘' | '´' | '`' | 'ʼ' }

fn is_accent(char: Char) -> Bool { unicode.category(char).label.starts_with("M") }

fn Word.at(line: Str, span: Span, is_joined: Bool, follows_mark: Bool) -> Word {
  typed = line[span.start..span.end]
  var lower = "", key = ""
  for char in unicode.nfd(unicode.lower(typed)).chars {
    lower.push_char(if is_apostrophe(char) { '\'' } else { char })
    if not is_apostrophe(char) and not is_accent(char) { key.push_char(char) }
  }

  Word {
    key,
    span,
    is_capitalized: typed.first_chars(1).char_list().any(char => unicode.is_upper(char)),
    is_contraction: ["'ll", "'d", "'re", "'ve", "'m", "n't"].any(tail => lower.ends_with(tail)),
    is_possessive: lower.ends_with("'s"),
    is_joined,
    follows_mark,
  }
}

// `list` has commas between its words, as in "is, are, was".
pub fn Word.is_in(self, list: Str) -> Bool { list.split(',').any(item => item.trim() == @key) }

// `list` has only spaces between its words.
pub fn word_set(list: Str) -> Set<Text> { Set.of(list.words().map(word => "{word}")) }

pub type CueSet { cues: Set<Text>, most_words: Size }

// `list` has commas between its cues.
pub fn cue_set(list: Str) -> CueSet {
  cues = list.split(',').map(cue => "{cue.trim()}")
  most_words = cues.map(cue => cue.words().count()).max() else panic("a split has a part")
  CueSet { cues: Set.of(cues), most_words }
}

// How many words are in the longest cue that `said` begins with, or 0. It reads no further than the
// set's longest cue, so it's cheap to call at every word of a long line.
pub fn cue_size(said: [Word], set: CueSet) -> Size {
  var opening = "", longest = 0
  for at, word in said.first_items(set.most_words) {
    opening.add(word.key)
    if set.cues.has(opening) { longest = at + 1 }
    opening.add(" ")
  }

  longest
}

// Words with the punctuation and capitals taken out, to search for cues in. A list of cues has
// commas between them, and a cue that ends in * matches any ending, as in "who are you, cook*".
pub type Gist { spaced: Text }

pub fn Gist.of(words: [Word]) -> Gist {
  var spaced = " "
  for word in words { spaced.add("{word.key} ") }
  Gist { spaced }
}

pub fn Gist.of_line(line: Str) -> Gist { Gist.of(words_in(line)) }

pub fn Gist.mentions(self, cues: Str) -> Bool {
  cues.split(',').any(cue => @spaced.contains(pattern(cue)))
}

pub fn Gist.starts_with(self, cues: Str) -> Bool {
  cues.split(',').any(cue => @spaced.starts_with(pattern(cue)))
}

pub fn Gist.is_one_of(self, cues: Str) -> Bool {
  cues.split(',').any(cue => @spaced == pattern(cue))
}

// Two lines have the same wording if one repeats the other word for word, with nothing more.
pub type Wording = of_words(Gist) | wordless(Text)

pub fn Wording.of_line(line: Str) -> Wording {
  said = words_in(line)
  if said.is_empty() { :wordless(line) } else { :of_words(Gist.of(said)) }
}

// Whether the words hold one of the cues, and otherwise only padding. So "bye for now" is a
// goodbye, and "we never said goodbye" isn't.
pub fn says_only(said: [Word], cues: Str, padding: Str) -> Bool {
  gist = Gist.of(said)
  found = cues.split(',').filter(cue => gist.mentions(cue))
  cue_words = found.flat_map(cue => cue.words().list())
  not found.is_empty() and said.all(word => cue_words.has(word.key) or word.is_in(padding))
}

fn pattern(cue: Str) -> Text {
  if cue.trim().strip_suffix("*") is some(stem) { " {stem}" } else { " {cue.trim()} " }
}

// Whether a word looks like a hand falling on the keyboard.
pub fn Word.is_noise(self) -> Bool {
  if not @key.is_ascii() { return false }
  if @key.size > 28 or Gist.of([copy self]).starts_with("asd*, qwe*, sdf*, zxc*, jkl*") {
    return true
  }

  var run = 0, longest_run = 0
  for byte in @key.bytes {
    run = if byte.is_letter() and not "aeiouy".has(byte) { run + 1 } else { 0 }
    longest_run = max(longest_run, run)
  }

  longest_run >= 6 or longest_run == @key.size >= 4
}
