// Finds words again in what was said, whatever their case, accents or endings.
import unicode
import ./phrases
import ./words { Word, words_in }

// One word, or several in a row, as the stems that they're compared by.
pub type Term {
  stems: Text,
  // Simon and Simone share a stem. Here it has its final e or not, or both if an ending hides that.
  spellings: Text,
}

// You may say "my gran" one day and "my grandmother" the next.
const same_people: List<Text> = [
  "mother, mum, mummy, mom, mommy, mama, mam, mammy",
  "father, dad, daddy, papa",
  "grandmother, grandma, gran, granny, nan, nana, nanny, nonna, oma, abuela",
  "grandfather, grandpa, grandad, granddad, opa, abuelo",
  "aunt, auntie",
  "child, children",
  "grandchild, grandchildren",
  "stepchild, stepchildren",
]

// A stem in brackets matches only itself.
const family_stems: Map<Text, Text> = Map.of_pairs(same_people.flat_map(group => {
  group.split(',').map(name => (without_ending(name.trim()), "<{group.cut(',').0}>"))
}))

pub fn Term.of(said: [Word]) -> Term {
  var term = Term { stems: " ", spellings: " " }
  for word in said {
    for part in with_script_breaks(without_apostrophe(word)).split('-') { term.add(part) }
  }

  term
}

fn Term.add(edit self, key: Str) {
  stem = stem_of(key)
  @stems.add("{stem} ")
  has_e: Bool? = if stem.starts_with("<") { none } else { has_final_e(key) }
  if has_e != true { @spellings.add("{stem} ") }
  if has_e != false { @spellings.add("{stem}e ") }
}

pub fn Term.of_line(line: Str) -> Term { Term.of(words_in(line)) }

pub fn Term.has(self, part: Term) -> Bool {
  // A line's own words always find it.
  claim if part == self { result }

  if part == self { return true }

  bare = part.stems.trim()
  if bare.chars.any(char => is_unspaced(char)) { return @stems.contains(bare) }

  @stems.contains(part.stems)
    and part.spellings.words().any(spelling => @spellings.contains(" {spelling} "))
}

// These scripts run words together, or as Korean does, a word and the small ones after it.
fn is_unspaced(char: Char) -> Bool {
  "Hani Hira Kana Bopo Hang Thai Laoo Khmr Mymr Tibt Java Bali Yiii".contains(
    unicode.script(char).label
  )
}

// Puts a hyphen on each side of the name in "我和Daniel去了".
fn with_script_breaks(key: Str) -> Text {
  if key.is_ascii() { return key }

  var broken = "", was_unspaced = false
  for char in key.chars {
    if not broken.is_empty() and is_unspaced(char) != was_unspaced { broken.push('-') }
    broken.push_char(char)
    was_unspaced = is_unspaced(char)
  }

  broken
}

pub fn mentions_any(line: Str, terms: [Term]) -> Bool {
  whole = Term.of_line(line)
  terms.any(term => whole.has(term))
}

// "Sam's" and "Sam'll" are about Sam, and "she'll" isn't about a shell.
fn without_apostrophe(word: Word) -> Str {
  if not word.is_possessive and not word.is_contraction { return word.key }

  for tail in ["s", "ll", "d", "re", "ve", "m"] {
    if word.key.strip_suffix(tail) is some(head) { return head }
  }

  word.key
}

// A small word is in nearly every line, so no other word may share its stem.
fn stem_of(key: Str) -> Text {
  if phrases.is_small(key) { return "<{key}>" }

  stem = without_ending(key)
  family_stems.get(stem) else stem
}

// Not a real stem, but the same for "puppy" and "puppies", or "swim" and "swimming".
fn without_ending(word: Str) -> Text {
  if word.size == 4 and word.ends_with("ied") { return word[..3] }

  singular = without_s(word)
  stem = without(without(singular, "ing"), "ed")
  if without(singular, "ing").ends_with("eed") and stem.ends_with("e") { return stem }  // "agre-ed"
  if stem != singular and is_short(stem) { return "{stem}e" }
  if stem != singular and has_doubled_end(stem) { return stem[..stem.size - 1] }
  if stem.strip_suffix("y") is some(head) { return "{head}i" }

  // The e tells "care" from "car", but "boxes" only has it for the plural.
  shorter = without(stem, "e")
  if is_short(shorter) { stem } else if shorter.size > 4 { without_s(shorter) } else { shorter }
}

// Whether the plain form of a word ends in e. This is none for "baked" or "boxes", which don't
// tell.
fn has_final_e(word: Str) -> Bool? {
  is_hidden = ["ed", "eds", "ing", "ings", "y", "ies", "oes", "ses", "xes", "zes", "hes"].any(
    ending => word.ends_with(ending)
  )
  if is_hidden { none } else { without_s(word).ends_with("e") }
}

fn without(word: Str, ending: Literal) -> Str {
  if word.strip_suffix(ending) is some(shorter) and shorter.size >= 3 { shorter } else { word }
}

fn without_s(word: Str) -> Str {
  if word.ends_with("ss") { word } else { without(word, "s") }
}

const vowels = ascii_set("aeiou")
const doubling = ascii_set("bdgklmnprtv")

// Whether it's one syllable, such as "hop", that an e would make another word of.
fn is_short(stem: Str) -> Bool {
  [.., _, last] = stem.bytes else return false
  doubling.has(last) and stem.find_in(vowels) == stem.size - 2
}

// Whether an ending doubled the last letter, as in "hopp-ed" and "travell-ed" but not "call-ed".
fn has_doubled_end(stem: Str) -> Bool {
  if ["picnick", "panick", "mimick", "traffick", "frolick"].has(stem) { return true }
  if ["ball", "call", "stall", "fill", "tell"].any(word => stem.ends_with(word)) { return false }

  [_, _, .., before, last] = stem.bytes else return false
  before == last and doubling.has(last) and (last != 'l' or not is_short(stem[..stem.size - 1]))
}
