// Finds words again in what was said, whatever their case, accents or endings.
import ./words { Word, words_in }

// One word, or several in a row, as the stems that they're compared by.
pub type Term { stems: Text }

// You may say "my gran" one day and "my grandmother" the next.
const same_people: List<Text> = [
  "mother, mum, mummy, mom, mommy, mama, mam",
  "father, dad, daddy, papa",
  "grandmother, grandma, gran, granny, nan, nana, nonna, oma, abuela",
  "grandfather, grandpa, grandad, granddad, opa, abuelo",
  "aunt, auntie",
]

// The brackets keep "mother" from being found inside "grandmother".
const family_stems: Map<Text, Text> = Map.of_pairs(same_people.flat_map(group => {
  group.split(',').map(name => (without_ending(name.trim()), "<{group.cut(',').0}>"))
}))

pub fn Term.of(said: [Word]) -> Term {
  var stems = " "
  for word in said {
    key = if word.is_possessive { word.key.trim_suffix("s") } else { word.key[..] }
    for part in key.split('-') {
      stem = without_ending(part)
      stems.add("{family_stems.get(stem) else stem} ")
    }
  }

  Term { stems }
}

pub fn Term.of_line(line: Str) -> Term { Term.of(words_in(line)) }

pub fn Term.has(self, part: Term) -> Bool {
  // A line's own words always find it.
  claim if part == self { result }

  // A long word counts even inside another, as after a typo. Some scripts have no spaces at all.
  bare = part.stems.trim()
  @stems.contains(if bare.size >= 5 or not bare.is_ascii() { bare } else { part.stems[..] })
}

pub fn mentions_any(line: Str, terms: [Term]) -> Bool {
  whole = Term.of_line(line)
  terms.any(term => whole.has(term))
}

// Not a real stem, but the same for "puppy" and "puppies", or "swim" and "swimming".
fn without_ending(word: Str) -> Text {
  var stem = word
  for ending in ["s", "ing", "ed", "e", "s", "y", "i"] {
    if stem.ends_with("ss") { break }
    if stem.strip_suffix(ending) is some(shorter) and shorter.size >= 3 { stem = shorter }
  }

  if stem.size > 3 and stem.is_ascii() and stem[stem.size - 1] == stem[stem.size - 2] {
    stem = stem[..stem.size - 1]
  }

  stem
}
