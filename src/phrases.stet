// Picks the parts of a line that are worth repeating. They're returned as spans of the line, so a
// poor guess here can make a dull name, but never a misquote.
import ./grief
import ./questions { start_of_asking }
import ./search { Term }
import ./words { Gist, Span, Word, sentences, titles, word_set, words_in }

const longest_name = 3  // in words
const longest_passage = 14

const determiners = "a, an, the, my, our, her, his, their, some, every, that, those, these"
const joiners = "and, but, because, while, when, so, which, until, then, though, well, oh"

const small_words = word_set("""
  a an the my our her his their its your some any every each that those these this such no not i me
  we us you he him she it they them myself herself himself ourselves mine ours yours one ones im ive
  id youre hes shes theyre thats theres whats dont didnt doesnt cant couldnt wont wouldnt isnt wasnt
  werent havent who whom whose what which when where why how whatever whenever and but or nor so if
  as than then because while until till though although unless since of in on at to for from with
  without by about into onto over under up down out off through across around behind beside between
  before after during against along near past inside outside am is are was were be been being do
  does did done have has had having will would can could shall should may might must used there here
  now again ever never always often sometimes once twice very too quite rather just only even still
  also almost all both more most much many less few lot lots bit kind sort other another same own
  else enough away back together yet already maybe perhaps anyway instead something anything nothing
  everything someone anyone everyone somebody nobody everybody thing things stuff way time times yes
  yeah yep nope ok okay oh ah um uh hmm well really actually usually probably seriously mostly
  definitely honestly basically huh pardon please thanks sorry ines haha hahaha lol ha today right
  next last first ago two three whole
  """)

const verbs = word_set("""
  make makes made making cook cooks cooked cooking go goes went gone going get gets got getting
  say says said tell tells told think thinks thought know knows knew guess suppose mean remember
  like likes liked love loves loved hate hates hated want wants wanted need needs miss misses
  see sees saw seen look looks hear hears heard feel feels felt smell smells smelled smelt taste
  tastes tasted take takes took taken give gives gave given put puts let lets keep keeps kept come
  comes came eat eats ate eaten eating drink drank sit sits sat stand stands stood live lives lived
  call calls called named try tries tried bring brings brought buy bought teach taught sing sings
  sang run runs ran grow grows grew wear wears wore fell found find left lost held hid stole drove
  rode swam threw broke built wrote read slept sleeps woke spent sent met won forgot forget became
  began caught blew flew fed hung seems sounds works wish hope use uses shut swore
  """)

// These only make a name when they describe something.
const describing_words = word_set("""
  good bad great nice fine best worst better little small big old young long new real sure able
  happy sad hard easy late early favourite favorite terrible awful amazing lovely funny pretty
  """)

// The word after one of these is most likely a verb.
const before_verbs =
  word_set("i we he she they who would could will can didnt dont never always id")

pub fn is_small(key: Str) -> Bool { small_words.has(key) }

// Whether a word carries meaning of its own, as "dumplings" does and "the" doesn't.
pub fn is_telling(word: Word) -> Bool { not word.is_contraction and not is_small(word.key) }

pub fn is_verb(word: Word) -> Bool { verbs.has(word.key) }

pub fn is_describing_word(word: Word) -> Bool { describing_words.has(word.key) }

// Whether a word is one of those that English can hardly do without.
pub fn is_everyday(word: Word) -> Bool { not is_telling(word) or is_verb(word) }

fn can_name(words: [Word], at: Size) -> Bool {
  word = words[at]
  if is_everyday(word) or word.is_noise() or grief.unfit_for_names.has(word.key) { return false }
  if not word.is_joined { return not is_adverb(word) }

  before = words[at - 1]
  if word.is_capitalized or before.is_in(determiners) and before.key != "that" { return true }
  if before_verbs.has(before.key) or before.is_contraction or is_adverb(word) { return false }

  // "Mashed" belongs to the name in "made mashed potatoes", but not in "Dad mashed potatoes".
  is_past_tense = word.key.ends_with("ed") and not word.key.ends_with("eed") and word.key.size > 4
  can_describe = verbs.has(before.key) or before.is_in("of, with, on, in, was, were")
  not is_past_tense or can_describe and words.get(at + 1) is some(next) and not is_everyday(next)
}

fn is_adverb(word: Word) -> Bool {
  word.key.ends_with("ly") and not word.is_in("family, jelly, belly, lily, butterfly, italy, july")
}

// The words from `first` up to `end`, and how good a name they'd make.
data Phrase { first: Size, end: Size, score: Int }

// The best come first.
fn phrases(words: [Word]) -> List<Phrase> {
  var found = List<Phrase>(), at = 0
  while at < words.size {
    start = at
    at += 1
    if not can_name(words, start) { continue }

    while at < words.size and words[at].is_joined and can_name(words, at) { at += 1 }
    if names_a_thing(words, start, at) {
      found.push(phrase(words, max(start, at - longest_name), at))
    }
  }

  // An answer usually leads with its point, and wanders off after the first comma.
  if found.first() is some(lead) {
    clause_end = lead.end
      + (words[lead.end..].find_where(word => not word.is_joined) else words.size - lead.end)
    for edit each in found {
      if each.end <= clause_end { each.score += 2 }
    }
  }

  found.sorted_by(each => -each.score)
}

fn names_a_thing(words: [Word], start: Size, end: Size) -> Bool {
  is_lone_verb = end == start + 1
    and words[start].key.ends_with("ing")
    and words[start].is_joined
    and words[start - 1].is_in("am, is, are, was, were, be, been, im, kept")
  not is_lone_verb and words[start..end].any(word => not describing_words.has(word.key))
}

fn phrase(words: [Word], first: Size, end: Size) -> Phrase {
  var score = 3 * (end - first) + words[first..end].count(word => word.key.size >= 6)
  if words[first..end].any(word => word.is_capitalized and word.is_joined) { score += 2 }
  if not words[first].is_joined { return Phrase { first, end, score } }

  before = words[first - 1]
  if before.is_in(determiners) { score += 2 }
  Phrase { first: if before.is_in("my, our, the") { first - 1 } else { first }, end, score }
}

fn span_of(words: [Word]) -> Span {
  Span { start: words[0].span.start, end: words[words.size - 1].span.end }
}

// What a line tells her, and not what it asks, unless that's all there is.
fn quotable_words(line: Str) -> List<Word> {
  told = sentences(line).flat_map(sentence => copy sentence.words[..start_of_asking(sentence)])
  if told.is_empty() { words_in(line) } else { told }
}

// Names for drops, with the best first. Any line that has a word in it gives at least one.
pub fn names(line: Str) -> List<Span> {
  words = quotable_words(line)
  if words.is_empty() { return [] }

  found = phrases(words)
  if found.is_empty() { return [span_of(clause_around(words, 0, 1, 6))] }
  found.map(each => span_of(words[each.first..each.end]))
}

// A longer quote: the clause that holds one of the subjects, or else the best name.
pub fn passage(line: Str, subjects: [Term] = []) -> Span? {
  words = quotable_words(line)
  if words.is_empty() { return none }

  all = phrases(words)
  best = all.first_where(
    each => subjects.any(subject => Term.of(words[each.first..each.end]).has(subject))
  )
    else all.first()
    else Phrase { first: 0, end: 1, score: 0 }
  span_of(clause_around(words, best.first, best.end, longest_passage))
}

// All that a line tells her, or else as much as can be printed.
pub fn whole_answer(line: Str) -> Span? { stretch(line, quotable_words(line)) else passage(line) }

// From the first of these words to the last, with whatever was typed between them. This is none if
// some of that can't be printed.
pub fn stretch(line: Str, said: [Word]) -> Span? {
  if said.is_empty() { return none }

  var span = span_of(said)
  typed = line[span.start..span.end]
  if typed.chars.any(char => char.is_unsafe_to_print() and char != '\t' or char == '\u{fffd}') {
    return none
  }

  // This keeps both brackets of "ginger (fresh)".
  for (opening, closing) in [("(", ")"), ("“", "”"), ("\"", "\"")] {
    if typed.contains(closing) and line[..span.start].ends_with(opening) {
      span.start -= opening.size
    }

    if typed.contains(opening) and line[span.end..].starts_with(closing) {
      span.end += closing.size
    }
  }

  span
}

// Widens a phrase as far as the nearest punctuation, or failing that, the nearest "and" or "but".
fn clause_around(words: [Word], first: Size, end: Size, max_words: Size) -> [Word] {
  for stops_at_joiners in [false, true] {
    var from = first, to = end
    while words[from].is_joined and not (stops_at_joiners and words[from].is_in(joiners)) {
      from -= 1
    }

    while to < words.size
        and words[to].is_joined
        and not (stops_at_joiners and words[to].is_in(joiners)) {
      to += 1
    }

    if from < first and words[from].is_in(joiners) { from += 1 }
    if to - from <= max_words { return words[from..to] }
  }

  words[first..end]
}

const greetings = "hi, hello, hey"
const before_introductions = "ines, oh, yes, sure, ok, and, but"

// The name in a line that only introduces you, such as "Hi, I'm Sam."
pub fn introduced_name(line: Str) -> Span? {
  span_of(try name_in(quotable_words(line), is_expected: true))
}

// Whether a line is like "I'm Sam" with no greeting, and so may as well be like "I'm Italian".
pub fn is_bare_introduction(line: Str) -> Bool {
  said = quotable_words(line)
  name_in(said, is_expected: true) is not none
    and Gist.of(said.filter(word => not word.is_in(before_introductions))).starts_with("im, i am")
}

// The names that you give yourself anywhere in a line, as in "My name is Sam and I like fog".
pub fn own_names(line: Str) -> List<Term> {
  told = quotable_words(line)
  if name_in(told, is_expected: true) is some(name) { return [term_for_name(name)] }

  var found = List<Term>(), start = 0
  for end in 1..=told.size {
    if end < told.size and told[end].is_joined and not told[end].is_in(joiners) { continue }

    is_greeted = told[max(start - 2, 0)..start + 1].any(word => word.is_in(greetings))
    if name_in(told[start..end], is_expected: is_greeted) is some(name) {
      found.push(term_for_name(name))
    }

    start = end
  }

  found
}

// Sam Green is "Sam" too, but not everything green is about him.
fn term_for_name(name: [Word]) -> Term {
  has_first_name = is_telling(name[0]) and not name[0].is_in(titles)
  Term.of(if has_first_name { name[..1] } else { name })
}

// "I'm Italian" is shaped like "I'm Sam", so that opening counts only where a name is expected.
fn name_in(clause: [Word], is_expected: Bool) -> [Word]? {
  start = try clause.find_where(word => not word.is_in("{greetings}, {before_introductions}"))
  said = clause[start..]
  for name_size in 1..=min(3, said.size) {
    opening = Gist.of(said[..said.size - name_size])
    name = said.last_items(name_size)
    if not name.all(word => word.is_joined) { continue }

    // "I'm tired" isn't an introduction, so the looser openings need a capital letter.
    if opening.is_one_of("my name is, my names, call me, you can call me")
          and name.all(word => word.is_capitalized or name_size < 3 and could_be_name(word))
        or is_expected
          and opening.is_one_of("im, i am, this is")
          and name.all(word => word.is_capitalized and is_telling(word)) {
      return name
    }
  }

  none
}

fn could_be_name(word: Word) -> Bool {
  word.is_in("will, may")
    or is_telling(word)
      and not word.is_in("later, soon, tomorrow, tonight, sometime, anytime, crazy")
}
