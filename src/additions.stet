// Tells a sentence that adds to an order, as in "Forget Dad. And the dog.", from one that moves on.
part of requests

const articles = "a, an, the, my, our, his, her, their, every"
const relatives = "that, who, which"
const item_openers = "{articles}, that, this, those, these, all, everything, anything, about"
const links = """
  and, or, of, about, in, on, at, off, with, from, to, what, you, all, everything, anything, this,
  those, these, thing, things, stuff, bit, one, last, too, also, please, pls, plz, thanks, ines
  """
const reporting = "just, said, told, mentioned, typed, wrote"

// `previous` is the sentence before, which made the plain `request`. If this one is shaped like an
// addition and may be something else, it's left unclear.
fn read_as_addition(edit sentence: List<Part>, previous: [Part], request: Request) {
  first = sentence.find_where(part => not part.words.is_empty()) else return
  if not looks_like_addition(sentence, first, request) { return }

  item = object_of([], sentence)
  is_plain = not sentence[..first + 1].any(part => part.lead.mentions("now, anyway"))
    and opens_item(item)
    and not names_only_small_words(item)
    and sentence.all(part => only_names(part.without_as_well()))

  // "Forget Dad. And everything." may only mean everything about him.
  may_overreach = may_take_everything(item)
    and (request.is_for_that_or_last_line() or not request.terms.is_empty())
  sentence[first].force = if is_plain
      and not may_overreach
      and closing_order(previous) is some(phrasing) {
    :order(sentence[first].words, phrasing)
  } else {
    :unclear
  }
}

// `first` is the first part that has more than polite words.
fn looks_like_addition(sentence: [Part], first: Size, request: Request) -> Bool {
  said = object_of([], sentence).filter(word => not word.is_in("please, pls, plz, thanks, ines"))
  is_linked = sentence[..first + 1].any(part => part.lead.mentions("and, also"))
    or Gist.of(said.last_items(1)).is_one_of("too, also")
    or Gist.of(said.last_items(2)).is_one_of("as well")
  is_linked
    and not sentence[first].is_clause()
    and (only_names(sentence[first].words) or not makes_statement(sentence[first].words))
    and sentence.all(part => part.force is :talk and not part.makes_exception(request))
}

// "As well" only counts beside an "and" or an "also".
fn Part.without_as_well(self) -> [Word] {
  said = without_afterword(@words)
  is_spare = @lead.mentions("and, also") and Gist.of(said.last_items(2)).is_one_of("as well")
  if is_spare { said[..said.size - 2] } else { said }
}

// How the order that ends a sentence is phrased. There's none in "Forget Dad, I love Mum", since an
// "And the dog" after that may belong with Mum.
fn closing_order(sentence: [Part]) -> Phrasing? {
  for part in reverse sentence {
    if part.force is :order(_, phrasing) { return phrasing }
    if not only_names(part.words) and not Gist.of(part.words).starts_with("it, its, that, thats") {
      break
    }
  }

  none
}

fn opens_item(said: [Word]) -> Bool {
  first = said.first() else return false
  first.is_in(item_openers)
    or is_subject(first) and first.key != "good"  // as in "good luck"
    or Gist.of(said.first_items(2)).is_one_of("what i, what ive")
}

// As "And a bit" does.
fn names_only_small_words(said: [Word]) -> Bool {
  named = said.filter(word => not is_stock_word(word))
  not named.is_empty() and not named.any(word => phrases.is_telling(word) or is_proper_name(word))
}

// Whether these words only name things, as "the dog and what I said about Leeds" does.
fn only_names(said: [Word]) -> Bool {
  for at in 0..said.size {
    if not carries_on_name(said, at) { return false }
  }

  not (said.last() is some(last) and (last.is_in(articles) or phrases.is_describing_word(last)))
}

fn carries_on_name(said: [Word], at: Size) -> Bool {
  word = said[at]
  previous = Gist.of(said[..at].last_items(1))
  if previous.is_one_of("i, ive, just") { return word.is_in(reporting) }
  if previous.is_one_of("page") and bookmarks.numbered(word) is not none { return true }

  // In "the dog chases the postman", the word before "the" is a verb.
  if word.is_in(articles) {
    return at == 0 or said[at - 1].is_in(links) or follows_relative(said, at - 1)
  }

  if may_be_verb(said, at) {
    return previous.is_one_of(articles) or follows_relative(said, at) or gives_name(said, at)
  }

  word.is_in(links)
    or word.is_in("{relatives}, i, ive")
    or phrases.is_telling(word)
    or is_proper_name(word)
}

// Whether this word stands where "stole" does in "the dog that stole sausages".
fn follows_relative(said: [Word], at: Size) -> Bool { at > 1 and said[at - 1].is_in(relatives) }

// Whether this word is the "called" of "the dog called Biscuit".
fn gives_name(said: [Word], at: Size) -> Bool {
  said[at].is_in("called, named")
    and said[0].is_in(articles)
    and said.get(at + 1) is some(name)
    and name.is_capitalized
}

// She knows few verbs, so this also goes by the words on each side.
fn may_be_verb(said: [Word], at: Size) -> Bool {
  word = said[at]
  next = said.get(at + 1)
  if word.is_capitalized and is_subject(word) or word.is_possessive { return false }
  if helpers.has(word.key) or phrases.is_verb(word) { return true }
  if not is_subject(word) and word.key != "bit" { return false }
  if at == 0 { return next?.is_capitalized == true and next?.key != "i" }  // "feed Biscuit"

  subject = said[at - 1]
  if not is_subject(subject) or subject.is_possessive { return false }

  // "Biscuit snores", "dogs bark" and "the dog steals food" aren't like "the plum dumplings".
  runs_on = next is some(after) and not after.is_in("and, too, also, please")
  subject.is_capitalized and (at == 1 or word.key.ends_with("s"))
    or subject.key.ends_with("s") and not subject.key.ends_with("ss") and not subject.is_capitalized
    or word.key.ends_with("s") and runs_on
    or word.key.ends_with("ed") and not word.is_in("bed, shed")
    or word.key == "bit"
}
