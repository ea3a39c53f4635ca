// The ways in which you can name a page of her logbook.
import ./words { Gist, Word }

pub type Bookmark = latest | numbered(Int?)  // The number is none if it's too large for any page.

const number_words: List<Text> = [
  "zero", "one", "two", "three", "four", "five", "six", "seven", "eight", "nine", "ten",
]

// The pages that some words name, as "page 2" and "our last dinner" do, and the words left over.
pub data Mentions { pages: List<Bookmark> = [], has_logbook: Bool = false, rest: List<Word> = [] }

pub fn Mentions.of(said: [Word]) -> Mentions {
  var found = Mentions {}, at = 0
  while at < said.size {
    word = said[at]
    if word.key == "page"
        and said.get(at + 1) is some(next)
        and not next.follows_mark
        and numbered(next) is some(page) {
      found.pages.push(page)
      at += 2
    } else if word.key == "our"
        and Gist.of(said[at..].first_items(3)).is_one_of("our last dinner") {
      found.pages.push(:latest)
      at += 3
    } else {
      if is_her_logbook(said, at) { found.has_logbook = true } else { found.rest.push(word) }
      at += 1
    }
  }

  found
}

pub fn numbered(word: Word) -> Bookmark? {
  number = if word.is_possessive { word.key.trim_suffix("s") } else { word.key[..] }
  if number.bytes.all(byte => byte.is_digit()) { return :numbered(number.to_int()) }
  :numbered(try number_words.find(number))
}

fn is_her_logbook(said: [Word], at: Size) -> Bool {
  said[at].key == "logbook"
    and not said[..at].last_items(1)
      .any(owner => owner.is_possessive or owner.is_in("my, his, their"))
}

// A quick test, which spares most lines a closer look.
pub fn may_be_in(said: [Word]) -> Bool { said.any(word => word.key is "page" | "logbook" | "last") }

// The page that a question asks her to read.
pub fn asked_for(question: [Word]) -> Bookmark? {
  found = Mentions.of(question)
  if found.pages.first() is some(page) { return page }
  if found.has_logbook or Gist.of(question.last_items(2)).is_one_of("last time") {
    :latest
  } else {
    none
  }
}
