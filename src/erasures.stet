// Picks the pages of her logbook out of what an order names, as in "forget page 2 and the dog".
part of requests

const locating = "on, in, at, from, of"
const emphasis = "entire, entirely, altogether, permanently, good, happened"
const parts_of_a_page = "toast*, table, ingredient*, names, drop*"

data Erasure {
  pages: List<Bookmark> = [],
  rest: List<Word> = [],     // what the order names besides
  is_unclear: Bool = false,  // It names the whole logbook, or a part of a page.
}

fn Erasure.of(object: [Word]) -> Erasure {
  all = Mentions.of(object)
  if all.rest.size == object.size { return Erasure { rest: object } }
  if not all.pages.is_empty() and Gist.of(object).mentions(parts_of_a_page) {
    return Erasure { is_unclear: true }
  }

  var erasure = Erasure {}, start = 0
  for end in 1..=object.size {
    if end < object.size and not begins_item(object[end - 1], object[end]) { continue }

    erasure.add(object[start..end])
    start = end
  }

  erasure
}

// "Pete, on page 1" is all one item.
fn begins_item(previous: Word, word: Word) -> Bool {
  word.key == "and"
    or word.follows_mark and not word.is_in(locating) and not previous.is_in(locating)
}

fn Erasure.add(edit self, item: [Word]) {
  found = Mentions.of(item)
  named = found.rest.filter(word => not word.is_in("{locating}, {emphasis}"))
  if not found.pages.is_empty() {
    if leaves_page_whole(named) {
      @pages.extend(found.pages)
    } else if names_its_own_subject(named) {
      @rest.extend(found.rest)
    } else {
      @is_unclear = true
    }
  } else if found.has_logbook
      and not names_its_own_subject(named)
      and not Gist.of(named).mentions("story, said about, you about, bit about") {
    @is_unclear = true
  } else if not @pages.is_empty() and further_page(item) is some(page) {
    @pages.push(page)
  } else {
    @rest.extend(item)
  }
}

// Whether the words around a page are like "all" or "please", and not "the last line".
fn leaves_page_whole(said: [Word]) -> Bool {
  has_only_stock_words(said)
    and not is_narrowed(said)
    and not Gist.of(said).mentions("before, earlier, joke*, thing, word, said about, you about")
}

// In "Pete on page 1", the page only says where to look.
fn names_its_own_subject(said: [Word]) -> Bool {
  said.any(word => is_subject(word) and bookmarks.numbered(word) is none)
    or Gist.of(said).mentions("my name, joke*")
}

fn only_names_pages(said: [Word]) -> Bool {
  found = Mentions.of(said)
  not found.pages.is_empty() and found.rest.all(word => word.is_in(locating))
}

// The "and 2" of "page 1 and 2".
fn further_page(item: [Word]) -> Bookmark? {
  [number] = item.filter(word => not word.is_in("and, too, as, well, please")) else return none
  bookmarks.numbered(number)
}

// Whether there's more to the order than pages and a "thank you".
fn Erasure.names_more(self) -> Bool {
  @pages.is_empty() and not @is_unclear
    or names_its_own_subject(@rest)
    or @rest.any(word => phrases.is_telling(word) and not is_stock_word(word))
}
