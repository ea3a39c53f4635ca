// Recognizes a request to forget, and works out what it covers. Forgetting can't be undone, so a
// line that may or may not be a request is neither carried out nor kept.
part orders, hints, exceptions, extent, pointing, lists, additions, erasures

import ./bookmarks { Bookmark, Mentions }
import ./phrases
import ./prompts { Prompt }
import ./search { Term }
import ./words { Gist, Sentence, Word, cue_set, cue_size, sentences, word_set, words_in }

// What a line asks her to forget, as it was typed. The visit works out which lines that comes to.
pub data Request {
  everything: Bool = false,
  this_call: Bool = false,
  that: Bool = false,       // whatever she has just kept or quoted
  last_line: Bool = false,  // "the last thing": the last that she kept, whatever she has quoted
  your_name: Bool = false,
  jokes: Bool = false,
  one_joke: Bool = false,  // the one that the terms name, or else the latest
  answers_to: List<Prompt> = [],
  terms: List<Term> = [],
  pages: List<Bookmark> = [],
  leaves_doubt: Bool = false,  // She's unsure of something else in the line.
}

pub fn Request.is_for_that_or_last_line(self) -> Bool { @that or @last_line }

pub type Ask = plain(Request) | unclear

// This is none if the line asks her to forget nothing.
pub fn ask_in(line: Str) -> Ask? {
  var parts = List<Part>(), previous = List<Part>(), previous_ask: Ask? = none
  for sentence in sentences(line) {
    var next = parts_of(line, sentence)
    if previous_ask is some(:plain(request)) { read_as_addition(edit next, previous, request) }

    previous_ask = ask_of(next)
    if previous_ask is some(:unclear) {
      for edit part in next { part.is_doubted = true }
    }

    parts.append(replace(edit previous, next))
  }

  parts.append(previous)
  ask = ask_of(parts)
  if ask is some(:plain(_)) and is_only_a_courtesy(words_in(line)) { :unclear } else { ask }
}

fn ask_of(parts: [Part]) -> Ask? {
  // Only an outright order can take everything.
  claim if result is some(:plain(request)) and (request.everything or request.this_call) {
    any part in parts { part.force is :order(_, :outright) }
  }

  if parts.all(part => part.force is :talk) { return none }

  var request = Request {}, earlier = List<Word>(), follows_order = false, at = 0
  var has_unclear_item = false
  while at < parts.size {
    part = parts[at]
    at += 1
    :order(named, phrasing) = part.force else {
      if not part.asks_to_keep() { earlier.extend(part.words) }
      continue
    }

    following = trailing_parts(parts[at..])
    at += following.size
    if not part.is_doubted {
      listed = list_after(named, following)
      object = object_of(named, listed)

      // Even a mere remark may spare something, as in "forget everything, the dog is fine".
      if may_name_what_stays(object_of(named, following))
          or has_only_stock_words(object) and extent_of(object) is :unclear {
        return :unclear
      }

      erasure = Erasure.of(object)
      if phrasing.can_order(erasure) {
        if not follows_order or not only_says_it_again(part.lead, object) {
          request.pages.extend(erasure.pages)
          if erasure.is_unclear { has_unclear_item = true }
          if erasure.names_more() { request.add(erasure.rest, earlier) }
        }

        if pointer_before_list(named, listed) is some(first) {
          request.add_that_or_last_line(first, [])
        }
      } else {
        has_unclear_item = true
      }
    }

    follows_order = true
    earlier.clear()
  }

  if request == Request {} or has_exception(parts, request) { return :unclear }

  request.leaves_doubt =
    has_unclear_item or parts.any(part => part.is_doubted or part.force is :unclear)
  :plain(request)
}

// `object` is what follows the verb. If it only points, as in "Dad drank. Forget that", then the
// words that came `earlier` say what's meant.
fn Request.add(edit self, object: [Word], earlier: [Word]) {
  gist = Gist.of(object)
  named = object.filter(word => not is_stock_word(word))
  if gist.mentions("my name, who i am, im called") { @your_name = true }
  if gist.mentions("jokes, every joke") and not gist.mentions("jokes about") {
    @jokes = true
  } else if gist.mentions("joke, jokes") {
    @one_joke = true
  }

  @answers_to.extend(Prompt.all.filter(prompt => gist.mentions(prompt.details().subject)))

  if has_only_stock_or_stray_words(object) {
    match extent_of(object) {
      :everything => @everything = true
      :this_call => @this_call = true
      :recent_talk => @add_that_or_last_line(object, earlier)
      :name_or_jokes | :unclear => {}
    }
  } else if named.any(word => is_subject(word)) {
    @terms.extend(terms_for(named.filter(word => is_subject(word))))
  } else if named.any(word => not is_too_common_to_find(word)) {
    @terms.extend(terms_for(named.filter(word => not is_too_common_to_find(word))))
  } else {
    // Only small words are left, as in "forget she was always there", so they count as one phrase.
    @terms.push(Term.of(without_outer_stock_words(object)))
  }
}

fn Request.add_that_or_last_line(edit self, object: [Word], earlier: [Word]) {
  if means_last_line(object) {
    @last_line = true
  } else {
    @that = true
    @terms.extend(terms_for(earlier.filter(word => is_subject(word))))
  }
}

// This tells "forget Will" from "forget it, will you".
fn is_proper_name(word: Word) -> Bool {
  word.is_capitalized and word.is_joined and word.is_in("will, may")
}

fn is_subject(word: Word) -> Bool {
  is_proper_name(word)
    or not is_too_common_to_find(word)
      and not phrases.is_verb(word)
      and not word.is_in(stock_words)
      and not is_about_erasing(word)
}

fn is_about_erasing(word: Word) -> Bool {
  erasing.has(word.key) or wiping.has(word.key) or inflected.has(word.key)
}

fn terms_for(said: [Word]) -> List<Term> { said.map(word => Term.of([copy word])) }
