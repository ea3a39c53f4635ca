// Recognizes a request to forget, and works out what it covers. Where that's unclear it covers
// more, since keeping a thing that you wanted gone is the worse mistake.
import ./phrases
import ./prompts { Prompt }
import ./search { Term }
import ./words { Gist, Word, sentences }

pub data Request {
  everything: Bool = false,
  the_last_thing: Bool = false,
  your_name: Bool = false,
  jokes: Bool = false,
  answers_to: List<Prompt> = [],
  terms: List<Term> = [],
}

const erasing = """
  forget, forgetting, forgot, erase, delete, remove, wipe, unlearn, unhear, disregard, scratch,
  strike
  """
const keeping = """
  remember, remembering, keep, save, store, mention, mentioning, repeat, repeating, quote, quoting,
  bring, bringing, saying, talking
  """
const negations = "dont, never, not, wont, cant, cannot, didnt, couldnt, wouldnt, stop"
const regrets = """
  take that back, i take it back, take back what, hadnt said, hadnt told, hadnt mentioned,
  shouldnt have said, shouldnt have told, pretend i never, pretend i didnt, off the record,
  want that forgotten
  """

const softeners = """
  just, now, also, then, and, maybe, actually, kindly, do, ever, completely, ok, okay, oh, no, yes,
  yeah, sorry, wait, um, hey, ines, well, try, to, better
  """

// These point at something without saying what it is.
const pointers = """
  that, this, it, those, these, them, what, whatever, about, all, of, i, ive, just, ever, said, say,
  told, tell, typed, wrote, mentioned, you, your, the, my, me, for, last, previous, latest, earlier,
  before, one, thing, things, bit, part, stuff, line, story, stories, answer, sentence, message,
  word, words, name, names, drop, drops, joke, jokes, please, thanks, thank, ines, again, up, now,
  too, ok, okay, from, memory, memories, conversation, everything, anything, any, know, have,
  completely, forever, and, as, well, would, will, could, can, actually, then, anymore, more, so,
  far, today, tonight, we, weve, our, talked, whole
  """

const everything = """
  everything, anything, it all, all of it, all of this, all i, all ive, all my, all the,
  conversation, memory, memories
  """

pub fn request_in(line: Str) -> Request? {
  var request = Request {}, earlier = List<Word>()
  for sentence in sentences(line) {
    said = sentence.words
    verb = find_verb(said)
    earlier.extend(said[..verb else said.size])
    if verb is none and not Gist.of(said).mentions(regrets) { continue }

    object = if verb is some(at) { said[at + 1..] } else { said[..0] }
    request.add(object, earlier)
    earlier.clear()
  }

  if request == Request {} { none } else { request }
}

// The position of the first word that tells her to forget, or not to keep.
fn find_verb(said: [Word]) -> Size? {
  for at, word in said {
    if not word.is_in(erasing) and not word.is_in(keeping) { continue }

    before = lead_up(said, at)
    object = Gist.of(said[at + 1..].first_items(3))
    is_request = if word.is_in(erasing) {
      asks_to_erase(word, before, object)
    } else {
      asks_not_to_keep(word, before, object)
    }

    if is_request { return at }
  }

  none
}

// The last few words of the clause before `at`, without the ones that only soften it.
fn lead_up(said: [Word], at: Size) -> List<Word> {
  var from = at
  while at - from < 8 and said[from].is_joined and not said[from - 1].is_in("so, but") { from -= 1 }
  said[from..at].filter(word => not word.is_in(softeners))
}

// "Could you forget that?" is a request. "I'll never forget it" and "Dad would forget the salt"
// aren't.
fn asks_to_erase(verb: Word, before: [Word], object: Gist) -> Bool {
  lead = Gist.of(before)
  points_back =
    object.starts_with("that, this, what i, everything, all, i said, i told, i ever, about that")
  if verb.is_in("scratch, strike, wipe, remove")
      and not points_back
      and not object.mentions("memory, name") {
    return false
  }

  if verb.key == "forgot" { return lead.mentions("rather you, if you, wish you") }
  if verb.key == "forgetting" { return lead.mentions("you mind, how about") }
  if lead.mentions("why dont you, why not, cant you, wont you, couldnt you") { return true }
  if before.last_items(2).any(word => word.is_in(negations)) or lead.mentions("dont want you") {
    return false
  }

  is_addressed_to_her(before)
    or (points_back or object.starts_with("it"))
      and not lead.mentions("i, id, ill, we, he, she, they, you, would, always, often")
}

// "Please don't mention Dad" is a request. "I don't remember" and "Don't you remember?" aren't.
fn asks_not_to_keep(verb: Word, before: [Word], object: Gist) -> Bool {
  if Gist.of(before).mentions("dont want you, not want you") { return true }

  negation = before.last() else return false
  if not negation.is_in(negations) or not is_addressed_to_her(before[..before.size - 1]) {
    return false
  }

  if verb.key != "remember" or Gist.of(before).mentions("please, rather") { return true }
  before.size == 1 and object.starts_with("that, this, what i, anything i, any of, my name")
}

fn is_addressed_to_her(before: [Word]) -> Bool {
  lead = Gist.of(before)
  if lead.mentions("did you, have you, when you, makes you, made you, how could you") {
    return false
  }

  before.is_empty()
    or lead.mentions("please, pls, plz, lets, can we, could we, shall we")
    or before.last_items(2).any(word => word.is_in("you, youd, u"))
}

// `object` is what follows the verb. If it only points, as in "Dad drank. Forget that", then the
// words that came `earlier` say what's meant.
fn Request.add(edit self, object: [Word], earlier: [Word]) {
  gist = Gist.of(object)
  named = object.filter(word => not word.is_in(pointers) or is_proper_name(word))
  if gist.mentions("my name, who i am, im called") { @your_name = true }
  if gist.mentions("joke*") { @jokes = true }
  @answers_to.extend(Prompt.all.filter(prompt => gist.mentions(prompt.wording().subject)))

  if named.is_empty() {
    if is_about_everything(gist) {
      @everything = true
    } else if not gist.mentions("my name, joke*") {
      @the_last_thing = true
      @terms.extend(terms_for(earlier.filter(word => is_subject(word))))
    }
  } else if named.any(word => is_subject(word)) {
    @terms.extend(terms_for(named.filter(word => is_subject(word))))
  } else if named.any(word => phrases.is_telling(word)) {
    @terms.extend(terms_for(named.filter(word => phrases.is_telling(word))))
  } else {
    // Only small words are left, as in "forget she was always there", so they count as one phrase.
    start = object.find_where(word => not word.is_in(pointers)) else panic("a word was named")
    end = object.find_last_where(word => not word.is_in(pointers)) else panic("a word was named")
    @terms.push(Term.of(object[start..end + 1]))
  }
}

fn is_about_everything(object: Gist) -> Bool {
  object.is_one_of("all")
    or object.starts_with("me, about me, all about me")
    or object.mentions(everything) and not object.starts_with("that, it from, my name, the last")
}

// This tells "forget Will" from "forget it, will you".
fn is_proper_name(word: Word) -> Bool {
  word.is_capitalized and word.is_joined and word.is_in("will, may")
}

fn is_subject(word: Word) -> Bool {
  is_proper_name(word)
    or not phrases.is_everyday(word) and not word.is_in(pointers) and not word.is_in(erasing)
}

fn terms_for(said: [Word]) -> List<Term> { said.map(word => Term.of([copy word])) }
