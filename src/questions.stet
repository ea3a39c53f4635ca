// Tells the asking in a line from the telling, and works out what's being asked.
import ./bookmarks { Bookmark }
import ./phrases
import ./search { Term }
import ./topics { Topic, topic_of }
import ./words { Ending, Gist, Sentence, Word }

pub type Question =
  | about(Topic)
  | whereabouts                         // of the soup
  | same_to_her                         // "And you?"
  | go_on                               // "Really?"
  | recollection(subjects: List<Term>)  // of anything, if there are no subjects
  | pardon                              // "What do you mean?"
  | offer                               // "Can I tell you something?"
  | page(Bookmark)
  | drop_names
  | your_name
  | unknown

const question_words = "who, what, where, when, why, how, which"
const yes_no_openers = """
  am, is, are, was, were, do, does, did, can, could, will, would, should, have, has, isnt, arent,
  dont, doesnt, didnt, cant, wont
  """

const question_openers = """
  whats, wheres, whos, hows, what about, how about, how much, how many, how long, how old,
  what happened, what kind, what sort, who else, tell me, talk about, describe, go on
  """

const lead_ins = "and, but, so, oh, ok, okay, well, hey, hi, hello, ines, please, now, anyway"
const same_to_her = """
  you, yours, yourself, what about you, how about you, what about yours, whats yours
  """
const recalling = """
  you remember, you recall, you still remember, did i say, did i tell, have i said, have i told,
  know about me, know about my
  """
const pardons = """
  what, huh, pardon, sorry, sorry what, what do you mean, what was the question, what did you say,
  can you repeat that, like what
  """
const offers = "want to hear, like to hear, can i tell you, shall i tell you"
const stock_takes = "status, inventory, look, look around"

// Returns where a sentence stops telling and starts asking, which is its size if it never does.
pub fn start_of_asking(sentence: Sentence) -> Size {
  said = sentence.words
  if Gist.of(said).is_one_of(stock_takes) { return 0 }

  for at, word in said {
    if not word.is_joined
        and opens_question(without_lead_in(said[at..]), sentence.ending)
        and not begins_relative_clause(sentence, at) {
      return at
    }
  }

  // "My gran, I suppose?" is only an unsure answer, and so is "Pancakes?".
  is_for_her = said.any(word => word.is_in("you, your, yours"))
    or not said.any(word => phrases.is_telling(word))
  if sentence.ending is :question_mark and is_for_her { 0 } else { said.size }
}

// Whether the clause that begins here is like the one in "my dad, who did the cooking".
fn begins_relative_clause(sentence: Sentence, at: Size) -> Bool {
  said = sentence.words
  said[at].is_in("who, whos, which")
    and sentence.ending is not :question_mark
    and said[..at].any(word => phrases.is_telling(word) and not word.is_in(lead_ins))
    and not said[at..].first_items(5).any(word => word.is_in("you, your, yours"))
}

fn without_lead_in(said: [Word]) -> [Word] {
  skipped = said.first_items(3).find_where(word => not word.is_in(lead_ins)) else return said
  said[skipped..]
}

pub fn begins_with_read(said: [Word]) -> Bool { without_lead_in(said).first()?.key == "read" }

// People often leave out the question mark, so this goes by the order of the first words.
fn opens_question(clause: [Word], ending: Ending) -> Bool {
  opening = clause.first_items(5)
  gist = Gist.of(opening)
  if gist.starts_with(question_openers) { return true }
  if ending is :full_stop { return false }
  if gist.is_one_of(same_to_her) { return true }

  [first, second, ..] = opening else return opening[0].is_in(question_words)
  if first.is_in(yes_no_openers) {
    return ending is :question_mark
      or second.is_in("you, your, there, it, i, we, he, she, they, that")
  }

  // "When I was small" and "what we ate" begin stories.
  first.is_in(question_words)
    and not second.is_in("i, we, he, she, they, my, our, it, you, a, the")
    and (ending is :question_mark or second.is_in(yes_no_openers) or gist.mentions("you, your"))
}

pub fn question_in(asked: [Word]) -> Question {
  gist = Gist.of(without_lead_in(asked))
  if gist.is_one_of(same_to_her) { return :same_to_her }
  if gist.is_one_of(pardons) { return :pardon }
  if gist.mentions(offers) { return :offer }
  if gist.mentions("my name, who am i, who i am") { return :your_name }
  if gist.mentions("drop*, them, they, their") and gist.mentions("name*, call*") {
    return :drop_names
  }

  if gist.mentions(recalling) {
    subjects = asked.filter(word => not phrases.is_everyday(word) and not word.is_in("recall, far"))
    return :recollection(subjects.map(word => Term.of([copy word])))
  }

  if is_about_whereabouts(gist) { return :whereabouts }
  if topic_of(gist) is some(topic) { return :about(topic) }
  if gist.is_one_of(
    "why, really, how, how so, how come, then what, what else, go on, tell me more"
  ) {
    return :go_on
  }

  :unknown
}

fn is_about_whereabouts(gist: Gist) -> Bool {
  gist.is_one_of(stock_takes)
    or gist.mentions("where, wheres, how much, how many")
      and gist.mentions("soup, drop*, the rest, left, missing, it all, pouch")
}
