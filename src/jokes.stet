// What makes Ines laugh. She can't judge a joke, so she goes by its shape, and is a good audience.
import ./themes
import ./words { Gist, Word, says_only, words_in }

pub type Joke =
  | chuckle  // You laughed, and it's catching.
  | offer    // "Want to hear a joke?"
  | knock
  | riddle  // with the answer still to come
  | complete

const chuckles = "haha*, hehe*, ha, hah, heh, lol, lmao, rofl"
const laughing_faces = "😂 🤣 😆 😄 😁"
const offers = """
  hear a joke, tell you a joke, heres a joke, i have a joke, ive got a joke, i know a joke
  """
const one_liners = """
  walks into a bar, walk into a bar, walked into a bar, souper*, soup-er*, astronut*,
  waiter theres, miso hungry, miso happy, miso sorry, miso tired, miso excited, miso funny
  """
const riddle_openers = """
  what do you call, what do you get, what did the, what did one, whats the difference between,
  how do you organize, how do you organise, did you hear about the, why did the chicken
  """

const funny_things = """
  fart*, burp*, underpants, underwear, knickers, trousers fell, pants fell, naked, goat, goats,
  goose, geese, llama*, penguin*, wig, false teeth, dentures, banana peel, clown*, tickl*, bum,
  butt, poop*, hilarious, ridiculous, just kidding, fell in, fell into, on his head, on my head,
  up my nose
  """

pub fn joke_in(line: Str) -> Joke? {
  said = words_in(line)
  if said.all(word => is_chuckle(word)) and (not said.is_empty() or has_laughing_face(line)) {
    return :chuckle
  }

  gist = Gist.of(said)
  if themes.is_painful(said) { return none }
  if says_only(said, "knock", "ok, hey, ines") { return :knock }
  if gist.mentions(one_liners) or gist.starts_with("knock knock") { return :complete }

  is_finished = line.cut('?').1 is some(rest) and not words_in(rest).is_empty()
  if is_riddle(gist, is_finished) and not is_personal_why(line) {
    return if is_finished { :complete } else { :riddle }
  }

  if gist.mentions(offers) and said.size <= 8 { :offer } else { none }
}

// "Why do cows wear bells?" is a riddle, and "Why do the drops move?" is a question.
fn is_riddle(gist: Gist, is_finished: Bool) -> Bool {
  if gist.mentions("your, father*, dad*, drop*, pouch, burst, ground, crew") { return false }

  gist.starts_with(riddle_openers)
    or gist.starts_with("how many") and gist.mentions("does it take")
    or gist.starts_with(
      "why did, why do, why does, why dont, why cant, why couldnt, why was, why are"
    )
      and (is_finished or not gist.mentions("it, that, they, he, she, i, we"))
      and not gist.mentions("you")
}

// As in "Why does nobody love me?". What follows the question may be a punchline, and doesn't
// count.
pub fn is_personal_why(line: Str) -> Bool {
  question = words_in(line.cut('?').0)
  why = question.find_where(word => word.key == "why") else return false
  question[why..].any(word => word.is_in("my, me"))
}

// Whether two lines of joking read like "Lettuce" and "Lettuce in".
pub fn reads_as_knock_knock(name: Str, punchline: Str) -> Bool {
  first = words_in(name)
  second = words_in(punchline)
  0 < first.size < second.size
    and Gist.of(second[..first.size]) == Gist.of(first)
    and joke_in(name) is none
}

// Whether she laughs once a story is over.
pub fn is_funny(story: Str) -> Bool {
  said = words_in(story)
  gist = Gist.of(said)
  (gist.mentions(funny_things) or gist.mentions(chuckles) or has_laughing_face(story))
    and not themes.is_painful(said)
}

fn is_chuckle(word: Word) -> Bool { Gist.of([copy word]).mentions(chuckles) }

fn has_laughing_face(line: Str) -> Bool { laughing_faces.words().any(face => line.contains(face)) }
