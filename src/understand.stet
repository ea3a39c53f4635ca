// Works out what a typed line is: a story, a question, a goodbye, or something that she can't
// follow.
import ./phrases
import ./questions { Question, question_in, start_of_asking }
import ./words { Gist, Word, sentences, words_in }

pub type Meaning =
  | silence
  | help
  | goodbye
  | static  // mashed keys, or no words at all
  | foreign
  | question(Question)
  | story(word_count: Size, then_asks: Question?)

const goodbyes = """
  bye, goodbye, good bye, good night, goodnight, quit, exit, over and out, signing off, see you,
  see ya, have to go, got to go, gotta go, need to go, must go, should go, talk soon, talk later
  """

const around_goodbyes = """
  i, im, ive, ok, okay, well, ines, now, then, for, soon, later, tomorrow, thanks, thank, you,
  sorry, and, but, really
  """

const foreign_words = """
  el, la, los, las, que, una, mi, muy, con, por, y, es, cuando, uma, minha, meu, eu, nao, com,
  quando, je, le, les, une, est, et, avec, des, ich, und, der, das, ist, nicht, meine, mein, il,
  che, sono, mia
  """

pub fn meaning_of(line: Str) -> Meaning {
  all = words_in(line)
  if all.is_empty() { return meaning_without_words(line) }
  if Gist.of(all).is_one_of("help, instructions, how do i play") { return :help }
  if says_only(all, goodbyes, around_goodbyes) { return :goodbye }

  noise = all.count(word => word.is_noise())
  if 2 * noise >= all.size { return :static }
  if is_foreign(all) { return :foreign }

  var told = List<Word>(), asked = List<Word>()
  for sentence in sentences(line) {
    split = start_of_asking(sentence)
    told.extend(sentence.words[..split].filter(word => not word.is_noise()))
    asked.extend(sentence.words[split..])
  }

  if asked.is_empty() { return :story(told.size, none) }
  if not told.any(word => phrases.is_telling(word)) { return :question(question_in(asked)) }
  :story(told.size, question_in(asked))
}

fn meaning_without_words(line: Str) -> Meaning {
  if line.trim() == "?" { return :help }
  if line.trim_chars(ascii_set(" \t.")).is_empty() { :silence } else { :static }
}

// Whether the words hold one of the cues, and otherwise only padding. So "bye for now" is a
// goodbye, and "we never said goodbye" isn't.
fn says_only(said: [Word], cues: Str, padding: Str) -> Bool {
  gist = Gist.of(said)
  found = cues.split(',').filter(cue => gist.mentions(cue))
  cue_words = found.flat_map(cue => cue.words().list())
  not found.is_empty() and said.all(word => cue_words.has(word.key) or word.is_in(padding))
}

fn is_foreign(said: [Word]) -> Bool {
  if not said.any(word => word.key.is_ascii()) { return true }

  foreign = said.count(word => word.is_in(foreign_words))
  foreign >= 2 and foreign > said.count(word => phrases.is_everyday(word))
}
