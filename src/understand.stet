// Works out what a typed line is: a story, a question, a goodbye, or something that she can't
// follow.
import ./bookmarks { Bookmark, Mentions }
import ./jokes { Joke, joke_in }
import ./labels { begins_with_add, begins_with_call_that, ingredient_in, new_name_in }
import ./phrases
import ./questions { Question, begins_with_read, question_in, start_of_asking }
import ./remarks { Remark, remark_in }
import ./requests { Request, ask_in }
import ./self_harm
import ./topics { Topic, topic_of }
import ./words { Gist, Span, Word, says_only, sentences, words_in }

pub type Meaning =
  | silence
  | help
  | goodbye
  | static  // mashed keys, or no words at all
  | foreign
  | question(Question)
  | remark(Remark)
  | introduction(then_asks: Question?)
  | joke(Joke)
  | ingredient(Span?)  // This is none if she can't tell what to add.
  | renaming(Span?)    // This is none if she can't tell what to call the drop.
  | forget(Request)
  | unsure  // whether it asks her to forget
  | distress
  | story(word_count: Size, then_asks: Question?)

const goodbyes = """
  bye, goodbye, good bye, good night, goodnight, quit, exit, over and out, signing off, see you,
  see ya, have to go, got to go, gotta go, need to go, must go, should go, talk soon, talk later
  """

const around_goodbyes = """
  i, im, ive, ok, okay, well, ines, now, then, for, soon, later, tomorrow, thanks, thank, you,
  sorry, and, but, really
  """

const foreign_words = """
  el, la, los, las, que, una, mi, muy, con, por, y, es, cuando, uma, minha, meu, eu, nao, com,
  quando, je, le, les, une, est, et, avec, des, ich, und, der, das, ist, nicht, meine, mein, il,
  che, sono, mia
  """

pub fn meaning_of(line: Str, is_after_dinner: Bool = false, has_name: Bool = false) -> Meaning {
  // A story has at least one word for the drops to drift on.
  claim if result is :story(word_count, _) { word_count > 0 }

  all = words_in(line)
  match ask_in(line) {
    some(:plain(request)) => return :forget(request)
    some(:unclear) => return :unsure
    none => {}
  }

  if is_distressed(line) { return :distress }
  if is_after_dinner and begins_with_add(all) { return :ingredient(ingredient_in(line)) }
  if begins_with_call_that(all) { return :renaming(new_name_in(line)) }
  if bookmarks.may_be_in(all) and page_to_read(line) is some(page) { return :question(:page(page)) }
  if joke_in(line) is some(joke) { return :joke(joke) }
  if all.is_empty() { return meaning_without_words(line) }
  if Gist.of(all).is_one_of("help, instructions, how do i play") { return :help }
  if says_only(all, goodbyes, around_goodbyes) { return :goodbye }

  noise = all.count(word => word.is_noise())
  if 2 * noise >= all.size { return :static }
  if is_foreign(all) { return :foreign }

  var told = List<Word>(), asked = List<Word>(), page_question: Question? = none
  for at, sentence in sentences(line) {
    invariant if told.is_empty() and asked.is_empty() {
      every done in sentences(line)[..at] {
        every word in done.words { word.is_noise() }
      }
    }

    split = start_of_asking(sentence)
    told.extend(sentence.words[..split].filter(word => not word.is_noise()))
    asked.extend(sentence.words[split..])
    if page_question is none and bookmarks.asked_for(sentence.words[split..]) is some(page) {
      page_question = :page(page)
    }
  }

  question: Question? = if asked.is_empty() { none } else { page_question else question_in(asked) }
  if phrases.introduced_name(line) is not none {
    is_story = has_name and not told.is_empty() and phrases.is_bare_introduction(line)
    return if is_story { :story(told.size, question) } else { :introduction(question) }
  }

  remark = remark_in(told)
  if question is some(asking)
      and (remark is not none or not told.any(word => phrases.is_telling(word))) {
    return :question(asking)
  }

  if question is none and topic_raised(told) is some(topic) { return :question(:about(topic)) }
  if remark is some(small_talk) { :remark(small_talk) } else { :story(told.size, question) }
}

// The page that a line asks for, if it tells her nothing besides. The page may be named outside the
// asking, as in "On page 2, what was the toast?" or just "Page 2?".
fn page_to_read(line: Str) -> Bookmark? {
  var page: Bookmark? = none, told = List<Word>()
  for at, sentence in sentences(line) {
    named = bookmarks.asked_for(sentence.words)
    if at == 0 and named is not none and begins_with_read(sentence.words) { return named }

    split = start_of_asking(sentence)
    if split < sentence.words.size or sentence.ending is :question_mark { page = page else named }
    told.extend(sentence.words[..split])
  }

  if page is none { return none }

  besides = Mentions.of(told).rest
  if remark_in(besides) is none and besides.any(word => phrases.is_telling(word)) {
    none
  } else {
    page
  }
}

// "You must be lonely" is as good as a question, and isn't a story about you.
fn topic_raised(said: [Word]) -> Topic? {
  gist = Gist.of(said)
  is_about_her = gist.starts_with(
    "you must, you sound, you seem, i bet you, i bet your, i hope you, i hope your"
  ) or gist.starts_with("your") and gist.mentions("sounds, seems, must")
  if is_about_her { topic_of(gist) } else { none }
}

pub fn is_distressed(line: Str) -> Bool { self_harm.is_distress(words_in(line)) }

fn meaning_without_words(line: Str) -> Meaning {
  if line.trim() == "?" { return :help }
  if line.trim_chars(ascii_set(" \t.")).is_empty() { :silence } else { :static }
}

fn is_foreign(said: [Word]) -> Bool {
  if not said.any(word => word.key.is_ascii()) { return true }

  foreign = said.count(word => word.is_in(foreign_words))
  foreign >= 2 and foreign > said.count(word => phrases.is_everyday(word))
}
