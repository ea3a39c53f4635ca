// Splits a line into parts, and tells which of them are orders to forget. An order counts only at
// the start of a part, after any polite or filler words.
part of requests

type Force =
  | order(object: List<Word>, Phrasing)
  | unclear
  | talk  // It asks her to forget nothing.

// Only "forget", "erase" and "delete" are outright. The other verbs have everyday uses too.
type Phrasing = outright | wipe | set_phrase | other

// "Wipe that up" and "don't save it all" are as likely to be about the soup.
fn Phrasing.can_order(self, erasure: Erasure) -> Bool {
  if erasure.names_more() and is_aimless(erasure.rest, self) { return false }

  match self {
    :outright => true
    :wipe => false
    :set_phrase | :other => not may_take_everything(erasure.rest)
  }
}

// A sentence, or as much of one as lies between commas and "but"s.
data Part {
  opens_sentence: Bool,
  lead: Gist,         // the polite and filler words that it begins with
  words: List<Word>,  // the rest
  force: Force,
  is_doubted: Bool = false,  // Whatever its force, she doesn't carry it out.
}

const polite_words = cue_set("""
  please, pls, plz, kindly, try, try to, better, lets, let us, can you, could you, would you,
  will you, can u, could u, cant you, couldnt you, wont you, can we, could we, shall we,
  why dont you, why not, would you mind, do you mind, how about, you can, you could, you should,
  you must, you need to, you have to, youd better, if you dont mind, if you can, do me a favour,
  do me a favor, go ahead, feel free to, be a dear, sorry, im sorry, so sorry, apologies,
  my apologies, my bad, my mistake, excuse me, pardon
  """)
const fillers = cue_set("""
  just, now, also, then, and, but, so, maybe, perhaps, actually, do, completely, ok, okay, alright,
  all right, right, fine, no, nope, nah, yes, yeah, yep, wait, hang on, hold on, hey, hi, hello,
  ines, well, look, listen, anyway, seriously, honestly, really, quickly, simply, oh dear, oh god,
  god, gosh, damn, yikes, oopsie, lol, haha, never mind, nevermind, i mean, i think, i guess,
  you know, you know what, by the way, btw, in fact, on second thought, on second thoughts,
  from now on, nvm, oof, yo
  """)

const thanks = cue_set("""
  thanks, thank you, thank u, thankyou, thank-you, thx, ty, ta, cheers, many thanks, thanks a lot,
  thanks a million, thanks a bunch, thanks so much, thanks very much, thank you so much,
  thank you very much, thank you kindly
  """)

// These can be drawn out, as in "hmmm", so they're spelled with no letter twice in a row.
const hesitations = "hm, m, um, uh, uhm, er, erm, eh, ah, oh, ugh, argh, ops, whops, wops, ek"

// "I'd really like you to" is polite too, and is made of these.
const wishes = """
  want, need, like, love, rather, prefer, wish, appreciate, asking, grateful, glad, nice, better,
  best, great
  """
const around_wishes = "i, id, im, it, itd, am, would, really, much, just, do, be, if, for"

const forgetting = word_set("forget erase delete")
const erasing = forgetting.union(word_set("unlearn unhear disregard"))
const wiping = word_set("remove wipe scratch strike")  // These have other uses.
const inflected = word_set("forgetting erasing deleting forgot forgotten erased deleted")

const prohibitions = cue_set("""
  dont, do not, never, stop, dont want you to, i dont want you to, i do not want you to
  """)

// These prohibit only after polite words, as in "could you not" and "I'd rather you didn't".
const polite_prohibitions = cue_set("not, not to, didnt, did not, wouldnt")

const regrets = cue_set("""
  take that back, i take it back, take back what, off the record, want that forgotten
  """)
const unsayings = cue_set("""
  wish i hadnt, only i hadnt, shouldnt have, pretend i never, pretend i didnt, pretend i hadnt,
  wish that i hadnt, pretend i didnt just
  """)
const before_regrets = """
  i, id, ill, can, could, may, let, me, want, would, like, need, have, to, if, really, probably,
  think, that, thats, this, it, its, is, was, all, keep, strictly
  """

// Nobody says these in passing, so they begin a part even with no comma.
const set_phrases = cue_set("""
  i take that back, id rather you, i would rather you, i shouldnt have told you,
  i wish i hadnt told you
  """)

const afterwords = cue_set("because, if you can, if you could, if you dont mind, if possible")
const clause_openers = cue_set("""
  i, im, id, ive, ill, you, youre, we, he, hes, she, shes, they, its, it is, it was, it doesnt,
  thats, that is, that was, this is, tell me, ask me, whats, wheres, how, what is, what do,
  bye, goodbye, goodnight
  """)

fn parts_of(line: Str, sentence: Sentence) -> List<Part> {
  said = sentence.words
  var parts = List<Part>(), start = 0
  for end in 1..=said.size {
    if end < said.size and not begins_part(line, said[start..end], said[end..]) { continue }

    follows_talk =
      parts.last() is some(last) and last.force is not :order(_, _) and not last.words.is_empty()
    parts.push(Part.of(said[start..end], opens_sentence: start == 0, follows_talk))
    start = end
  }

  doubt_sweeping_orders(edit parts)
  parts
}

// These put an order to her. "You can" doesn't, since anyone can forget everything by a lake.
const appeals = """
  please, pls, plz, can you, could you, would you, will you, cant you, couldnt you, wont you,
  dont you, you mind, can u, could u, can we, could we, shall we, lets, let us, you should,
  you must, you need to, you have to, youd, you to, u to, if you, rather you, prefer you, wish you
  """

// "I go to the lake, forget everything" may be a story, and too much would go if it is.
fn doubt_sweeping_orders(edit sentence: List<Part>) {
  var follows_talk = false, follows_order = false, is_put_to_her = false
  for at in 0..sentence.size {
    part = sentence[at]
    if part.lead.mentions(appeals) { is_put_to_her = true }

    if part.force is :order(named, _) {
      follows_order = true
      if follows_talk and not is_put_to_her {
        sentence[at].is_doubted = is_bare_sweep(named, trailing_parts(sentence[at + 1..]))
      }
    } else if not part.words.is_empty() and not (follows_order and only_names(part.words)) {
      follows_talk = true
      is_put_to_her = false
    }
  }
}

// Whether an order is for everything, with no "please" or "would you" after it.
fn is_bare_sweep(named: [Word], following: [Part]) -> Bool {
  may_take_everything(object_of(named, list_after(named, following)))
    and not Gist.of(named).mentions(appeals)
    and not following.any(part => part.lead.mentions(appeals))
}

fn begins_part(line: Str, before: [Word], rest: [Word]) -> Bool {
  previous = before[before.size - 1]
  gap = line[previous.span.end..rest[0].span.start]
  if gap.contains(" \"") or gap.contains("“") { return false }  // Those are somebody else's words.

  gap.has(',')
    or [";", " -", "–", "—", "("].any(mark => gap.contains(mark)) and opens_with_order(before)
    or rest[0].key == "but" and previous.key != "help"
    or rest[0].key == "and"
      and (rest.get(1)?.key == "wipe" or opens_with_order(rest))
      and opens_with_order(before)
    or cue_size(rest, set_phrases) > 0 and not previous.is_in("said, says, say, me, if, when")
}

fn opens_with_order(said: [Word]) -> Bool {
  opening = said.first_items(16)
  start = polite_size(opening)
  opening_force(Gist.of(opening[..start]), opening[start..]) is :order(_, _)
}

fn Part.of(said: [Word], opens_sentence: Bool, follows_talk: Bool) -> Part {
  start = polite_size(said)
  lead = Gist.of(said[..start])
  words = said[start..]
  var force = opening_force(lead, words)
  if force is :talk and hints_at_order(said) { force = :unclear }

  // "I sit by the sea, and forget everything" carries on a story.
  carries_on = follows_talk and lead.starts_with("and, then") and not is_addressed(lead)
  if carries_on and force is :order(_, _) { force = :unclear }
  Part { opens_sentence, lead, words, force }
}

// Whether it says something new, and doesn't carry on a list such as "Dad, Mum and the dog".
fn Part.is_clause(self) -> Bool {
  cue_size(@words, clause_openers) > 0 or @lead.mentions("you, we, let*") and not @words.is_empty()
}

// Leaves out a reason or a courtesy, as in "forget that if you can".
fn without_afterword(said: [Word]) -> [Word] {
  for at in 0..said.size {
    if cue_size(said[at..], afterwords) > 0 { return said[..at] }
  }

  said
}

fn is_addressed(lead: Gist) -> Bool { lead.mentions("please, pls, plz, you, youd, u, we, let*") }

// How many polite and filler words these begin with.
pub fn polite_size(said: [Word]) -> Size {
  var size = 0
  loop {
    rest = said[size..]
    more = max(max(cue_size(rest, polite_words), wish_size(rest)), thanks_or_filler_size(rest))
    if more == 0 or cue_size(rest, prohibitions) > more { return size }  // as in "do not"
    size += more
  }
}

fn without_thanks_or_fillers(said: [Word]) -> [Word] {
  var size = 0
  loop {
    rest = said[size..]
    more = thanks_or_filler_size(rest)
    if more == 0 or cue_size(rest, prohibitions) > more { return rest }  // as in "do not"
    size += more
  }
}

fn thanks_or_filler_size(said: [Word]) -> Size {
  size = max(cue_size(said, thanks), cue_size(said, fillers))
  if size == 0 and said.first() is some(word) and is_hesitation(word) { 1 } else { size }
}

const courtesies = cue_set("dont mention it, do not mention it")

// With nothing but thanks and fillers around it, "don't mention it" may only mean "you're welcome".
fn is_only_a_courtesy(said: [Word]) -> Bool {
  rest = without_thanks_or_fillers(said)
  size = cue_size(rest, courtesies)
  size > 0 and without_thanks_or_fillers(rest[size..]).is_empty()
}

fn is_hesitation(word: Word) -> Bool {
  var letters = copy word.key.bytes
  letters.dedup()
  hesitations.split(',').any(each => each.trim().bytes == letters)
}

fn wish_size(said: [Word]) -> Size {
  you = said.first_items(8)
      .find_where(word => not word.is_in(around_wishes) and not word.is_in(wishes))
    else return 0
  is_wish = said[0].is_in("i, id, im, it, itd")
    and said[..you].any(word => word.is_in(wishes))
    and said[you].is_in("you, youd, u")
  if not is_wish { return 0 }
  if said.get(you + 1) is some(next) and next.is_in("to, would, could") { you + 2 } else { you + 1 }
}

// What the words ask, going by how they begin.
fn opening_force(lead: Gist, said: [Word]) -> Force {
  verb = said.first() else return :talk
  object = said[1..]
  if erasing.has(verb.key)
      or verb.is_in("forgetting, erasing, deleting")
        and lead.mentions("you mind, dont mind, how about")
      or verb.is_in("forgot, erased, deleted")
        and lead.mentions("rather you, prefer you, if you, wish you") {
    if is_only_wondering(lead, Gist.of(object)) { return :unclear }
    is_outright = forgetting.has(verb.key) or inflected.has(verb.key)
    return :order(object, if is_outright { :outright } else { :other })
  }

  if wiping.has(verb.key) { return wiping_force(lead, verb, object) }
  if prohibited(lead, said) is some(rest) { return prohibition_force(lead, said, rest) }

  at = said.first_items(8).find_where(word => not word.is_in(before_regrets)) else said.size
  for start in 0..=min(at, 8) {
    if regret_force(said[start..]) is some(force) {
      return if verb.is_in("is, was, to") { :unclear } else { force }
    }
  }

  :talk
}

// "Will you forget me?" and "Can you forget things?" are shaped like orders.
fn is_only_wondering(lead: Gist, object: Gist) -> Bool {
  if object.starts_with("me not, me nots") { return true }
  if lead.mentions("please, pls, plz") { return false }

  lead.mentions("will you, wont you, you really, you actually, you seriously, you honestly")
    or lead.mentions("would you, you can, you could, you must")
      and (object.starts_with("me, about me") or object.mentions("if"))
    or lead.mentions("you")
      and (object == Gist.of([]) or object.is_one_of("things, stuff, people, anything"))
}

// This tells "scratch that" from "scratch the door".
fn wiping_force(lead: Gist, verb: Word, object: [Word]) -> Force {
  gist = Gist.of(object.first_items(8))
  names_memory = gist.mentions("your memory, my name, the name")
  if not names_memory and not gist.starts_with("that, this, what i, everything, all, about that") {
    return :talk
  }

  is_plain = names_memory
    or has_only_stock_words_before_about(object)
    or gist.mentions("story, line, bit, part, mention, the record")
  if not is_plain or is_only_wondering(lead, gist) { return :unclear }
  :order(object, if verb.key == "wipe" { :wipe } else { :other })
}

// What follows "don't", or another way of saying it.
fn prohibited(lead: Gist, said: [Word]) -> [Word]? {
  var size = cue_size(said, prohibitions)
  if is_addressed(lead) or lead.mentions("try") {
    size = max(size, cue_size(said, polite_prohibitions))
  }

  if size == 0 { return none }
  rest = said[size + try said[size..].find_where(word => not word.is_in("ever, even, just"))..]
  is_habit = rest[0].key == "keep"
    and rest.get(1) is some(next)
    and next.key.ends_with("ing")
    and not next.key.ends_with("thing")
  if is_habit { rest[1..] } else { rest }
}

// `rest` is the part of `said` that's prohibited, as in "mention Dad".
fn prohibition_force(lead: Gist, said: [Word], rest: [Word]) -> Force {
  verb = rest[0]
  object = rest[1..]
  gist = Gist.of(object.first_items(12))
  is_order = match verb.key {
    // "Don't remember much about it" is an answer, and "Can you not remember that?" is a question.
    "remember" => lead.mentions("please, pls, plz, rather, prefer, wish, if you")
      or Gist.of(said.first_items(5)).mentions("want you")
      or not is_addressed(lead)
        and gist.starts_with("that, this, what i, anything i, any of, my name")
    "talk" | "talking" => gist.starts_with("about, to me about, to anyone about, any more about")
    "say" => gist.starts_with("anything about") or gist.mentions("again, anymore, any more")
    "write" | "writing" => gist.mentions("down")
    "bring" | "bringing" => gist.mentions("up")
    else => verb.is_in("""
      remembering, keep, save, store, mention, mentioning, repeat, repeating, quote, quoting, saying
      """)
  }

  if not is_order { return :talk }

  // "Don't quote me" and "let's not talk about memories" don't ask her to forget everything.
  is_sweeping = gist.starts_with("me, about me") and verb.key != "remember"
    or verb.is_in("talk, talking, say")
      and not object.any(word => is_subject(word) or word.is_in("i, ive"))
      and extent_of(object.first_items(12)) is :everything | :this_call
  if is_sweeping or verb.key == "say" and not has_only_stock_words_before_about(object) {
    :unclear
  } else {
    :order(object, :other)
  }
}

// The force of a set phrase such as "take that back", if `said` begins with one.
fn regret_force(said: [Word]) -> Force? {
  var size = cue_size(said, regrets), is_plain = false
  if size == 0 {
    size = cue_size(said, unsayings) + 1
    verb = try said.get(size - 1)
    if size == 1 or not verb.is_in("say, said, tell, told, mention, mentioned, type, typed") {
      return none
    }

    gist = Gist.of(said[size - 1..].first_items(12))
    is_plain = gist.starts_with("tell you, told you")
      or gist.starts_with("mention*") and not gist.mentions("to")
  }

  object = without_afterword(said[size..])
  if not is_plain and not has_only_stock_words_before_about(object) { return :unclear }

  // "I wish I hadn't said anything" means "that", and not everything.
  names_it = object.any(word => is_subject(word))
    or Gist.of(object).mentions("my name")
    or means_last_line(object)
  :order(if names_it { object } else { object[..0] }, :set_phrase)
}
