// Looks further into a part that doesn't begin with an order. She's unsure of one that she finds
// there, unless it's denied or is plainly someone else's doing.
part of requests

const negations = """
  dont, doesnt, never, not, wont, cant, cannot, didnt, couldnt, wouldnt, shouldnt, mustnt, shant
  """

// These come between a subject and its verb. Only a helper shows that a noun is the subject.
const helpers = word_set("""
  would will could can might did does is are was were has had always often sometimes usually never
  used tends seems starting started beginning began decided tried wants wanted doesnt didnt wont
  couldnt wouldnt
  """)
const asides = word_set("to do just ever even really still all soon quite going tend")
const intentions = "want, like, need, have, should, must, better"

fn hints_at_order(said: [Word]) -> Bool {
  for at, word in said {
    before = said[..at].last_items(8)
    rest = said[at..].first_items(16)
    is_hint = if forgetting.has(word.key) {
      not is_denied(before) and doer_of(before) is :her | :unknown
    } else if inflected.has(word.key) {
      not is_denied(before)
        and (doer_of(before) is :her
          or Gist.of(before.last_items(4)).mentions("i want, id like, be, needs, you mind"))
    } else if regret_force(rest) is some(force) {
      force is :order(_, _) and (ends_politely(before) or doer_of(before) is :speaker | :unknown)
    } else {
      hints_at_other_order(before, rest)
    }

    if is_hint { return true }
  }

  false
}

// "We don't talk about it" and "You never mention him" only say how things are.
fn hints_at_other_order(before: [Word], rest: [Word]) -> Bool {
  [word, ..] = rest else return false
  is_erasing = erasing.has(word.key) or wiping.has(word.key)
  is_prohibiting = cue_size(rest, prohibitions) + cue_size(rest, polite_prohibitions) > 0
  if not is_erasing and not is_prohibiting { return false }

  if opening_force(Gist.of(before.last_items(2)), rest) is not :order(object, _) { return false }
  if is_erasing and is_denied(before) { return false }

  ends_politely(before)
    or word.key == "i"
    or doer_of(before) is :unknown and (not is_erasing or has_only_stock_words_before_about(object))
}

fn ends_politely(said: [Word]) -> Bool {
  Gist.of(said.last_items(2))
    .mentions("please, lets, can you, could you, would you, will you, wish you, can we")
}

// Where the words such as "would always" begin, that lead up to a verb.
fn start_of_helpers(before: [Word]) -> Size {
  last = before.find_last_where(word => {
    not helpers.has(word.key)
      and not asides.has(word.key)
      and not word.is_in(negations)
      and not word.is_in(intentions)
  })

  if last is some(at) { at + 1 } else { 0 }
}

fn is_denied(before: [Word]) -> Bool {
  gist = Gist.of(before.last_items(5))
  is_negated = before[start_of_helpers(before)..].any(word => word.is_in(negations))
    or gist.mentions("dont want you to, not want you to")
    or Gist.of(before.last_items(3)).mentions("dont you")
  is_negated and not gist.mentions("why")
}

type Doer = her | speaker | someone_else | unknown

// Who does the verb that follows these words.
fn doer_of(before: [Word]) -> Doer {
  start = start_of_helpers(before)
  subject = before[..start].last() else return :unknown
  between = before[start..]
  if subject.is_in("you, youd, youll, youre, youve, u, ines") { return :her }
  if subject.is_in("i, id, ill, im, ive, we, wed, weve") {
    // "I want to delete that" and "Can I delete that?" don't say who's to do it.
    opening = Gist.of(before[..start].last_items(3))
    is_asking = between.any(word => word.is_in(intentions))
      or opening.mentions("can i, could i, do i, may i, do we, should we")
        and not opening.mentions("how could, how can")
    return if is_asking { :unknown } else { :speaker }
  }

  is_someone = subject.is_in("he, she, they, who, people, everyone, everybody, nobody, someone")
    or subject.is_contraction and subject.is_in("hed, shed, theyd, hell, shell, theyll")
    or between.any(word => helpers.has(word.key))
      and (phrases.is_telling(subject) or subject.is_in("it, one, hes, shes, theyre"))
    or names_several(before[..start])
  if is_someone { :someone_else } else { :unknown }
}

// As in "my parents", "our family" or "Mum and Dad".
fn names_several(said: [Word]) -> Bool {
  [_, .., last] = said else return false
  said.all(word => not phrases.is_everyday(word) or word.is_in("my, our, her, his, the, most, and"))
    and phrases.is_telling(last)
    and (last.key.ends_with("s") or said.any(word => word.is_in("and, family, children, men")))
}
