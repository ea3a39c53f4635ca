// Tells what adds to an order, as in "forget Dad, and the dog", from what's only said after it.
part of requests

// The parts that an order runs on into, up to the next sentence or clause.
fn trailing_parts(rest: [Part]) -> [Part] {
  end = rest.find_where(part => part.force is not :talk or part.opens_sentence or part.is_clause())
  rest[..end else rest.size]
}

fn object_of(named: [Word], more: [Part]) -> List<Word> {
  var object = copy without_afterword(named)
  for part in more { object.extend(without_afterword(part.words)) }
  object
}

// In "Forget Dad. Don't mention it again", "it" is Dad, and not recent talk.
fn only_says_it_again(lead: Gist, object: [Word]) -> Bool {
  may_mean_recent_talk(object)
    and not lead.mentions("also")
    and not (lead.starts_with("and") and Gist.of(object).is_one_of("that, this"))
    and not Gist.of(object).mentions("too, also, as well, i just, ive just, last, latest, previous")
}

// The parts that add to what the order itself has `named`.
fn list_after(named: [Word], following: [Part]) -> List<Part> {
  is_whole = is_complete_pointer(named)
  following.filter(part => {
    says_who = awaits_a_name(named) and part.words.all(word => is_subject(word))
    not makes_statement(part.words) and (not is_whole or says_who or part.adds_to_that())
  })
}

// As in "what I said about her, Aunt Mabel" or "what I said about him and the dog".
fn awaits_a_name(said: [Word]) -> Bool {
  Gist.of(said.last_items(1)).is_one_of("him, his, her, us, their")
}

// "Forget that, the bit about Dad" says more of what goes, and "forget that, silly me" doesn't.
fn Part.adds_to_that(self) -> Bool {
  @words.size == 1
    or only_names_pages(@words)
    or @lead.mentions("and, also, i mean")
    or Gist.of(@words).starts_with("the, my, our, about, what, all, everything")
}

const before_descriptions = """
  that, what, who, which, where, when, how, why, about, i, we, he, she, they, thing, things, bit,
  stuff, time, everything, anything, whatever
  """

// "The dog was sick" is a statement. In "the dog that was sick", the verb only describes.
fn makes_statement(said: [Word]) -> Bool {
  for at, word in said {
    if word.is_in(before_descriptions) { return false }

    follows_subject = at > 0 and phrases.is_telling(said[at - 1])
    if follows_subject and (helpers.has(word.key) or phrases.is_verb(word)) { return true }
  }

  false
}

// The first item of a list, if it points at recent talk as in "forget that and the dog".
fn pointer_before_list(named: [Word], listed: [Part]) -> [Word]? {
  end = named.find_where(word => word.key == "and")
  first = named[..end else named.size]
  is_an_item = if end is none {
    listed.any(part => part.lead.mentions("and, also"))
  } else {
    not awaits_a_name(first)
  }

  if is_an_item and is_complete_pointer(first) { first } else { none }
}
