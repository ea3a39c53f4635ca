// Tells what adds to an order, as in "forget Dad, and the dog", from what's only said after it.
part of requests

// The parts that an order runs on into, up to the next sentence or clause.
fn trailing_parts(rest: [Part]) -> [Part] {
  end = rest.find_where(part => part.force is not :talk or part.opens_sentence or part.is_clause())
  rest[..end else rest.size]
}

fn object_of(named: [Word], more: [Part]) -> List<Word> {
  var object = copy without_afterword(named)
  for part in more { object.extend(without_afterword(part.words)) }
  object
}

// In "Forget Dad. Don't mention it again", "it" is Dad, and not the last thing that she was told.
fn only_says_it_again(lead: Gist, object: [Word]) -> Bool {
  is_the_last_thing(object)
    and not lead.mentions("also")
    and not (lead.starts_with("and") and Gist.of(object).is_one_of("that, this"))
    and not Gist.of(object).mentions("too, also, as well, i just, ive just, last, latest, previous")
}

fn is_the_last_thing(object: [Word]) -> Bool {
  names_nothing(object) and extent_of(object) is :the_last_thing
}

// Whether these words are a whole "that", and don't lead up to a name as "about my" does.
fn points_back(object: [Word]) -> Bool {
  is_the_last_thing(object) and Gist.of(object).mentions("that, this, it, said, last")
}

// `named` is what the order itself names.
fn Part.carries_on_list(self, named: [Word]) -> Bool {
  if makes_statement(@words) { return false }

  // "Forget that, the bit about Dad" says more of what goes, and "forget that, silly me" doesn't.
  not points_back(named)
    or @words.size == 1
    or only_names_pages(@words)
    or @lead.mentions("and, also, i mean")
    or Gist.of(@words).starts_with("the, my, our, about, what, all, everything")
}

const before_descriptions = """
  that, what, who, which, where, when, how, why, about, i, we, he, she, they, thing, things, bit,
  stuff, time, everything, anything, whatever
  """

// "The dog was sick" is a statement. In "the dog that was sick", the verb only describes.
fn makes_statement(said: [Word]) -> Bool {
  for at, word in said {
    if word.is_in(before_descriptions) { return false }

    follows_subject = at > 0 and phrases.is_telling(said[at - 1])
    if follows_subject and (helpers.has(word.key) or phrases.is_verb(word)) { return true }
  }

  false
}

fn begins_list_with_that(named: [Word], listed: [Part]) -> Bool {
  if named.find_where(word => word.key == "and") is some(end) { return points_back(named[..end]) }
  points_back(named) and listed.any(part => part.lead.mentions("and, also"))
}
