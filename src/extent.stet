// How much a request covers when its words name nothing, as in "forget everything I just said". It
// covers everything only if no word narrows it.
part of requests

type Extent =
  | everything
  | this_call
  | recent_talk  // "that" or "the last thing", if the words point at all
  | name_or_jokes
  | unclear

const sweeping = """
  everything, anything, it all, all of it, all of this, all i, all ive, all my, all of my, all the,
  all you know, all you remember, what you know, whatever you know
  """
const narrowing = """
  that, this, it, those, these, them, just, last, latest, previous, one, bit, part, line, story,
  answer, sentence, message, name, drop
  """

// The narrowing word that begins each of these narrows nothing there.
const not_narrowing = cue_set("""
  it all, that i, that ive, that we, that weve, that you know, that you remember, this conversation,
  this whole conversation
  """)

// She has no way to pick these out.
const vague = "names, drops, last conversation, previous conversation"

fn extent_of(object: [Word]) -> Extent {
  if Gist.of(object).is_one_of("all") { return :everything }

  items = object.split_where(word => word.key == "and")
  if not items.any(item => extent_of_item(item) is :everything) { return extent_of_item(object) }

  // "My name and everything" is a list, but "the joke about you and me" is one thing.
  is_one_thing = items[..items.size - 1].any(
    item => item.find_last_where(word => word.key == "about") is some(at) and at > 0
  )
  is_mixed = items.any(item => match extent_of_item(item) {
    :everything | :name_or_jokes => false
    :recent_talk => is_narrowed(item)  // and not just a "thank you"
    :this_call | :unclear => true
  })

  if is_one_thing or is_mixed { :unclear } else { :everything }
}

// On a first visit, this call is everything too.
fn may_take_everything(object: [Word]) -> Bool {
  has_only_stock_words(object) and extent_of(object) is :everything | :this_call
}

fn extent_of_item(item: [Word]) -> Extent {
  gist = Gist.of(item)
  if gist.mentions("my name, joke*") {
    may_be_more = gist.mentions("stories")
      or gist.mentions("everything") and not gist.mentions("about my, about the, about that")
    return if may_be_more { :unclear } else { :name_or_jokes }
  }

  if gist.mentions(vague) { return :unclear }

  is_wide = is_sweeping(gist)
    or gist.mentions("conversation")
    or gist.mentions("what i, what ive, what we") and gist.mentions("today, tonight")
  if not is_wide {
    return if gist.mentions("my stories, my memory") { :unclear } else { :recent_talk }
  }

  if gist.mentions("before, earlier, you said, you told, i remember") { return :unclear }
  if is_narrowed(item) { return :recent_talk }
  if gist.mentions("conversation, today, tonight") { :this_call } else { :everything }
}

// In "delete this from your memory", her memory is where it goes from, and not what goes.
fn is_sweeping(item: Gist) -> Bool {
  item.mentions(sweeping)
    or item.starts_with("me, about me, all about me, memory")
    or item.mentions("your memory, whole memory, all memory, memories")
      and not item.mentions("from")
}

fn is_narrowed(item: [Word]) -> Bool {
  // "Forget I said anything" takes back one remark.
  if Gist.of(item).starts_with("i, ive, we, that") { return true }

  for at, word in item {
    is_all_of_it = word.is_in("it, this") and Gist.of(item[..at].last_items(2)).is_one_of("all of")
    if word.is_in(narrowing) and not is_all_of_it and cue_size(item[at..], not_narrowing) == 0 {
      return true
    }
  }

  false
}
