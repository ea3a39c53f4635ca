// Notices a request that spares something, as "forget everything except the dog" does. She can't
// tell what's to be spared, so she carries out none of it.
part of requests

const excepting = cue_set("""
  except, excepting, exception, excluding, apart from, aside from, other than, rather than,
  instead of, besides, unless
  """)
const keeping = cue_set("""
  keep, remember, save, spare, leave, hold on to, dont forget, do not forget, never forget,
  dont delete, do not delete, dont erase, do not erase
  """)

fn has_exception(parts: [Part], request: Request) -> Bool {
  var has_ordered = false, doubted = List<Word>()
  for part in parts {
    if part.force is :order(_, _) { has_ordered = true }

    // "Keep the dog, but forget Dad" is plain, since it names what goes.
    is_exception = if has_ordered {
      part.makes_exception(request)
    } else {
      cue_size(part.words, excepting) > 0 or request.everything and part.asks_to_keep()
    }

    if not is_exception { continue }
    if not part.is_doubted { return true }
    doubted.extend(part.words)
  }

  not doubted.is_empty() and may_spare_from(request, doubted)
}

// An exception in a sentence that she's unsure of belongs to that sentence, unless it may take
// back the plain order, as in "Forget Dad. No, keep Dad and forget the dog".
fn may_spare_from(request: Request, exceptions: [Word]) -> Bool {
  said = Term.of(exceptions)
  gist = Gist.of(exceptions)
  request.everything
    or request.this_call
    or not request.pages.is_empty()
    or request.terms.any(term => said.has(term))
    or request.is_for_that_or_last_line() and gist.mentions("keep that, keep this")
    or request.your_name and gist.mentions("my name")
    or (request.jokes or request.one_joke) and gist.mentions("joke*")
}

// This part is an order, or comes after one.
fn Part.makes_exception(self, request: Request) -> Bool {
  if @force is :order(object, _) {
    return holds_exception(object)
      or Gist.of(object).mentions("everything else, anything else, all else, the rest")
  }

  @asks_to_keep()
    or holds_exception(@words)
    or @lead.starts_with("but")
      and not @words.is_empty()
      and (request.everything or not @is_clause())
}

fn holds_exception(said: [Word]) -> Bool {
  for at, word in said {
    begins_anew = at == 0 or not word.is_joined or said[at - 1].is_in("and, but, just")
    if cue_size(said[at..], excepting) > 0
        or at > 0 and begins_anew and begins_with_keeping(said[at..])
        or word.key == "not" and (begins_anew or not is_helper(said[at - 1])) {
      return true
    }
  }

  false
}

// The "not" after one of these only denies something.
fn is_helper(word: Word) -> Bool {
  helpers.has(word.key) or word.is_contraction or word.is_in("am, do, its, thats, hes, shes")
}

fn Part.asks_to_keep(self) -> Bool {
  begins_with_keeping(@words)
    or Gist.of(@words).mentions("want to keep, like to keep, can stay")
    or not @is_clause() and Gist.of(@words.last_items(2)).mentions("stays, should stay, must stay")
}

fn begins_with_keeping(said: [Word]) -> Bool {
  cue_size(said, keeping) > 0
    and not Gist.of(said.first_items(2))
      .is_one_of("keep talking, keep going, keep still, keep it, leave it, leave me")
}

// "Everything about the dog" names what goes. In "everything bar the dog", it may be what stays.
fn may_name_what_stays(object: [Word]) -> Bool {
  if object.all(word => word.is_in(stock_words))
      or not Gist.of(object)
        .starts_with("everything, anything, it all, all of it, about anything, about everything") {
    return false
  }

  subject = object.find_where(word => is_subject(word)) else object.size - 1
  link = Gist.of(object[1..subject + 1])
  not link.mentions("about, on, with, regarding, concerning, involving, related")
    or link.mentions("and, not, isnt, wasnt, doesnt, nothing")
}
