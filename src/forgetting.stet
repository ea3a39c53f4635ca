// Forgetting. The request itself is never kept, and her reply never repeats what went.
part of visit

// Whether a request, if it were made now, would ask for this line to go.
pub spec fn Visit.asks_for(self, request: Request, story: Story) -> Bool {
  story.is_named_by(request)
    or request.this_call and @earlier_visits == 0
    or request.that and @gone_already is none and @is_meant_by_that(story)
    or request.your_name and @memory.repeats_your_name(story)
    or request.one_joke and @memory.repeats_unnamed_joke(story, request.terms)
    or @memory.repeats_a_line_on(pages.numbers_of(@pages, request.pages), story)
}

// Whether it would ask for this line or the other line of its joke, or take it with the last line.
spec fn Visit.would_take(self, request: Request, story: Story) -> Bool {
  opaque
  @asks_for(request, story)
    or request.last_line and @gone_already is none and @memory.goes_with_last_line(story)
    or any other in @memory.stories {
      other.shares_a_joke_with(story) and @asks_for(request, other)
    }
}

// Whether she has just the lines that the request didn't take, in order, with their drops' names.
pub spec fn Visit.has_carried_out(self, request: Request, before: Visit) -> Bool {
  @memory.stories == before.memory.stories.filter(story => not before.would_take(request, story))
}

// Her mood, her patience and any joke under way have no bearing on what a request takes.
proof fn same_outcome(request: Request, a: Visit, b: Visit, outcome: Visit) {
  require a.memory == b.memory and a.pages == b.pages and a.earlier_visits == b.earlier_visits
  require a.in_mind == b.in_mind and a.gone_already == b.gone_already
  claim outcome.has_carried_out(request, a) == outcome.has_carried_out(request, b)

  filter_same(
    a.memory.stories,
    story => not a.would_take(request, story),
    story => not b.would_take(request, story),
  )
}

fn Visit.forget(edit self, request: Request) {
  claim @cabin == old @cabin
  claim @has_carried_out(request, old self)
  claim @memory.is_rid_of(request)
  claim every story in @memory.stories { (old @memory).stories.has(story) }

  story_count = @memory.stories.size
  name_count = @memory.drop_names().size
  covered = @spelled_out(request)
  @memory.forget(covered)

  // This step keeps the proof quick.
  prove @has_carried_out(request, old self) by {
    filter_same(
      (old @memory).stories,
      story => not (old @memory).loses(story, covered),
      story => not (old self).would_take(request, story),
    )
  }

  forgotten = story_count - @memory.stories.size

  // After a line that she didn't keep, or has just forgotten, "forget it" most likely means that.
  if forgotten == 0 and request.is_for_that_or_last_line() and @gone_already is some(reason) {
    return @voice.say(gone_already_script(reason))
  }

  if forgotten > 0 or request.is_for_that_or_last_line() { @in_mind.clear() }

  if request.this_call and not covered.everything {
    @voice.say("I'm sorry, I can't tell what you've said on this call from what you said before.")
    return @voice.say(
      if forgotten == 0 { how_to_ask } else { "Only the rest of what you asked for is gone." }
    )
  }

  if forgotten == 0 and not request.pages.is_empty() {
    return @voice.say("""
      I've looked, and I can't find that page, or else it has nothing of yours on it. So I have
      forgotten nothing.
      """)
  }

  @voice.say(forgetting_script(covered.everything, forgotten), number: forgotten)
  if @memory.drop_names().size < name_count {
    @voice.say("Where a drop was named after it, the name's gone too. It's still good soup.")
  }
}

// Adds the lines that "that", "that joke" and pages stand for, and the words that "my name" does.
// Lines carry no date, so "this call" can be picked out only if it's the first.
fn Visit.spelled_out(self, request: Request) -> Request {
  claim result.everything == (request.everything or request.this_call and @earlier_visits == 0)
  claim result.last_line == (request.last_line and @gone_already is none)
  claim every term in request.terms { result.terms.has(term) }
  claim every story in @memory.stories { story.is_named_by(result) == @asks_for(request, story) }

  var terms = copy request.terms, lines = copy request.lines
  if request.that and @gone_already is none {
    lines.extend(@in_mind)
    if @in_mind.is_empty() and @memory.stories.last() is some(story) {
      lines.push(Wording.of_line(story.text))
    }
  }

  if request.your_name { terms.extend(@memory.your_names()) }
  if request.one_joke and @memory.unnamed_joke(request.terms) is some(joke) {
    lines.push(Wording.of_line(@memory.stories[joke].text))
  }

  lines.extend(@memory.wordings_on(pages.numbers_of(@pages, request.pages)))
  everything = request.everything or request.this_call and @earlier_visits == 0
  last_line = request.last_line and @gone_already is none
  Request { ..request, everything, last_line, terms, lines }
}

table forgetting_script(is_everything: Bool, line_count: Int) -> Literal {
  true  | _ => "All of it, then. There. It's all gone, but I feel as if I've had good company."
  false | 0 => """
    I've looked, and I can't find that in anything I've kept. If I've missed it, give me a word that
    was in it, or tell me to forget everything.
    """
  false | 1 => """
    - Of course. It's gone, and I won't ask why.
    - Out of the airlock it goes. There. I couldn't tell you what it was.
    """
  false | _ => "Of course. It came up in # things that you told me, and I've let them all go."
}

table gone_already_script(reason: GoneAlready) -> Literal {
  :never_kept     => """
    I never kept that last line, so it's gone already. If you meant the last thing that you told me,
    ask me again.
    """
  :just_forgotten => "It's gone already, I promise. If you meant something more, ask me again."
}
