// Forgetting. The request itself is never kept, and her reply never repeats what went.
part of visit

// Whether a request names this line outright, whatever was said before it.
spec fn names_outright(request: Request, story: Story) -> Bool {
  request.everything or any term in request.terms { story.has(term) } or match story.occasion {
    :introduction => request.your_name
    :joke => request.jokes
    :answer(prompt) => request.answers_to.has(prompt)
    :aside | :ingredient | :renaming => false
  }
}

pub spec fn Visit.is_rid_of(self, request: Request) -> Bool {
  every story in @memory.stories { not names_outright(request, story) }
}

// Whether a request, if it were made now, would ask for this line to go.
pub spec fn Visit.asks_for(self, request: Request, story: Story) -> Bool {
  names_outright(request, story)
    or request.this_call and @earlier_visits == 0
    or request.that and @gone_already is none and @is_meant_by_that(story)
    or request.your_name and @memory.repeats_your_name(story)
    or request.one_joke and @memory.repeats_unnamed_joke(story, request.terms)
    or @memory.repeats_a_line_on(pages.numbers_of(@pages, request.pages), story)
}

// Whether it would ask for this line or the other line of its joke, or take it with the last line.
spec fn Visit.would_take(self, request: Request, story: Story) -> Bool {
  opaque
  @asks_for(request, story)
    or request.last_line and @gone_already is none and @memory.goes_with_last_line(story)
    or any other in @memory.stories {
      other.shares_a_joke_with(story) and @asks_for(request, other)
    }
}

// Whether she has just the lines that the request didn't take, in order, with their drops' names.
pub spec fn Visit.has_carried_out(self, request: Request, before: Visit) -> Bool {
  @memory.stories == before.memory.stories.filter(story => not before.would_take(request, story))
}

// Whether just the last line has gone, with its repeats and the rest of its joke, whatever she had
// quoted. Where "that" covered nothing, nothing has gone.
pub spec fn Visit.has_lost_just_the_last_thing(self, before: Visit) -> Bool {
  every story in before.memory.stories {
    @memory.stories.has(story)
      != (before.gone_already is none and before.memory.goes_with_last_line(story))
  }
}

proof fn last_thing_goes_alone(request: Request, before: Visit, after: Visit) {
  require after.has_carried_out(request, before)
  claim if request == (Request { last_line: true }) { after.has_lost_just_the_last_thing(before) }
}

// Her mood, her patience and any joke under way have no bearing on what a request takes.
proof fn same_outcome(request: Request, a: Visit, b: Visit, outcome: Visit) {
  require a.memory == b.memory and a.pages == b.pages and a.earlier_visits == b.earlier_visits
  require a.in_mind == b.in_mind and a.gone_already == b.gone_already
  claim outcome.has_carried_out(request, a) == outcome.has_carried_out(request, b)

  filter_same(
    a.memory.stories,
    story => not a.would_take(request, story),
    story => not b.would_take(request, story),
  )
}

// A selection that picks just the lines that a request asks for takes just those that it would.
proof fn takes_the_same(visit: Visit, request: Request, selection: Selection, story: Story) {
  require visit.memory.stories.has(story)
  require selection.last_line == (request.last_line and visit.gone_already is none)
  require every each in visit.memory.stories {
    each.is_picked_by(selection) == visit.asks_for(request, each)
  }

  claim visit.memory.loses(story, selection) == visit.would_take(request, story)
}

fn Visit.hear_request(edit self, request: Request) {
  story_count = @memory.stories.size
  name_count = @memory.drop_names().size
  @forget(request)

  forgotten = story_count - @memory.stories.size
  @say_what_went(request, forgotten, has_lost_a_name: @memory.drop_names().size < name_count)
  if request.leaves_doubt { @voice.say(how_to_ask_for_more) }
}

fn Visit.forget(edit self, request: Request) {
  claim @cabin == old @cabin
  claim @has_carried_out(request, old self)
  claim @is_rid_of(request)
  claim every story in @memory.stories { (old @memory).stories.has(story) }

  selection = @selection_for(request)
  @memory.forget(selection)

  // This step keeps the proof quick.
  prove every story in (old @memory).stories {
    (old @memory).loses(story, selection) == (old self).would_take(request, story)
  } by {
    takes_the_same(old self, request, selection, story)
  }
}

// Looks up the lines that "that", "that joke" and pages stand for, and the words that "my name"
// does.
fn Visit.selection_for(self, request: Request) -> Selection {
  claim result.everything == (request.everything or request.this_call and @earlier_visits == 0)
  claim result.last_line == (request.last_line and @gone_already is none)
  claim every term in request.terms { result.terms.has(term) }
  claim every story in @memory.stories { story.is_picked_by(result) == @asks_for(request, story) }

  var terms = copy request.terms, wordings = List<Wording>()
  if request.that and @gone_already is none {
    wordings.extend(@in_mind)
    if @in_mind.is_empty() and @memory.stories.last() is some(story) {
      wordings.push(Wording.of_line(story.text))
    }
  }

  if request.your_name { terms.extend(@memory.your_names()) }
  if request.one_joke and @memory.unnamed_joke(request.terms) is some(joke) {
    wordings.push(Wording.of_line(@memory.stories[joke].text))
  }

  wordings.extend(@memory.wordings_on(pages.numbers_of(@pages, request.pages)))
  Selection {
    everything: @takes_everything(request),
    introductions: request.your_name,
    jokes: request.jokes,
    answers_to: request.answers_to,
    terms,
    wordings,
    last_line: request.last_line and @gone_already is none,
  }
}

// Lines carry no date, so "this call" can be picked out only if it's the first.
fn Visit.takes_everything(self, request: Request) -> Bool {
  request.everything or request.this_call and @earlier_visits == 0
}

fn Visit.say_what_went(edit self, request: Request, line_count: Int, has_lost_a_name: Bool) {
  // After a line that she didn't keep, or has just forgotten, "forget it" most likely means that.
  if line_count == 0 and request.is_for_that_or_last_line() and @gone_already is some(reason) {
    return @voice.say(gone_already_script(reason))
  }

  is_everything = @takes_everything(request)
  if request.this_call and not is_everything {
    @voice.say("I'm sorry, I can't tell what you've said on this call from what you said before.")
    return @voice.say(
      if line_count == 0 { how_to_ask } else { "Only the rest of what you asked for is gone." }
    )
  }

  if line_count == 0 and not request.pages.is_empty() {
    return @voice.say("""
      I've looked, and I can't find that page, or else it has nothing of yours on it. So I have
      forgotten nothing.
      """)
  }

  @voice.say(forgetting_script(is_everything, line_count), number: line_count)
  if has_lost_a_name {
    @voice.say("Where a drop was named after it, the name's gone too. It's still good soup.")
  }
}

table forgetting_script(is_everything: Bool, line_count: Int) -> Literal {
  true  | _ => "All of it, then. There. It's all gone, but I feel as if I've had good company."
  false | 0 => """
    I've looked, and I can't find that in anything I've kept. If I've missed it, give me a word that
    was in it, or tell me to forget everything.
    """
  false | 1 => """
    - Of course. It's gone, and I won't ask why.
    - Out of the airlock it goes. There. I couldn't tell you what it was.
    """
  false | _ => "Of course. It came up in # things that you told me, and I've let them all go."
}

table gone_already_script(reason: GoneAlready) -> Literal {
  :never_kept     => """
    I never kept that last line, so it's gone already. If you meant the last thing that you told me,
    ask me again.
    """
  :just_forgotten => "It's gone already, I promise. If you meant something more, ask me again."
}
