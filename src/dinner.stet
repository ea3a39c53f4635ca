// Dinner, in three courses, each of which brings up something that you said.
part of visit

// The most plain answers that it can take to clear the air and finish dinner.
pub spec fn Visit.answers_left(self) -> Int {
  claim 0 <= result <= 38 and (result == 0) == (@stage is :after_dinner)

  match @stage {
    :rescue => max(@cabin.reach(), 1) + 2
    :first_course => 2
    :second_course => 1
    :after_dinner => 0
  }
}

// Whether an answer has brought the end of dinner nearer. It may have to finish a joke first, and a
// funny one may split drops instead, but each split leaves soup in her hair for good.
pub spec fn Visit.has_neared_the_end(self, line: Str, before: Visit) -> Bool {
  if @is_over { return false }
  if before.joke_stage is not none {
    return joke_lines_left(@joke_stage) < joke_lines_left(before.joke_stage)
  }

  @joke_stage is none
    and (@answers_left() <= max(before.answers_left() - 1, 0)
      or jokes.is_funny(line) and @cabin.hair > before.cabin.hair)
}

pub spec fn Visit.has_written_any_page_due(self, before: Visit) -> Bool {
  if before.stage is :after_dinner or @stage is not :after_dinner { return @pages == before.pages }

  @pages.last() is some(page)
    and @pages == before.pages + [page]
    and page.number == @cabin.earlier_pouches + 1
    and every place: Place {
      place is :recycler or page.amount_in(place) == @cabin.amount_in(place)
    }
}

// Whether an entry gives no words to a page that's written, and puts nothing in the soup by itself.
pub spec fn Visit.is_only_set_aside(self, entry: Entry) -> Bool {
  entry.heading is not :ingredient and every page in @pages { page.number != entry.page }
}

// Whether each earlier line gives the same words as before to the pages that were written.
pub spec fn Visit.has_spared_written_pages(self, before: Visit) -> Bool {
  every at, story in before.memory.stories {
    @memory.stories[at].entry == story.entry or every page in before.pages {
      page.number != story.entry?.page and page.number != @memory.stories[at].entry?.page
    }
  }
}

fn Visit.serve_next_course(edit self) {
  proved require @cabin.drop_count() == 0
  claim @has_written_any_page_due(old self)
  claim @cabin.pouch <= old @cabin.pouch
  claim @answers_left() == max((old self).answers_left() - 1, 0)

  match @stage {
    :rescue => @serve_first_course()
    :first_course => @serve_second_course()
    :second_course => @finish_dinner()
    :after_dinner => {}
  }
}

fn Visit.serve_first_course(edit self) {
  proved require @cabin.drop_count() == 0 and @stage is :rescue

  @stage = :first_course
  @mood.stir(:steady)
  @voice.narrate("""
    She turns a full circle, slowly. The air is clear. She tapes the seam, warms the pouch, and
    straps herself to the table.
    """)
  @voice.say(
    "That's # ml, and I know where the rest is. Dinner is served. You're staying, of course.",
    number: @cabin.pouch,
  )
  @bring_up(0)
  @ask(:table)
}

fn Visit.serve_second_course(edit self) {
  proved require @cabin.drop_count() == 0 and @stage is :first_course

  @stage = :second_course
  @cabin.eat(2)
  @voice.narrate("She takes a spoonful, and for a while the radio carries only the fans.")
  if @memory.drop_names().last() is some(name) {
    @voice.say("That was “%”, I think. I'd know it anywhere.", name)
  }

  @bring_up(1)
  @ask(:toast)
}

fn Visit.finish_dinner(edit self) {
  proved require @cabin.drop_count() == 0

  @stage = :after_dinner
  @awaiting = none
  @cabin.eat(1)
  @bring_up(2)
  @mood.stir(:homesick)
  if @cabin.earlier_pouches == 0 { @find_the_secret() } else { @judge_her_own() }

  @pages.push(Page.of(@cabin))
  @voice.narrate("She opens the logbook, and writes under Recovered, With Help.")
  for name in @memory.drop_names() { @voice.say_in_passing("“%”.", name) }
  @voice.pause()
  @voice.say("Thank you. I haven't had anyone to dinner in such a long time.")
  @ask_for_ingredient()
  @voice.note("The soup is home. Stay and talk, or say bye.")
}

fn Visit.find_the_secret(edit self) {
  @voice.narrate("She opens the torn pouch right out, to get at the corners, and stops.")
  @voice.say("""
    Oh. I've only ever had it through a straw, up here. There's something caught in the seam. It's
    orange peel. One long thin ribbon, dried. That's the thing he won't write down. My mother used
    to hang them over the stove. He's been putting her in the soup for thirty-two years.
    """)
  @voice.narrate("It's a while before she moves. She tucks the peel into her breast pocket.")
  @voice.say("""
    So. Pumpkin, white beans, two onions, olive oil. Three hours. Mint, and a ribbon of orange for
    the last ten minutes, with nobody watching. Now you have it too.
    """)
}

fn Visit.judge_her_own(edit self) {
  @voice.narrate("She scrapes out the corners, and considers.")
  @mention_ingredient("There's your “%”, right at the back. That's staying in.")
  @voice.say("""
    - It isn't his. But it's somebody's, and I think that it might be mine.
    - Nearer. I rang him, you know, and said I'd found the peel. He said the line was bad. Then he
      said: from the tree by the steps, never the shop.
    - He'd say nothing at all about that one. I think it would be the good kind of nothing.
    """)
}

// Each course has a different story: the first that named a drop, one from the middle, and the
// last.
fn Visit.bring_up(edit self, course: Size) {
  all = @memory.tales()
  namesakes = all.filter(story => @memory.stories[story].has_named_a_drop())
  tales = if namesakes.size >= 3 {
    namesakes
  } else {
    all.filter(story => not @is_from_dinner(story))
  }

  position = if tales.size >= 3 { course * (tales.size - 1) / 2 } else { course }
  story = tales.get(position) else return
  @voice.pause()
  @voice.say(@callback_script(story), @memory.passage(story))
}

fn Visit.is_from_dinner(self, story: Size) -> Bool {
  @memory.stories[story].occasion is :answer(prompt) and prompt.is_for_dinner()
}

fn Visit.callback_script(self, story: Size) -> Literal {
  if @is_painful(story) {
    return "You said “%”. I haven't stopped thinking about that. I'm glad you told me."
  }

  match @memory.stories[story].occasion {
    :answer(prompt) => prompt.details().callback
    :joke => "I've just remembered “%”, and I refuse to laugh."
    :aside | :introduction | :ingredient | :renaming => """
      - I keep going back to something you said. “%”. I didn't even have to ask for that one.
      - You said “%”, and I've been turning it over ever since.
      - And “%”. I'm going to think of that the next time I can't sleep.
      """
  }
}

// She licks the spoon as the pouch fills, and so works her way through the recipe.
fn Visit.taste(edit self, pouch_before: Ml) {
  level = (@cabin.pouch - 20) / 50
  if level > (pouch_before - 20) / 50
      and tasting(level, @cabin.earlier_pouches > 0) is some(script) {
    @voice.narrate(script)
  }
}

table tasting(level: Int, is_her_own: Bool) -> Literal? {
  1 | false => "She sniffs the spoon. Pumpkin, and onions that were given all afternoon."
  2 | false => "She sniffs the spoon again. White beans. The neighbour's olive oil. Mint."
  3 | false => "She frowns. There's one more thing in it, bitter and bright. What is it?"
  1 | true  => "She sniffs the spoon. Carrot, doing its best to be pumpkin."
  3 | true  => "She sniffs the spoon, and there it is, very faintly: orange."
  _ | _     => none
}
