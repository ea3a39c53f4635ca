// One call on the radio: it takes each typed line, moves the soup and returns Ines's reply.
part rescue, answers, laughter, dinner, greetings, reading, cooking, renaming
part forgetting, doubts, in_mind

import ./bookmarks { Bookmark }
import ./cabin { Cabin, Ml, Place }
import ./drifting
import ./jokes { Joke }
import ./logbook { Logbook, Stage, dinners_finished }
import ./memory { Entry, Memory, Occasion, Quote, Selection, Story }
import ./mood { Feeling, Mood }
import ./pages { Page }
import ./phrases
import ./prompts { Prompt }
import ./questions { Question }
import ./remarks { Remark }
import ./requests { Request }
import ./search { Term }
import ./themes
import ./topics { Recipe, Topic }
import ./understand { Meaning, meaning_of }
import ./voice { Line, Voice }
import ./words { Gist, Span, Wording, words_in }

// How many lines she lets go by before she asks to be told something.
const patience = 3

pub type Visit {
  pub readonly cabin: Cabin,
  pub readonly memory: Memory,
  pub readonly pages: List<Page>,
  pub readonly stage: Stage,
  pub readonly mood: Mood = Mood.new(),
  pub readonly is_over: Bool = false,
  earlier_visits: u32,
  voice: Voice,
  asked: List<Prompt> = [],
  awaiting: Prompt? = none,
  has_followed_up: Bool = false,
  has_repeated: Bool = false,
  owes_reminder: Bool = false,  // of how to give an ingredient
  turns_since_asking: Int = 0,
  last_topic: Topic? = none,
  joke_stage: JokeStage? = none,
  in_mind: List<Wording> = [],        // the lines that "forget that" would cover
  gone_already: GoneAlready? = none,  // why the line before left nothing for "that" to cover
}
  // Dinner never starts with soup in the air, or ends with any in the pouch.
  claim @stage is :rescue or @cabin.drop_count() == 0
  claim @stage is not :after_dinner or @cabin.pouch == 0
  // Only a dinner that's over has a page.
  claim every page in @pages { page.number <= dinners_finished(@stage, @cabin) }

pub fn Visit.new(take logbook: Logbook) -> Visit {
  proved require not logbook.has_leftovers() and not logbook.has_early_page()
  claim result.cabin == (old logbook).cabin and result.stage == (old logbook).stage
  claim result.memory == (old logbook).memory and result.earlier_visits == (old logbook).visits
  claim result.pages == (old logbook).pages

  Logbook { visits, stage, cabin, memory, pages } = take logbook
  Visit { earlier_visits: visits, stage, cabin, memory, pages, voice: Voice.new(visits) }
}

pub fn Visit.logbook(self) -> Logbook {
  claim result.cabin == @cabin and result.stage == @stage and result.memory == @memory
  claim result.visits == @earlier_visits + 1 and not result.has_leftovers()
  claim result.pages == @pages and not result.has_early_page()

  Logbook {
    visits: @earlier_visits + 1,
    stage: @stage,
    cabin: @cabin,
    memory: @memory,
    pages: @pages,
  }
}

pub fn Visit.open(edit self) -> List<Line> {
  claim @memory.has_same_lines(old @memory)

  // After dinner there's a new pouch, with no names yet. Otherwise all is as it was left.
  claim if old @stage is :after_dinner and @earlier_visits > 0 {
    @cabin == Cabin.burst(old @cabin.earlier_pouches + 1)
      and @stage is :rescue
      and every story in @memory.stories { story.drop_names.is_empty() }
  } else {
    @cabin == old @cabin and @stage == old @stage and @memory == old @memory
  }

  // No page changes. A new pouch gets the latest ingredient that she has for it, and that's all.
  claim @pages == old @pages
  claim if old @stage is :after_dinner and @earlier_visits > 0 {
    @memory.has_cooked(@page_number(), since: old @memory)
      and every page in @pages { page.number != @page_number() }
  }

  // The recycler gains just what was eaten or wiped up, so no soup is thrown away with a pouch.
  claim if @cabin != old @cabin {
    @cabin.amount_in(:recycler) - (old @cabin).amount_in(:recycler)
      == old @cabin.eaten + old @cabin.hair + old @cabin.sleeve + old @cabin.hatch
  }

  if @earlier_visits == 0 { @greet_stranger() } else { @greet_again() }
  @voice.note("Type a line to talk to her. Say help for a hint, or bye to sign off.")
  @in_mind = @quoted_wordings(counts_name: false)
  @voice.finish_reply()
}

pub fn Visit.hear(edit self, line: Str) -> List<Line> {
  spec heard = (old self).meaning_of(line)
  spec renames = (old self).would_rename(heard)

  // ---- The soup. No line brings a new pouch, and only a drop that she catches for a story adds to
  // this one. A story drifts the drops by its words, unless she goes on to laugh or answer.
  claim @cabin.follows(old @cabin)
  claim (@cabin.pouch > old @cabin.pouch) == (@cabin.catches_since(old @cabin) > 0)
  claim if heard is not :story(_, _) { @cabin.pouch <= old @cabin.pouch }
  claim if heard is :forget(_) | :unsure | :renaming(_) { @cabin == old @cabin }
  claim if heard is :story(word_count, none) and old @joke_stage is none {
    jokes.is_funny(line) or @has_listened(word_count, old self)
  }

  claim if heard is :story(_, none) and not old @is_over { @has_neared_the_end(line, old self) }

  // ---- The drops' names. Each catch gets one, from this very line, and a renaming ends no course.
  claim if not renames {
    @memory.names_added(to: old @memory).size == @cabin.catches_since(old @cabin)
  }

  claim every name in @memory.names_added(to: old @memory) { line.contains(name) }
  claim @has_numbered_its_catches(old self)
  claim if heard is :renaming(words) {
    @has_heard_renaming(line, words, old self) and @stage == old @stage
  }

  // ---- What she keeps: nothing but this line, exactly, and outside a joke only as what it is. A
  // story may be a riddle's question, but a question that she can answer is never its punchline.
  claim @memory.adds_only(line, to: old @memory)
  claim if old @joke_stage is none {
    @memory.added_to(old @memory)?.occasion == occasion_for(heard, old @awaiting, renames)
  }

  claim if heard is :story(_, _) and not opens_riddle(line, old @joke_stage) {
    @memory.added_to(old @memory)?.text == line
  }

  claim if heard is :unsure | :distress { @memory == old @memory }
  claim if ends_riddle(heard, old @joke_stage) { @memory == old @memory and @joke_stage is none }

  // ---- Talk of self-harm gets real help and isn't kept, even beside a request to forget.
  claim if understand.is_distressed(line) { Visit.take_seriously called }
  claim if understand.is_distressed(line) {
    @memory.added_to(old @memory) is none and @cabin == old @cabin
  }

  // ---- Forgetting. A request takes just what it asks for. Nothing else takes anything, apart from
  // the name that a renaming replaces.
  claim if heard is :forget(request) { @is_rid_of(request) and @has_carried_out(request, old self) }
  claim if heard is :forget(request) and request == (Request { last_line: true }) {
    @has_lost_just_the_last_thing(old self)
  }

  claim if heard is not :forget(_) and not renames { @memory.keeps_all_of(old @memory) }

  // ---- What "forget that" would take next: a line that she has just kept, but nothing after a
  // removal, distress or a line that she couldn't follow. One that she's unsure of changes nothing.
  claim if @memory.stories.size > old @memory.stories.size {
    @asks_for(Request { that: true }, @memory.stories[@memory.stories.size - 1])
  }

  claim if @memory.stories.size < old @memory.stories.size { @has_nothing_for_that() }
  claim if heard is :distress | :static | :foreign | :ingredient(none) | :renaming(_) {
    renames or @has_nothing_for_that()
  }

  claim if heard is :unsure {
    @in_mind == old @in_mind and @gone_already == old @gone_already
  }

  // ---- The pages. Only the end of dinner adds one, and only a request changes a written one. New
  // names are set aside for this pouch's page, and an ingredient for the next pouch.
  claim @has_written_any_page_due(old self)
  claim if @memory.added_to(old @memory)?.entry is some(entry) {
    (old self).is_only_set_aside(entry)
  }

  claim if heard is not :forget(_) { @has_spared_written_pages(old self) }
  claim if not renames { @has_entered_its_names(old self) }
  claim if heard is :ingredient(some(span)) {
    @memory.has_suggested(line, span, @page_number() + 1, since: old @memory)
  }

  @turns_since_asking += 1
  @mood.fade()

  meaning = @meaning_of(line)
  story_count = @memory.stories.size
  if @joke_stage.take() is some(stage) and continues_joke(line, meaning, stage) {
    @continue_joke(line, stage)
  } else {
    spec ready = self
    @respond(line, meaning)
    proof if meaning is :forget(request) { same_outcome(request, ready, old self, self) }
  }

  // This step keeps the proof quick.
  prove if @memory.stories.size > story_count {
    @memory.stories[@memory.stories.size - 1].text == line
  }

  if @joke_stage is none and not @is_over { @move_things_along(meaning) }

  @note_what_that_covers(line, meaning, story_count)
  proof if meaning is :forget(request) { last_thing_goes_alone(request, old self, self) }
  @voice.finish_reply()
}

fn Visit.meaning_of(self, line: Str) -> Meaning {
  meaning_of(
    line,
    is_after_dinner: @stage is :after_dinner,
    has_name: @memory.your_name() is not none,
  )
}

// What a line is kept as, or none if it isn't kept.
pub spec fn occasion_for(meaning: Meaning, awaiting: Prompt?, renames: Bool) -> Occasion? {
  match meaning {
    :story(_, _) => if awaiting is some(prompt) { :answer(prompt) } else { :aside }
    :introduction(_) => :introduction
    :joke(:complete) => :joke
    :ingredient(some(_)) => :ingredient
    :renaming(_) if renames => :renaming
    else => none
  }
}

// A course ends when you answer her, or after enough other talk. It waits through anything serious.
fn Visit.move_things_along(edit self, meaning: Meaning) {
  claim @cabin.pouch <= old @cabin.pouch and @cabin.catches_since(old @cabin) == 0
  claim @cabin.follows(old @cabin) and @cabin.air == old @cabin.air
  claim if old @stage is :rescue { @cabin == old @cabin }
  claim @has_written_any_page_due(old self)
  claim if meaning is :story(_, _) {
    @answers_left()
      == max((old self).answers_left() - if @cabin.drop_count() == 0 { 1 } else { 0 }, 0)
  }

  claim if meaning is :forget(_) | :unsure | :distress | :renaming(_) {
    @cabin == old @cabin and @stage == old @stage
  }

  is_overdue = @turns_since_asking >= patience
  if @cabin.drop_count() > 0 {
    if is_overdue { @invite() }
    return
  }

  is_course_over = match meaning {
    :story(_, _) | :question(:same_to_her) => true
    :remark(remark) => remark.effect is :change_subject or is_overdue
    :question(_) | :joke(_) | :introduction(_) => is_overdue
    :silence | :help | :goodbye | :static | :foreign | :forget(_) | :unsure | :distress => false
    :ingredient(_) | :renaming(_) => false
  }

  if is_course_over { @serve_next_course() }
}

// The number of the page that this pouch gets.
fn Visit.page_number(self) -> Int { pages.number_for(@cabin) }

fn Visit.is_dining(self) -> Bool { @cabin.drop_count() == 0 and @stage is not :after_dinner }

// These claims are the steps to those of `hear`, in the same order.
fn Visit.respond(edit self, line: Str, meaning: Meaning) {
  spec renames = (old self).would_rename(meaning)

  claim if meaning is not :story(_, _) { @cabin.is_only_stirred(since: old @cabin) }
  claim if meaning is :forget(_) | :unsure | :distress | :renaming(_) { @cabin == old @cabin }
  claim if meaning is :story(word_count, none) {
    jokes.is_funny(line) or @has_listened(word_count, old self)
  }

  claim if meaning is :story(word_count, none) and word_count > 0 {
    @has_drawn_nearer(line, old self)
      and @joke_stage == old @joke_stage
      and @is_over == old @is_over
  }

  claim if not renames {
    @has_named_its_catches(old self) and @has_entered_its_names(old self)
  }

  claim @has_numbered_its_catches(old self)
  claim if meaning is :renaming(words) { @has_heard_renaming(line, words, old self) }

  claim @memory.adds_only(line, to: old @memory)
  claim @memory.added_to(old @memory)?.occasion == occasion_for(meaning, old @awaiting, renames)
  claim if meaning is :unsure | :distress | :question(_) {
    @memory == old @memory and @joke_stage == old @joke_stage
  }

  claim if meaning is :forget(request) {
    @is_rid_of(request) and @has_carried_out(request, old self)
  }

  claim if meaning is not :forget(_) and not renames { @memory.appends_only(line, to: old @memory) }
  claim @in_mind == old @in_mind and @gone_already == old @gone_already

  claim if @memory.added_to(old @memory)?.entry is some(entry) {
    entry.heading is not :ingredient and entry.page > dinners_finished(@stage, @cabin)
  }

  claim if meaning is :ingredient(some(span)) {
    @memory.has_suggested(line, span, @page_number() + 1, since: old @memory)
  }

  match meaning {
    :silence => @voice.say(silence_replies)
    :help => @explain()
    :goodbye => @say_goodbye()
    :joke(joke) => @hear_joke(line, joke)
    :ingredient(words) => @hear_ingredient(line, words)
    :renaming(words) => @hear_renaming(line, words)
    :static => @voice.say(static_replies)
    :foreign => @voice.say(foreign_replies)
    :forget(request) => {
      @hear_request(request)
      if understand.is_distressed(line) { @take_seriously() }
    }
    :unsure => {
      @say_unsure()
      if understand.is_distressed(line) { @take_seriously() }
    }
    :distress => @take_seriously()
    :remark(remark) => @chat(remark)
    :introduction(then_asks) => @meet(line, then_asks)
    :question(question) => @answer(question)
    :story(word_count, then_asks) => @hear_story(line, word_count, then_asks)
  }
}

// Ends the call when the input does.
pub fn Visit.close(edit self) -> List<Line> {
  claim @is_over and @cabin == old @cabin and @stage == old @stage and @memory == old @memory
  claim @pages == old @pages

  @say_goodbye()
  @voice.finish_reply()
}

fn Visit.say_goodbye(edit self) {
  @is_over = true
  if @memory.your_name() is some(name) { @voice.say("Goodnight, %.", name) }
  @voice.say(
    if @cabin.drop_count() > 0 {
      """
        - Go on, then. The soup's not going anywhere. Well, it is, but slowly. Thanks for the
          company.
        - Off you go. I'll be here, breathing as little as possible. Call again?
        """
    } else if @is_dining() {
      "I'll keep the rest warm, then. Come back and we'll finish it together."
    } else {
      """
        - If you see a star going along too steadily, that's me, doing the washing up. Wave a tea
          towel.
        - Sleep well, down there, with your lovely heavy blankets. Ines out.
        """
    }
  )
}

fn Visit.chat(edit self, remark: Remark) {
  claim @cabin.is_only_stirred(since: old @cabin)

  if remark.effect is :lunge {
    if @cabin.drop_count() == 0 {
      return @voice.say("There's nothing left to catch, thanks to you.")
    }

    @cabin.lunge()
    @voice.narrate("She lunges. The nearest drop wipes itself on her sleeve, and they all scatter.")
  }

  if remark.effect is :change_subject and @is_dining() {
    return @voice.say("That's quite all right.")
  }

  @voice.say(remark.replies)
  if remark.feeling is some(feeling) { @mood.stir(feeling) }
  if remark.effect is :change_subject { @ask_next() }
}

fn Visit.meet(edit self, line: Str, then_asks: Question?) {
  claim @memory.appends_only(line, to: old @memory)
  claim @cabin.is_only_stirred(since: old @cabin)

  _ = @memory.keep(line, :introduction)
  @voice.say(
    "“%”. I'm very glad to meet you. I'd shake hands, but you wouldn't want me to.",
    @memory.your_name(),
  )
  if then_asks is some(question) { @answer(question) }
}

fn Visit.take_seriously(edit self) {
  @mood.stir(:steady)
  @turns_since_asking = 0
  @voice.say("""
    Never mind the soup. If you mean that, even a little, I'm so glad you said it. I'm only a voice
    in a program, and you deserve a real one. Please tell someone you trust, or ring a crisis line
    or your emergency number, now if you can.
    """)
}

fn Visit.explain(edit self) {
  @voice.note(
    "Tell her something, and she holds still. The more you say, the further the drops drift."
  )
  @voice.note("""
    Ask her something, and her answer blows them away. Try her father, the recipe, the view, or
    where the soup is.
    """)
  @voice.note("Make her laugh, and they split.")
  @voice.note("""
    To rename the last drop that she caught, say call that one or call that drop and up to six words,
    as in call that one Bob.
    """)
  @voice.note("""
    Each dinner gets a page. Say read page 1, or for the latest, read the logbook. You can also ask
    about our last dinner, or end a question with last time.
    """)
  @voice.note("""
    After dinner, say add and up to six words, as in add ginger, to put that in her next soup.
    """)
  @voice.note("""
    She remembers what you tell her. To take something back, say forget that, forget about the dog,
    forget page 1, forget our last dinner, or forget everything.
    """)
  @voice.note("Say bye to sign off.")
}

const silence_replies: Literal = """
  - Still there? I can hear you thinking. It's nice, but the soup doesn't drift for it.
  - Take your time. I'm going round the planet anyway.
  - That's a good silence. I get a lot of them up here, and that's one of the better ones.
  """

const static_replies: Literal = """
  - I'm sorry, I couldn't follow that. It came through as gravel. Would you try me again?
  - I didn't follow that one, sorry. It'll be my aerial, not you. Once more, in other words?
  - No, I'm sorry, I couldn't follow. If that was a cat on the keys, give it my regards.
  """

const foreign_replies: Literal = """
  - That sounded lovely, and I'm sorry, I couldn't follow it. This radio only carries English.
  - I'm sorry, I can't follow that, though I wish I could. Would you try it in English?
  """
