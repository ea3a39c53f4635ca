// Listening, catching and naming, and asking for the next story.
part of visit

const most_catches = 3  // in one turn
const short_answer = 5  // She asks for more after this many words or fewer.

// Whether the line that she has just kept has a name for each drop that she has just caught.
spec fn Visit.has_named_its_catches(self, before: Visit) -> Bool {
  catches = @cabin.catches_since(before.cabin)
  @memory.names_added(to: before.memory).size == catches
    and (@cabin.pouch > before.cabin.pouch) == (catches > 0)
    and @cabin.follows(before.cabin)
    and @cabin.eaten == before.cabin.eaten
}

// Whether those names go to the drops that follow the ones that she had caught before.
pub spec fn Visit.has_numbered_its_catches(self, before: Visit) -> Bool {
  if @cabin.catches_since(before.cabin) > 0 {
    @memory.added_to(before.memory)?.first_drop == before.cabin.catch_count() + 1
  }
}

pub spec fn Visit.has_entered_its_names(self, before: Visit) -> Bool {
  if @memory.added_to(before.memory) is some(story) and not story.drop_names.is_empty() {
    story.entry is some(entry)
      and entry.page == @page_number()
      and entry.heading is :drops
      and entry.words == story.drop_names
  }
}

pub spec fn Visit.has_listened(self, word_count: Int, before: Visit) -> Bool {
  before.cabin.drop_count() == 0 or any limit in 1..=most_catches {
    @cabin.air == drifting.after_words(before.cabin.air, word_count, limit)
  }
}

spec fn Visit.has_drawn_nearer(self, line: Str, before: Visit) -> Bool {
  @cabin.reach() <= max(before.cabin.reach() - 1, 0)
    or jokes.is_funny(line) and @cabin.hair > before.cabin.hair
}

fn Visit.hear_story(edit self, line: Str, word_count: Size, then_asks: Question?) {
  claim @memory.appends_only(line, to: old @memory)
  claim @memory.added_to(old @memory)?.occasion
    == occasion_for(:story(word_count, then_asks), old @awaiting, renames: false)
  claim @has_named_its_catches(old self) and @has_entered_its_names(old self)
  claim @has_numbered_its_catches(old self)
  claim if @memory.added_to(old @memory)?.entry is some(entry) {
    entry.heading is not :ingredient and entry.page > dinners_finished(@stage, @cabin)
  }

  claim if then_asks is none and word_count > 0 { @has_drawn_nearer(line, old self) }
  claim if then_asks is none { jokes.is_funny(line) or @has_listened(word_count, old self) }

  occasion: Occasion = if @awaiting is some(prompt) { :answer(prompt) } else { :aside }
  story = @memory.keep(line, occasion)
  if Gist.of_line(line).mentions(Prompt.cook.details().subject) { @asked.push_unique(:cook) }

  @listen(story, word_count)
  if @stage is not :after_dinner { @memory.enter(story, @page_number()) }
  if jokes.is_funny(line) { @laugh() }
  if then_asks is some(question) { @answer(question) }
  if @is_dining() { return }

  if @owes_reminder { @remind_how_to_add() }
  if @awaiting is some(prompt) and word_count <= short_answer and not @has_followed_up {
    @voice.pause()
    @voice.say(prompt.details().follow_up)
    @has_followed_up = true
    @turns_since_asking = 0
  } else {
    if @is_painful(story) {
      @voice.say("Here's a smaller question, for when you're ready.")
    }

    @ask_next()
  }
}

// She catches no more drops than the story has names for. If it has no new one, she reuses its
// best.
fn Visit.listen(edit self, story: Size, word_count: Size) {
  require story < @memory.stories.size
  claim @memory.has_same_lines(old @memory)
  claim every at in 0..story { @memory.stories[at] == (old @memory).stories[at] }
  claim @memory.stories[story].entry == (old @memory).stories[story].entry
  claim @memory.stories[story].drop_names.size
    == (old @memory).stories[story].drop_names.size + @cabin.catches_since(old @cabin)
  claim if (old @memory).stories[story].drop_names.is_empty()
      and @cabin.catches_since(old @cabin) > 0 {
    @memory.stories[story].first_drop == (old @cabin).catch_count() + 1
  }

  claim (@cabin.pouch > old @cabin.pouch) == (@cabin.catches_since(old @cabin) > 0)
  claim @cabin.follows(old @cabin) and @cabin.eaten == old @cabin.eaten
  claim @has_listened(word_count, old self)
  claim if word_count > 0 { @cabin.reach() <= max((old @cabin).reach() - 1, 0) }

  if @cabin.drop_count() == 0 { return @react_to(story, word_count, will_name: false) }

  unused = @memory.unused_names(story)
  names = if unused.is_empty() { phrases.names(@memory.stories[story].text) } else { copy unused }
  pouch_before = @cabin.pouch
  first_drop = @cabin.catch_count() + 1
  caught = @cabin.listen(word_count, min(max(unused.size, 1), most_catches))
  @voice.narrate(@listening_script(word_count, caught.size), number: caught.sum())
  @taste(pouch_before)
  @react_to(story, word_count, will_name: not caught.is_empty())
  @voice.pause()

  for index, _ in caught {
    name = @memory.name_drop(story, names[index], first_drop + index)
    @voice.say(@naming_script(story, index, is_new: not unused.is_empty()), name)
  }
}

// If she's about to name a drop, she doesn't also quote the story here.
fn Visit.react_to(edit self, story: Size, word_count: Size, will_name: Bool) {
  if @memory.stories[story].occasion is :answer(:toast) {
    return @voice.say("“%”. Yes. I'll drink to that. Saúde.", @memory.passage(story))
  }

  gist = Gist.of_line(@memory.stories[story].text)
  if themes.theme_of(gist, theme => not @voice.has_used_up(theme.reactions)) is some(theme) {
    @voice.say(theme.reactions)
    if theme.feeling is some(feeling) { @mood.stir(feeling) }
  } else if will_name {
    @voice.say("""
      - I may not have followed all of that, but I forgot to fidget.
      - That's new to me. I could listen to you all orbit.
      - I'm trying to picture it. I've probably got the colours wrong.
      """)
  } else if word_count <= short_answer {
    @voice.say(short_reactions, @memory.phrase(story))
  } else {
    @voice.say(plain_reactions, @memory.passage(story))
  }
}

const short_reactions: Literal = """
  - “%”. All right, I have that.
  - “%”. Hm!
  - Ah, “%”.
  """

const plain_reactions: Literal = """
  - “%”. I don't know much about that, but I liked hearing you say it.
  - I may not have followed all of it, but I'm keeping “%”.
  - “%”. Nobody has said anything like that to me in five months.
  """

fn Visit.is_painful(self, story: Size) -> Bool {
  themes.is_painful(words_in(@memory.stories[story].text))
}

fn Visit.naming_script(self, story: Size, earlier_catches: Size, is_new: Bool) -> Literal {
  if earlier_catches > 0 { return further_name }
  if @is_painful(story) { return "I'd like to call this drop “%”, if I may." }
  if is_new { first_name(@mood.feeling) } else { same_name }
}

fn Visit.listening_script(self, word_count: Size, catches: Size) -> Literal {
  if catches > 1 {
    return """
      - She hangs perfectly still for all of it. The drops come in one behind another: # ml.
      - She forgets to fidget. Soup queues up at her fingertips, and # ml goes home.
      """
  }

  if catches == 1 {
    return """
      - She holds still and listens. A drop wanders up to her, and she closes the pouch over it: #
        ml.
      - Not a breath. A drop noses into the pouch all by itself: # ml.
      - She listens with her eyes half shut. Something warm lands on the spoon: # ml.
      - While you talk, a drop comes in to dock. She hardly moves a finger: # ml.
      """
  }

  if @cabin.nearest() is some(0..=1) {
    return """
      - She holds still. One drop hangs right in front of her nose, a few words short.
      - She listens, cross-eyed. The nearest drop is so close that she can see herself in it.
      """
  }

  if word_count <= short_answer {
    return """
      - She holds still, but it's over so soon that the drops barely stir.
      - The drops have only just turned her way when you stop.
      """
  }

  match @mood.feeling {
    :steady => """
      - She holds still and listens. The drops sail a little closer.
      - She listens with one toe hooked under a rail. The soup leans her way.
      """
    :flustered => "She tucks her hands into her armpits to keep them quiet. The drops edge closer."
    :giggly => "She listens with her lips pressed shut. The drops drift in, trembling a bit."
    :homesick => "She listens with her face to the window. Behind her, the drops drift closer."
  }
}

fn first_name(feeling: Feeling) -> Literal {
  match feeling {
    :steady => """
      - And look, I got one! I'm calling it “%”.
      - For the log: one drop, recovered, answers to “%”.
      - This drop is “%”, no question. It has the face for it.
      """
    :flustered => """
      - Oh! I've got one. Where's the clip, where's the, there. It's called “%”. Stay.
      - And I caught one, don't ask me how. “%”. That's its name. In, in, in.
      """
    :giggly => """
      - Oh, I got one. I name this drop “%”, and bless all who sail in her.
      - Straight face, Ines. This drop shall be known as “%”. No, I've gone again.
      """
    :homesick => """
      - Come here, little drop. I'll call you “%”.
      - This drop can be “%”. There. Somebody's home, at least.
      - And this little one is “%”. It's still warm.
      """
  }
}

const further_name: Literal = """
  - And this is “%”.
  - The one behind it can be “%”.
  - And here comes “%”.
  """

const same_name: Literal = """
  - Got one. It'll have to be another “%”. They can be cousins.
  - One more “%”. It's a family name now.
  """

// She asks to be told something, or reminds you that she has.
fn Visit.invite(edit self) {
  @voice.pause()
  @voice.say("""
    - Now, here's my trouble. I can only catch them when I'm holding still, and I only hold still
      when I'm listening. So you talk, and take your time over it.
    - I have to stop talking, or I'll never eat. Your turn, and make it a long one.
    - Right. Mouth shut, Ines. Tell me something.
    """)
  if @awaiting is some(prompt) and not @has_repeated {
    @ask(prompt)
    @has_repeated = true
  } else {
    @ask_next()
  }
}

fn Visit.ask_next(edit self) {
  all = Prompt.all.filter(prompt => not prompt.is_for_dinner())
  if all.all(prompt => @asked.has(prompt)) { @asked.clear() }

  // She prefers a question that she has no answer to.
  unasked = all.filter(prompt => not @asked.has(prompt))
  prompt = unasked.first_where(each => not @memory.has_answer_to(each)) else unasked[0]
  @ask(prompt)
}

fn Visit.ask(edit self, prompt: Prompt) {
  @voice.pause()
  @voice.say(prompt.details().question)
  @asked.push_unique(prompt)
  @awaiting = prompt
  @has_followed_up = false
  @has_repeated = false
  @turns_since_asking = 0
}
