// Answering questions, which blows the drops away.
part of visit

const most_recalled = 4    // at once
const words_per_cell = 12  // A longer answer blows them further.

fn Visit.answer(edit self, question: Question) {
  claim @cabin.is_only_stirred(since: old @cabin)

  @voice.pause()
  match question {
    :about(topic) => @talk_about(topic)
    :whereabouts => {
      // She draws breath before she counts, so that her figures match the strip.
      if @cabin.blow(1) {
        @voice.narrate("She takes a big breath to count with, and the drops back away.")
      }

      return @account_for_soup()
    }
    :same_to_her => if @asked.last() is some(prompt) {
      @voice.say(prompt.details().own_answer)
    } else {
      @voice.say("Me? Upside down, I think, and wearing a certain amount of my dinner.")
    }
    :go_on => if @last_topic is some(topic) and not @voice.has_used_up(topic.answers) {
      @talk_about(topic)
    } else {
      @voice.say("That's the whole of it, I'm afraid. Ask me something else?")
    }
    :recollection(subjects) => @recollect(subjects)
    :pardon => if @awaiting is some(prompt) {
      @voice.say("Sorry, it's this radio. Any answer will do, or say skip.")
      @voice.say(prompt.details().question)
    } else {
      @voice.say(
        "Sorry, I'm babbling. There's soup in the air, or there was, and I like your company."
      )
    }
    :offer => {
      @voice.say("Yes, please. All of it. Leave nothing out.")
      @awaiting = none
      @turns_since_asking = 0
    }
    :page(bookmark) => @read_page(bookmark)
    :drop_names => @call_the_roll()
    :your_name => if @memory.your_name() is some(name) {
      @voice.say("You told me “%”, and I believed you.", name)
    } else {
      @voice.say("I don't have a name for you. You can give me one, or stay mysterious.")
    }
    :unknown => @voice.say(unknown_replies)
  }

  @blow_away(@voice.last_speech_size().ceil_div(words_per_cell))
  if question is :about(topic) and topic.is_joke { @laugh() }
}

fn Visit.talk_about(edit self, topic: Topic) {
  if topic.recipe is some(recipe) and @has_found_the_peel() { return @give_recipe(recipe) }
  if @cabin.earlier_pouches > 0 and topic.about_her_own is some(script) {
    return @voice.say(script)
  }

  if @voice.has_used_up(topic.answers) { @voice.say("Stop me if I've told you this.") }
  @voice.say(topic.answers)
  if topic.feeling is some(feeling) { @mood.stir(feeling) }
  @last_topic = topic
}

fn Visit.recollect(edit self, subjects: [Term]) {
  tales = @memory.recollections().filter(
    story => subjects.is_empty() or search.mentions_any(@memory.stories[story].text, subjects)
  )
  if tales.is_empty() {
    return @voice.say("I have nothing of yours about that, and I won't make something up.")
  }

  for index, story in tales.last_items(most_recalled) {
    @voice.say(
      if index == 0 { "You said “%”." } else { "And “%”." },
      @memory.passage(story, subjects),
    )
  }

  if tales.size > most_recalled {
    @voice.say("And # more, before those.", number: tales.size - most_recalled)
  }
}

fn Visit.call_the_roll(edit self) {
  if @memory.drop_names().is_empty() {
    return @voice.say("I've no names on the roll just now. They come from you.")
  }

  @voice.say("Roll call.")
  for name in @memory.drop_names() { @voice.say("“%”.", name) }
}

fn Visit.blow_away(edit self, cells: Size) {
  claim @cabin.is_only_stirred(since: old @cabin)

  if @cabin.drop_count() == 0 { return }

  smeared = @cabin.hatch
  has_moved = @cabin.blow(cells)
  if @cabin.hatch > smeared { @mood.stir(:flustered) }
  @voice.narrate(
    if @cabin.hatch > smeared {
      "Her breath bowls the drops down the cabin. The farthest kisses the hatch and leaves a mark."
    } else if has_moved {
      """
        - Her breath sends the drops sailing off toward the hatch.
        - Every word is a little gust. The soup retreats.
        - The drops ride away on her answer, turning as they go.
        """
    } else {
      "The drops are already huddled at the hatch, as far from her opinions as they can get."
    }
  )
}

table place_script(place: Place) -> Literal {
  :pouch    => "# ml in the pouch."
  :air      => "# ml in the air."
  :hair     => "# ml in my hair, from laughing."
  :sleeve   => "# ml on my sleeve."
  :hatch    => "# ml on the hatch."
  :ines     => "# ml in the flight engineer."
  :recycler => "# ml from earlier evenings, going round in the water recycler."
}

fn Visit.account_for_soup(edit self) {
  @voice.say("Let's see.")
  var total = 0
  for place in Place.all {
    amount = @cabin.amount_in(place)
    if amount > 0 { @voice.say(place_script(place), number: amount) }
    total += amount
  }

  @voice.say(
    "That's all # of it. Nothing's ever lost up here, it's only somewhere else.",
    number: total,
  )
}

const unknown_replies: Literal = """
  - I'm sorry, I couldn't follow that question. Try me on my father, or the soup, or what's out of
    the window.
  - That one's beyond me, I'm sorry. I couldn't follow it. I'm better on home, the crew and how we
    sleep.
  - I'm sorry, I can't follow you there, and I'd rather say so than bluff. Ask me where the soup's
    got to. That I know.
  """
