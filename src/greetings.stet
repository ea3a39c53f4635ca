// How a call begins.
part of visit

fn Visit.greet_stranger(edit self) {
  @mood.stir(:flustered)
  @voice.narrate("Static. Then, very close to the microphone, a whisper.")
  @voice.say("""
    Hello? Oh, good, a person. This is Ines, flight engineer, four hundred kilometres over your
    head. It's not an emergency. It's soup. My father made it, it's the very last pouch, and it has
    just burst all over the cabin. Every time I breathe, it moves. Would you keep me company?
    """)
}

fn Visit.greet_again(edit self) {
  claim @memory.has_same_lines(old @memory)
  claim if old @stage is :after_dinner {
    @cabin == Cabin.burst(old @cabin.earlier_pouches + 1)
      and @stage is :rescue
      and @memory.has_cooked(@page_number(), since: old @memory)
      and every story in @memory.stories { story.drop_names.is_empty() }
  } else {
    @cabin == old @cabin and @stage == old @stage and @memory == old @memory
  }

  @voice.narrate("Static, and then a voice that you know.")
  if @memory.your_name() is some(name) {
    @voice.say("%! You came back.", name)
  } else {
    @voice.say("You came back!")
  }

  tales = @memory.tales().filter(story => not @is_painful(story))
  if not tales.is_empty() {
    story = tales[(@earlier_visits - 1) % tales.size]
    @voice.say("I was just thinking about something you said. “%”.", @memory.passage(story))
  }

  @voice.pause()
  match @stage {
    :rescue =>
      @voice.say("I've left it all just where it was, which up here takes some doing. Shall we?")
    :first_course => {
      @voice.say("I kept dinner warm.")
      @ask(:table)
    }
    :second_course => {
      @voice.say("I saved the last of it.")
      @ask(:toast)
    }
    :after_dinner => @burst_another()
  }
}

fn Visit.burst_another(edit self) {
  @cabin = Cabin.burst(@cabin.earlier_pouches + 1)
  @memory.clear_drop_names()
  @stage = :rescue
  @memory.cook(@page_number())
  @mood.stir(:flustered)
  @voice.say(
    """
      Now, don't say anything. His is all gone, so I've been making my own, out of carrot purée,
      the beans from the chilli, and a bit of that peel. This is attempt number #. I taped the pouch
      myself. I'm an engineer.
      """,
    number: @cabin.earlier_pouches,
  )
  @mention_ingredient("And it has “%” in it, just as you said.")
  @voice.narrate("There is a small, wet pop.")
  @voice.say("Would you keep me company? Again?")
}
