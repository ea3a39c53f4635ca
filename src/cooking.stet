// Her own soup, and the ingredients that you give her for it.
part of visit

fn Visit.ask_for_ingredient(edit self) {
  @voice.say("Now, what should go in my next attempt? Say add, and then the thing.")
  @owes_reminder = true
}

fn Visit.remind_how_to_add(edit self) {
  @voice.pause()
  @voice.say("And if you think of something for my next attempt, just say add, and then the thing.")
  @owes_reminder = false
}

fn Visit.hear_ingredient(edit self, line: Str, words: Span?) {
  span = words else return @voice.say("""
    I'm sorry, I couldn't get that onto the label. Say add, and then the thing, in one to six words.
    """)

  @owes_reminder = false
  @voice.say(
    """
      - “%”. Right. That goes in the next one, unless you think of something better.
      - “%”, then, for the next one. There must be some aboard. I'll go through Piet's locker.
      """,
    @memory.suggest(line, span, @page_number() + 1),
  )
}

// She says nothing unless this pouch has a new ingredient.
fn Visit.mention_ingredient(edit self, script: Literal) {
  @read_out(script, @memory.written(@page_number(), :ingredient))
}

fn Visit.has_found_the_peel(self) -> Bool { @cabin.earlier_pouches > 0 or @stage is :after_dinner }

fn Visit.give_recipe(edit self, recipe: Recipe) {
  @last_topic = none  // There's no more of it for "go on" to get.
  if recipe is :fathers or @cabin.earlier_pouches == 0 {
    return @voice.say("""
      My father's is pumpkin, white beans, two onions and olive oil, for three hours. Mint at the very
      end. And a ribbon of orange peel for the last ten minutes, with nobody watching.
      """)
  }

  @voice.say("""
    My own is carrot purée, beans that I washed the chilli off, and a crumb of that orange peel.
    """)
  @read_out("And then what you gave me. “%”.", @memory.recipe())
}
