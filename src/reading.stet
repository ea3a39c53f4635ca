// Reading out a page of the logbook.
part of visit

fn Visit.read_page(edit self, bookmark: Bookmark) {
  page = pages.find(@pages, bookmark) else return @say_no_page(bookmark)
  @voice.say("Here we are. Page #.", number: page.number)
  @voice.say("I ate # ml.", number: page.eaten)
  for place in Place.all {
    amount = page.amount_in(place)
    if place is not :ines and amount > 0 { @voice.say(place_script(place), number: amount) }
  }

  @voice.say("That's the whole pouch.")
  @read_out("Recovered, With Help: “%”.", @memory.written(page.number, :drops))
  @read_out("On your side of the table, “%”.", @memory.written(page.number, :table))
  @read_out("And the toast was “%”.", @memory.written(page.number, :toast))
  @read_out("New in that one, “%”.", @memory.written(page.number, :ingredient))
  if bookmark is :latest {
    @voice.say(
      "That's the latest. For another, ask by its number, as in read page #.",
      number: page.number,
    )
  }
}

// `opening` has the first quote, and isn't said if there are none.
fn Visit.read_out(edit self, opening: Literal, quotes: [Quote]) {
  for index, quote in quotes {
    @voice.say(if index == 0 { opening } else { "“%”." }, quote)
  }
}

fn Visit.say_no_page(edit self, bookmark: Bookmark) {
  if bookmark is :numbered(some(number)) {
    @voice.say("I'm sorry, I have no page #, and I won't make one up.", number: number)
  } else if bookmark is :latest {
    @voice.say("I'm sorry, I have no page yet.")
  } else {
    @voice.say("I'm sorry, I have no such page.")
  }

  if @stage is not :after_dinner { @voice.say("I'll write one when we've finished this pouch.") }
}
