// What she says when she can't tell whether you asked her to forget.
part of visit

fn Visit.say_unsure(edit self) {
  @voice.say("I'm sorry, I'm not sure what you'd like me to do.")
  @voice.say(how_to_ask)
}

const how_to_ask: Literal = """
  So I have forgotten nothing, and I haven't kept that line. If you want something gone, say forget
  that, forget about the dog, or forget everything, all by itself and with no exceptions.
  """

const how_to_ask_for_more: Literal = """
  I wasn't sure about the rest of that, so I have forgotten nothing more. If you want something else
  gone, say forget that, forget about the dog, or forget everything, all by itself and with no
  exceptions.
  """
