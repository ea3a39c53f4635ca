import ./memory { Memory }
import ./words

const greetings: Script = """
  - Hello
    there.
  - Olá.
  """

test "she takes a script's choices in turn, and runs her sentences together" {
  var voice = Voice.new(0)
  voice.say(greetings)
  expect not voice.has_used_up(greetings)
  voice.say(greetings)
  expect voice.has_used_up(greetings)
  voice.narrate("She waves.")
  voice.say(greetings)
  expect voice.finish_reply()
    == [:speech("Hello there. Olá."), :action("She waves."), :speech("Hello there.")]
  expect voice.finish_reply() == []
}

test "a later visit starts elsewhere" {
  var voice = Voice.new(1)
  voice.say(greetings)
  expect voice.finish_reply() == [:speech("Olá.")]
}

test "a quote goes in untouched" {
  var memory = Memory.new(), voice = Voice.new(0)
  story = memory.keep("100% #1", :aside)
  voice.say("“%”, # ml.", memory.quote(story, words.Span { start: 0, end: 7 }), 22)
  expect voice.finish_reply() == [:speech("“100% #1”, 22 ml.")]
}

test "a quote in passing is said, but isn't among the reply's quotes" {
  var memory = Memory.new(), voice = Voice.new(0)
  story = memory.keep("rain and hail", :aside)
  voice.say("“%”.", memory.quote(story, words.Span { start: 0, end: 4 }))
  voice.say_in_passing("“%”.", memory.quote(story, words.Span { start: 9, end: 13 }))
  expect voice.quotes.map(quote => copy quote.text) == ["rain"]
  expect voice.finish_reply() == [:speech("“rain”. “hail”.")]
}
