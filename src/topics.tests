import ./words { words_in }

fn answers_to(question: Str) -> Literal { topic_of(Gist.of(words_in(question)))?.answers else "" }

expect answers_to("What's your dad like?").contains("Abel")
expect answers_to("What's in your father's soup?").contains("Pumpkin")
expect answers_to("Do you miss home?").contains("Rain.")
expect answers_to("When are you coming home?").contains("fifty to go")
expect answers_to("What's the capital of Peru?") == ""

test "no topic is hidden behind an earlier one" {
  for topic in topics {
    for cue in topic.cues.split(',') { expect answers_to(cue) == topic.answers }
  }
}
