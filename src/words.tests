fn keys(line: Str) -> Text {
  sentences(line).map(sentence => sentence.words.map(word => copy word.key).join(" ")).join("/")
}

expect keys("") == "" and keys(" ?! ") == ""
expect keys("My Avó’s stir-fry -- 'the best'. Really!") == "my avos stir-fry the best/really"
expect keys("Mrs. Okafor did... mostly") == "mrs okafor did mostly"

expect sentences("Rain. You? hm").map(sentence => sentence.ending)
  == [:full_stop, :question_mark, :open]

expect words_in("a b,c  d\u{1b}e").map(word => word.is_joined) == [false, true, false, false, false]
expect words_in("she'll shell").map(word => word.is_contraction) == [true, false]

test "cues match whole words, unless they end in a star" {
  gist = Gist.of(words_in("Who's COOKING, then?"))
  expect gist.mentions("bake, cook*") and not gist.mentions("cook, hen")
  expect gist.starts_with("whos cooking") and not gist.starts_with("then")
  expect gist.is_one_of("hi, whos cooking then") and not gist.is_one_of("whos cooking")
}

test "the longest cue that the words begin with counts, however long it is" {
  cues = cue_set("thank you, thank you very much, one two three four five six seven")
  expect cue_size(words_in("Thank you very much, Ines"), cues) == 4
  expect cue_size(words_in("thank you very"), cues) == 2
  expect cue_size(words_in("one two three four five six seven eight"), cues) == 7
  expect cue_size(words_in(each("", "thank", "oh thank you")), cues) == 0
}

test "keyboard mashing is noise, and awkward words aren't" {
  expect words_in("asdfgh kjhgf xkcdqwrt qwerty").all(word => word.is_noise())
  expect not words_in("borscht strengths rhythm 1987 TV 饺子").any(word => word.is_noise())
}

test "words come in order, and hold nothing that's unsafe to print" (line: Text) {
  var previous_end = 0
  for word in words_in(line) {
    expect previous_end <= word.span.start < word.span.end
    expect not line[word.span.start..word.span.end].has_controls()
    previous_end = word.span.end
  }
}

test "every word has a letter or a digit in it" (line: Text) {
  mark = each("", "\u{fe0f}", " \u{301}", " ☀\u{fe0f}", "-\u{301}")
  expect words_in("{line}{mark}")
    .all(word => not word.key.is_empty() and not word.key.ends_with("-"))
}

test "an emoji changes no word, wherever it stands" {
  emoji = each("❤️", "⚠️", "😂", "👍🏽", "🤷‍♀️", "#️⃣")
  line = each("%forget that", "forget % that", "forget that%", "forget that %%")
  expect keys(line.replace("%", emoji)) == "forget that"
}

test "every apostrophe reads alike" {
  said = words_in("don't tell Jo's 'friend'".replace("'", each("'", "’", "‘", "´", "`", "ʼ")))
  expect said.map(word => copy word.key) == ["dont", "tell", "jos", "friend"]
  expect said[0].is_contraction and said[2].is_possessive
}

expect Wording.of_line("I play the tuba") == Wording.of_line("I play...  the TUBA!")
expect Wording.of_line("a tuba") != Wording.of_line(each("a tuba too", "a tubas", "tuba a", "🎺"))
expect Wording.of_line("🎺") != Wording.of_line("❤️")
