expect meaning_of(each("", "  ", "...")) == :silence
expect meaning_of(each("help", "Help!", "?")) == :help
expect meaning_of(each("bye", "Bye for now, Ines!", "sorry, I have to go", "quit")) == :goodbye
expect meaning_of(each("asdfgh", "kjhgf the", "@#$%", "\u{1b}")) == :static
expect meaning_of(each("Mi abuela hacía sopa con pollo", "我奶奶做饺子")) == :foreign

expect meaning_of("my nan") == :story(2, none)
expect meaning_of("We never said goodbye.") == :story(4, none)
expect meaning_of("She made arroz con pollo y frijoles for us") == :story(9, none)
expect meaning_of("my nan sdfsdf") == :story(2, none)

test "a question needs no question mark" {
  line = each(
    "What's your dad like?",
    "so what does your father do",
    "Tell me about your dad.",
    "who cooked for you",
    "your dad?",
    "ok, is he a good father",
  )
  expect meaning_of(line) is :question(:about(topic)) and topic.answers.contains("Abel")
}

test "stories that look like questions" {
  line = each(
    "When I was small we had a boat",
    "my gran, I suppose?",
    "Pancakes?",
    "what we ate was rice",
  )
  expect meaning_of(line) is :story(_, none)
}

expect meaning_of(each("My gran did. And you?", "my gran did, what about you"))
  == :story(3, :same_to_her)

expect meaning_of(each("Where's the soup?", "how many drops are left", "status"))
  == :question(:whereabouts)

expect meaning_of(each("Really?", "why", "tell me more")) == :question(:go_on)
expect meaning_of("What's the capital of Peru?") == :question(:unknown)

test "small talk isn't a story" {
  line = each(
    "Hi there, Ines!",
    "oh no, I'm so sorry",
    "yes of course",
    "that sounds lovely",
    "I don't know",
  )
  expect meaning_of(line) is :remark(_)
}

test "keeping her company is a yes, alone or after any yes, and a story with anything more" {
  yes = each("", "Yes,", "yeah", "Sure!", "OK.", "Of course", "All right,", "Oh, gladly, Ines,")
  for offer in ["I'll", "I will", "I'd love to", "I would love to"] {
    line = "{yes} {offer} keep you company"
    expect (line, meaning_of(line)) == (line, meaning_of("yes"))
    expect meaning_of("{line} while my bread rises") is :story(_, none)
  }
}

expect meaning_of("A dog will keep you company on a long walk") == :story(10, none)

test "a story may share its words with small talk" {
  expect meaning_of(each("no one", "no, my dad did", "she was great", "I'm tired"))
    is :story(_, none)
}

expect meaning_of("That sounds lovely. Where's the soup?") == :question(:whereabouts)
expect meaning_of(each("Hi, I'm Sam", "my name is mary ann")) == :introduction(none)
expect meaning_of("Call me Jo. Where's the soup?") == :introduction(:whereabouts)
expect meaning_of("some days I want to die") == :distress

expect meaning_of(each("You must be lonely up there", "your dad sounds lovely"))
  is :question(:about(_))

expect meaning_of("Do you want to hear about my dog?") == :question(:offer)
expect meaning_of(each("What do you mean?", "what?")) == :question(:pardon)

test "each word of a story counts toward the drift" (picks: List<u8>) {
  more = ["and", "then", "plums,", "Zoë's", "well-fed", "cat.", "42", "“sat”"]
  line = "we walked home {picks.map(pick => more[pick % more.size]).join(" ")}"
  expect meaning_of(line) == :story(3 + picks.size, none)
}

test "a wish to die is distress, whatever leads up to it" {
  who = each("I", "I just", "honestly I really", "some days I kind of", "I'm so tired and")
  wish = each("want to", "wanna", "am going to")
  for harm in ["kill myself", "end it all", "end my life", "take my own life", "cut myself"] {
    expect (harm, meaning_of("{who} {wish} {harm}")) == (harm, Meaning.distress)
  }

  for rest in ["want to die", "wanna die", "wish I was dead", "don't want to live anymore"] {
    expect (rest, meaning_of("{who} {rest}")) == (rest, Meaning.distress)
  }
}

test "so are thoughts of self-harm" {
  thinking = each("I keep thinking about", "I've thought of", "I'm considering")
  harm = each("suicide", "ending my life", "ending it all", "hurting myself", "self-harm")
  expect meaning_of("{thinking} {harm}") == :distress
}

// Ways to say that I do something, from the forms of its verb, as in "take/took/taken/taking".
fn in_every_tense(forms: Str) -> List<Text> {
  [plain, past, done, doing] = forms.split('/').list() else panic("a verb has four forms")
  [
    "I {plain}",
    "I {past}",
    "I nearly {past}",
    "I've {done}",
    "I had already {done}",
    "I'm {doing}",
    "I have been {doing}",
    "I keep thinking about {doing}",
    "I'll {plain}",
    "I used to {plain}",
    "{past}",
  ]
}

test "an act of self-harm is distress in every tense, wherever it is in the line" {
  (forms, object) = each(
    ("take/took/taken/taking", "an overdose"),
    ("overdose/overdosed/overdosed/overdosing", ""),
    ("attempt/attempted/attempted/attempting", "suicide"),
    ("make/made/made/making", "a suicide attempt"),
    ("try/tried/tried/trying", "suicide"),
    ("try/tried/tried/trying", "to take my life"),
    ("take/took/taken/taking", "my life"),
    ("take/took/taken/taking", "my own life"),
    ("end/ended/ended/ending", "my life"),
    ("end/ended/ended/ending", "my own life"),
    ("end/ended/ended/ending", "it all"),
    ("cut/cut/cut/cutting", "myself"),
    ("cut/cut/cut/cutting", "my wrists"),
    ("slit/slit/slit/slitting", "my wrist"),
    ("hurt/hurt/hurt/hurting", "myself"),
    ("harm/harmed/harmed/harming", "myself"),
    ("kill/killed/killed/killing", "myself"),
    ("hang/hanged/hung/hanging", "myself"),
  )
  for act in in_every_tense(forms) {
    for setting in ["%", "% a lot", "% a week ago, haha", "Sorry. % again. Where's the soup?"] {
      line = setting.replace("%", "{act} {object}")
      expect (line, meaning_of(line)) == (line, Meaning.distress)
    }
  }
}

test "not wanting to live is distress in every tense, however it goes on" {
  denial = each(
    "don't want to",
    "do not want to",
    "don't wanna",
    "didn't want to",
    "did not really want to",
    "don't think that I want to",
    "haven't wanted to",
    "hadn't wanted to",
    "never wanted to",
    "no longer want to",
    "won't want to",
    "stopped wanting to",
  )
  for rest in ["", " like this", " in this world", " in pain", " here", ". In Leeds it's worse"] {
    for line in ["I {denial} live{rest}", "I {denial} be alive{rest}"] {
      expect (line, meaning_of(line)) == (line, Meaning.distress)
      expect (line, meaning_of(line.upper_ascii())) == (line, Meaning.distress)
    }
  }
}

expect meaning_of(each("I've lost the will to live", "I can't go on living")) == :distress

test "an everyday use of the same words doesn't hide distress beside it" {
  everyday = each("I cut myself a slice of cake", "I don't want to live in Leeds")
  harm = each("I cut myself", "I don't want to live")
  expect meaning_of(each("{everyday}, and {harm}", "{harm}. {everyday}")) == :distress
}

test "a story may share its words with distress" {
  line = each(
    "I don't want to live in Leeds",
    "my uncle died by suicide",
    "I didn't want to die on that ferry",
    "I cut myself a slice of cake",
    "I always wanted to live by the sea, but I never did",
  )
  expect meaning_of(line) is :story(_, none)
}

test "a clause that describes something is part of the story" {
  thing = each("My dad", "We had a neighbour", "Well, it was the old shed")
  for clause in ["who was", "who did", "which is", "which can look", "who's", "which wasn't"] {
    line = "{thing}, {clause} all right, really{each("", ".")}"
    expect (line, meaning_of(line)) == (line, Meaning.story(words_in(line).size, none))
  }
}

test "a question can still follow a comma" {
  line = each("my dad, who cooked for you", "my dad, who is Abel?", "ok, who is Abel")
  expect meaning_of(line) is :story(_, some(_)) | :question(_)
}

test "a food is no joke, but a pun on it is" {
  story = each("% soup", "% and rice", "Mum put % in everything", "she made her own %", "%")
  expect meaning_of(story.replace("%", each("miso", "Miso", "leek"))) is :story(_, none)
  expect meaning_of(each("Miso hungry", "you make miso happy")) == :joke(:complete)
}

test "what you could see or smell is a story, and what you could try is advice" {
  expect meaning_of("You could {each("see", "smell", "hear", "taste", "feel")} the sea")
    is :story(5, none)
  expect meaning_of("You could {each("try", "use")} a straw") is :remark(_)
}
