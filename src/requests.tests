fn about(subjects: [Str]) -> Request {
  Request { terms: subjects.map(subject => Term.of_line(subject)) }
}

fn request_in(line: Str) -> Request? {
  if ask_in(line) is some(:plain(request)) { request } else { none }
}

test "ways to say forget that" {
  line = each(
    "forget that",
    "Forget it.",
    "oh, please forget what I just said",
    "Could you forget that for me?",
    "scratch that",
    "don't keep that",
    "Don't remember that",
    "I'd rather you didn't mention it again",
    "I don't want you to remember that",
    "I wish I hadn't said that",
    "would you mind forgetting that?",
    "why don't you forget it",
    "FORGET THAT PLEASE",
    "erase that from your memory",
  )
  expect request_in(line) is some(request) and request.that and not request.everything
}

test "ways to name what goes" {
  line = each(
    "forget Biscuit",
    "forget about biscuit",
    "I want you to forget what I told you about my Biscuit",
    "never mention Biscuit again",
    "stop talking about Biscuit",
    "forget everything about Biscuit",
    "please stop bringing up Biscuit",
    "Can we forget the Biscuit story? I liked the pancakes.",
    "I need you to erase Biscuit from your memory",
  )
  expect request_in(line) == about(["biscuit"])
}

test "ways to clear the lot" {
  line = each(
    "forget everything",
    "Forget me.",
    "forget it all",
    "forget everything, goodbye",
    "forget everything right now",
    "erase your memory",
    "forget all I've told you so far",
  )
  expect request_in(line) == Request { everything: true }
}

test "talk of forgetting that asks for nothing" {
  line = each(
    "I'll never forget her dumplings",
    "Dad would forget the salt",
    "don't forget that",
    "I forget",
    "I always forget that",
    "I don't remember",
    "don't you remember my gran?",
    "did you forget that?",
    "I forgot my coat",
    "the cat would scratch the door",
    "I don't want you to forget me",
    "don't remember much about it",
    "we never keep anything",
  )
  expect request_in(line) is none
}

test "set phrases mean forget that" {
  line = each(
    "I take that back",
    "no, I take it back",
    "Can I take that back?",
    "let me take back what I said",
    "that was private so I take that back",
    "it's private and I'd rather you didn't mention it",
    "I would rather you forgot that",
    "I'd appreciate it if you didn't repeat that",
    "I wish you'd forget that",
    "I shouldn't have told you that",
    "I probably shouldn't have said anything",
    "pretend I never said that",
    "let's pretend I didn't say that",
    "that was off the record",
    "keep that off the record",
    "I want that forgotten",
    "how about forgetting that",
    "will you please forget that?",
    "could you not mention that again",
    "strike that",
    "pretend I didn't just say that",
    "I wish that I hadn't said that",
    "I would like for you to forget that",
    "nvm forget that",
    "forget that and forget Leeds",
  )
  expect request_in(line) is some(request) and request.that and not request.everything
}

test "she's sure that these ask for nothing" {
  line = each(
    "My gran is starting to forget everything",
    "My parents forget my birthday",
    "Mum and Dad always forget",
    "she'd forget her own head",
    "Elephants never forget",
    "How could I forget her dumplings",
    "I keep forgetting my keys",
    "I hope you never forget me",
    "Don't you forget it",
    "Can you not remember that?",
    "Could you not remember my dog?",
    "I don't want you to forget me",
    "My phone deleted everything",
    "we found a forgotten village",
    "You never mention your mother",
    "she couldn't stop talking about him",
    "he shouldn't have said that",
    "Mum made me take that back to the shop",
    "he had a total disregard for rules",
  )
  expect ask_in(line) is none
}

test "she's unsure of these" {
  line = each(
    "I want to delete that",
    "How do I erase things?",
    "we should forget about Daniel",
    "Ines will forget",
    "Can you really forget everything?",
    "why won't you forget Daniel",
    "Have you forgotten Daniel?",
    "that should be deleted",
    "that was private I shouldn't have said that",
    "that was private I don't want you to keep it",
    "Don't forget to delete that",
  )
  expect ask_in(line) == :unclear
}

expect request_in("I shouldn't have told you about Biscuit") == about(["biscuit"])
expect request_in("Don't forget Biscuit, but forget Daniel") == about(["daniel"])
expect request_in("forget Daniel, Biscuit and Leeds") == about(["daniel", "biscuit", "leeds"])
expect request_in("delete my last answer") == Request { last_line: true }
expect request_in("forget my name") == Request { your_name: true }
expect request_in("forget everything about my name") == Request { your_name: true }
expect request_in("forget me and all my jokes") == Request { everything: true, jokes: true }
expect request_in("forget everything and thank you") == Request { everything: true }
expect request_in(each("forget that (Biscuit)", "forget that, um, Biscuit")) == about(["biscuit"])
expect ask_in(each("erase my memory", "forget all I remember")) == :unclear
expect request_in("forget Will") == about(["will"])
expect request_in("forget she was always there") == about(["she was always there"])
expect request_in("Forget the goat. And forget Leeds.") == about(["goat", "leeds"])
expect request_in("Dad drank. Forget that.") == Request { ..about(["dad"]), that: true }

expect request_in("forget who cooked for me")
  == Request { ..about(["cooked"]), answers_to: [:cook] }

const vocabulary: List<Text> = """
  forget delete forgot forgetting scratch don't not never stop keep talk about say again write down
  remember mention that everything me Daniel except take back said told hadn't wish pretend please
  could will you we to do and so if because hmm
  """.words()
  .map(word => "{word}")

test "with no comma or but, no jumble of words after a story's first is a request" (
  picks: List<u8>,
) {
  jumble = picks.map(pick => copy vocabulary[pick % vocabulary.size]).join(" ")
  expect request_in("Gran {jumble}") is none

  // By itself it may be one, but not with an exception.
  expect request_in("{jumble} apart from Biscuit") is none
}
