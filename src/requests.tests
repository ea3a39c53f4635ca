fn about(subjects: [Str]) -> Request {
  Request { terms: subjects.map(subject => Term.of_line(subject)) }
}

test "ways to take back the last thing" {
  line = each(
    "forget that",
    "Forget it.",
    "oh, please forget what I just said",
    "Could you forget that for me?",
    "scratch that",
    "don't keep that",
    "Don't remember that",
    "I'd rather you didn't mention it again",
    "I don't want you to remember that",
    "I wish I hadn't said that",
    "delete my last answer",
    "would you mind forgetting that?",
    "why don't you forget it",
    "forget",
    "FORGET THAT PLEASE",
    "erase that from your memory",
  )
  expect request_in(line) is some(request) and request.the_last_thing and not request.everything
}

test "ways to name what goes" {
  line = each(
    "forget Biscuit",
    "forget about biscuit",
    "I want you to forget what I told you about my Biscuit",
    "never mention Biscuit again",
    "stop talking about Biscuit",
    "forget everything about Biscuit",
    "please stop bringing up Biscuit",
    "Can we forget the Biscuit story? I liked the pancakes.",
    "I need you to erase Biscuit from your memory",
  )
  expect request_in(line) == about(["biscuit"])
}

test "ways to clear the lot" {
  line = each(
    "forget everything",
    "Forget me.",
    "forget it all",
    "wipe your memory",
    "forget all I've told you so far",
  )
  expect request_in(line) == Request { everything: true }
}

test "talk of forgetting that asks for nothing" {
  line = each(
    "I'll never forget her dumplings",
    "Dad would forget the salt",
    "don't forget that",
    "I forget",
    "I always forget that",
    "I don't remember",
    "don't you remember my gran?",
    "did you forget that?",
    "I forgot my coat",
    "the cat would scratch the door",
    "I don't want you to forget me",
    "don't remember much about it",
    "we never keep anything",
  )
  expect request_in(line) is none
}

expect request_in("forget my name") == Request { your_name: true }
expect request_in("forget Will") == about(["will"])
expect request_in("forget she was always there") == about(["she was always there"])
expect request_in("Forget the goat. And forget Leeds.") == about(["goat", "leeds"])
expect request_in("Dad drank. Forget that.") == Request { ..about(["dad"]), the_last_thing: true }

expect request_in("forget who cooked for me")
  == Request { ..about(["cooked"]), answers_to: [:cook] }
