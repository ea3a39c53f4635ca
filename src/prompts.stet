// What Ines asks you, so that she can hold still and listen.

// She asks in this order.
pub type Prompt =
  | cook
  | window
  | smell
  | mess
  | hideout
  | keepsake
  | sound
  | lesson
  | weather
  | animal
  | journey
  | skill
  | kindness
  | morning
  | table
  | toast

pub fn Prompt.is_for_dinner(self) -> Bool { self is :table | :toast }

pub data PromptDetails {
  subject: Literal,  // cues by which you might refer to your answer
  question: Literal,
  follow_up: Literal,  // for an answer of only a few words
  own_answer: Literal,
  callback: Literal,  // how she brings your answer up later
}

pub fn Prompt.details(self) -> PromptDetails {
  match self {
    :cook => PromptDetails {
      subject: "cook, cooks, cooked, cooking",
      question: "Who cooked for you when you were small?",
      follow_up: "What did they make? Walk me into the kitchen.",
      own_answer: """
        My father, standing on the kitchen step with his ferry boots still on. He tasted everything
        off the back of his wrist, like engine oil.
        """,
      callback: "I asked who cooked for you, and you said “%”. I've laid a place for that.",
    }
    :window => PromptDetails {
      subject: "window*",
      question: "What's outside your nearest window? Mine is all planet.",
      follow_up: "Look a bit longer. What's moving out there?",
      own_answer: """
        Mine? The Pacific. It's nearly always the Pacific. Nobody warns you how much of it there is.
        """,
      callback: """
        I looked out just now and half expected your view. “%”. I like it better than mine.
        """,
    }
    :smell => PromptDetails {
      subject: "smell*",
      question: "What smell takes you straight back somewhere?",
      follow_up: "And where does it take you? Who's there?",
      own_answer: """
        Diesel and wet rope. One sniff and I'm seven, and allowed to hold the big spanner.
        """,
      callback: """
        I asked you for a smell, and you said “%”. I can nearly get it, under the pumpkin.
        """,
    }
    :mess => PromptDetails {
      subject: "mess",
      question: "What's the worst mess you ever made? I'd like the company.",
      follow_up: "And then what? Who found out?",
      own_answer: """
        Before tonight? I took the washing machine apart to see the water go round. It was on.
        """,
      callback: """
        When I have to explain the ceiling tomorrow, I shall think of “%”, and hold my head up.
        """,
    }
    :hideout => PromptDetails {
      subject: "hid, hide, hides, hideout, hideaway, hiding",
      question: "Where did you go, as a child, when you didn't want to be found?",
      follow_up: "What did you do in there, all that time?",
      own_answer: """
        Under the life jackets, in the stern locker. The whole crew knew. They used to pass me
        biscuits without looking.
        """,
      callback: "“%”, you said, when I asked where you hid. I won't tell anyone.",
    }
    :keepsake => PromptDetails {
      subject: "kept, keepsake",
      question: "What have you kept that anyone else would throw away?",
      follow_up: "How did you come by it?",
      own_answer: """
        A shopping list in my mother's writing. Onions, bleach, stamps. It's taped up over my bed.
        """,
      callback: "I asked what you'd kept, and you said “%”. I think I'll keep this pouch.",
    }
    :sound => PromptDetails {
      subject: "sound*, noise*",
      question: "What can you hear at night, where you sleep?",
      follow_up: "And underneath that? Is there a sound you'd miss?",
      own_answer: "Fans. Forty of them. When one stops I wake up like a mother.",
      callback: "Tonight I'm going to ignore the fans and listen to yours instead. “%”.",
    }
    :lesson => PromptDetails {
      subject: "taught, lesson",
      question: "Who taught you something that you still do their way?",
      follow_up: "How does it go? Teach me.",
      own_answer: """
        My father taught me to lay the screws out in the order they came off. It doesn't work up
        here at all, and I still do it.
        """,
      callback: """
        “%”. That's what you said about being taught. We're all made of other people's habits.
        """,
    }
    :weather => PromptDetails {
      subject: "weather",
      question: "Tell me about some weather you got caught in. We don't have any.",
      follow_up: "Where were you going? How did you get warm again?",
      own_answer: """
        Hail, on a bicycle, at nineteen, with a cake. I've never been so cross or so alive.
        """,
      callback: "I've been saving your weather to have with this. “%”. Lovely.",
    }
    :animal => PromptDetails {
      subject: "animal*, pet",
      question: "Tell me about an animal you've known personally.",
      follow_up: "What did they get up to?",
      own_answer: """
        A heron who stood on our quay every morning like an inspector. I still try to look busy when
        I see one.
        """,
      callback: """
        I asked for an animal and got “%”. There's room under this table. It's all under, really.
        """,
    }
    :journey => PromptDetails {
      subject: "walk",
      question: "What's a walk you could do with your eyes shut?",
      follow_up: "Take me along it. What do we pass first?",
      own_answer: """
        Down the forty-two steps, left at the ice factory, and along the quay with one hand on the
        rail.
        """,
      callback: "I've been doing your walk in my head. “%”. With feet, and everything.",
    }
    :skill => PromptDetails {
      subject: "good at, skill, talent",
      question: "What are you good at that nobody would ever pay you for?",
      follow_up: "How did you find that out?",
      own_answer: "I can tell you what's wrong with an engine by humming along to it.",
      callback: "“%”, you said. Well, you can add getting soup out of the sky.",
    }
    :kindness => PromptDetails {
      subject: "stranger",
      question: "When was a stranger kind to you?",
      follow_up: "What do you remember about them?",
      own_answer: """
        A woman on a night bus in Cologne once gave me half her sandwich, and didn't ask why I was
        crying.
        """,
      callback: """
        I asked about a kind stranger, and you said “%”. If anyone asks me that, I'll say you.
        """,
    }
    :morning => PromptDetails {
      subject: "morning",
      question: "If tomorrow morning were all yours, how would it go?",
      follow_up: "And what's for breakfast? Spare me nothing.",
      own_answer: """
        I'd lie in a bed. On it. Pressed against it by the whole Earth. Then toast, with crumbs.
        """,
      callback: "I hope you get your morning. “%”. I'll be going over, at some point in it.",
    }
    :table => PromptDetails {
      subject: "dinner, table",
      question: "Now, what's on your side of the table? Anything you like. It needn't exist.",
      follow_up: "And to follow?",
      own_answer: "Soup, with a side of the soup that's on my collar.",
      callback: "I've thought about your side of the table. “%”.",
    }
    :toast => PromptDetails {
      subject: "the toast, drank to",
      question: "There's just enough left for a toast. What shall we drink to?",
      follow_up: "Anything else?",
      own_answer: "Me? I'll drink to whoever picks up.",
      callback: "I still drink to it, you know. “%”.",
    }
  }
}
