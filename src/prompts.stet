// What Ines asks you, so that she can hold still and listen.

// She asks in this order.
pub type Prompt =
  | cook
  | window
  | smell
  | mess
  | hideout
  | keepsake
  | sound
  | lesson
  | weather
  | animal
  | journey
  | skill
  | kindness
  | morning

pub data Wording {
  subject: Literal,  // cues by which you might refer to your answer
  question: Literal,
  follow_up: Literal,  // for an answer of only a few words
  own_answer: Literal,
}

pub fn Prompt.wording(self) -> Wording {
  match self {
    :cook => Wording {
      subject: "cook*",
      question: "Who cooked for you when you were small?",
      follow_up: "What did they make? Walk me into the kitchen.",
      own_answer: """
        My father, standing on the kitchen step with his ferry boots still on. He tasted everything
        off the back of his wrist, like engine oil.
        """,
    }
    :window => Wording {
      subject: "window*",
      question: "What's outside your nearest window? Mine is all planet.",
      follow_up: "Look a bit longer. What's moving out there?",
      own_answer: """
        Mine? The Pacific. It's nearly always the Pacific. Nobody warns you how much of it there is.
        """,
    }
    :smell => Wording {
      subject: "smell*",
      question: "What smell takes you straight back somewhere?",
      follow_up: "And where does it take you? Who's there?",
      own_answer: """
        Diesel and wet rope. One sniff and I'm seven, and allowed to hold the big spanner.
        """,
    }
    :mess => Wording {
      subject: "mess",
      question: "What's the worst mess you ever made? I'd like the company.",
      follow_up: "And then what? Who found out?",
      own_answer: """
        Before tonight? I took the washing machine apart to see the water go round. It was on.
        """,
    }
    :hideout => Wording {
      subject: "hid, hide*, hiding",
      question: "Where did you go, as a child, when you didn't want to be found?",
      follow_up: "What did you do in there, all that time?",
      own_answer: """
        Under the life jackets, in the stern locker. The whole crew knew. They used to pass me
        biscuits without looking.
        """,
    }
    :keepsake => Wording {
      subject: "kept, keepsake",
      question: "What have you kept that anyone else would throw away?",
      follow_up: "How did you come by it?",
      own_answer: """
        A shopping list in my mother's writing. Onions, bleach, stamps. It's taped up over my bed.
        """,
    }
    :sound => Wording {
      subject: "sound*, noise*",
      question: "What can you hear at night, where you sleep?",
      follow_up: "And underneath that? Is there a sound you'd miss?",
      own_answer: "Fans. Forty of them. When one stops I wake up like a mother.",
    }
    :lesson => Wording {
      subject: "taught, lesson",
      question: "Who taught you something that you still do their way?",
      follow_up: "How does it go? Teach me.",
      own_answer: """
        My father taught me to lay the screws out in the order they came off. It doesn't work up
        here at all, and I still do it.
        """,
    }
    :weather => Wording {
      subject: "weather",
      question: "Tell me about some weather you got caught in. We don't have any.",
      follow_up: "Where were you going? How did you get warm again?",
      own_answer: """
        Hail, on a bicycle, at nineteen, with a cake. I've never been so cross or so alive.
        """,
    }
    :animal => Wording {
      subject: "animal*, pet",
      question: "Tell me about an animal you've known personally.",
      follow_up: "What did they get up to?",
      own_answer: """
        A heron who stood on our quay every morning like an inspector. I still try to look busy when
        I see one.
        """,
    }
    :journey => Wording {
      subject: "walk",
      question: "What's a walk you could do with your eyes shut?",
      follow_up: "Take me along it. What do we pass first?",
      own_answer: """
        Down the forty-two steps, left at the ice factory, and along the quay with one hand on the
        rail.
        """,
    }
    :skill => Wording {
      subject: "good at, skill, talent",
      question: "What are you good at that nobody would ever pay you for?",
      follow_up: "How did you find that out?",
      own_answer: "I can tell you what's wrong with an engine by humming along to it.",
    }
    :kindness => Wording {
      subject: "stranger",
      question: "When was a stranger kind to you?",
      follow_up: "What do you remember about them?",
      own_answer: """
        A woman on a night bus in Cologne once gave me half her sandwich, and didn't ask why I was
        crying.
        """,
    }
    :morning => Wording {
      subject: "morning",
      question: "If tomorrow morning were all yours, how would it go?",
      follow_up: "And what's for breakfast? Spare me nothing.",
      own_answer: """
        I'd lie in a bed. On it. Pressed against it by the whole Earth. Then toast, with crumbs.
        """,
    }
  }
}
