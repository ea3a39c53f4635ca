// What Ines asks you, so that she can hold still and listen.

// She asks in this order.
pub type Prompt =
  | cook
  | window
  | smell
  | mess
  | hideout
  | keepsake
  | sound
  | lesson
  | weather
  | animal
  | journey
  | skill
  | kindness
  | morning

pub data Wording {
  question: Literal,
  follow_up: Literal,  // for an answer of only a few words
}

pub fn Prompt.wording(self) -> Wording {
  match self {
    :cook => Wording {
      question: "Who cooked for you when you were small?",
      follow_up: "What did they make? Walk me into the kitchen.",
    }
    :window => Wording {
      question: "What's outside your nearest window? Mine is all planet.",
      follow_up: "Look a bit longer. What's moving out there?",
    }
    :smell => Wording {
      question: "What smell takes you straight back somewhere?",
      follow_up: "And where does it take you? Who's there?",
    }
    :mess => Wording {
      question: "What's the worst mess you ever made? I'd like the company.",
      follow_up: "And then what? Who found out?",
    }
    :hideout => Wording {
      question: "Where did you go, as a child, when you didn't want to be found?",
      follow_up: "What did you do in there, all that time?",
    }
    :keepsake => Wording {
      question: "What have you kept that anyone else would throw away?",
      follow_up: "How did you come by it?",
    }
    :sound => Wording {
      question: "What can you hear at night, where you sleep?",
      follow_up: "And underneath that? Is there a sound you'd miss?",
    }
    :lesson => Wording {
      question: "Who taught you something that you still do their way?",
      follow_up: "How does it go? Teach me.",
    }
    :weather => Wording {
      question: "Tell me about some weather you got caught in. We don't have any.",
      follow_up: "Where were you going? How did you get warm again?",
    }
    :animal => Wording {
      question: "Tell me about an animal you've known personally.",
      follow_up: "What did they get up to?",
    }
    :journey => Wording {
      question: "What's a walk you could do with your eyes shut?",
      follow_up: "Take me along it. What do we pass first?",
    }
    :skill => Wording {
      question: "What are you good at that nobody would ever pay you for?",
      follow_up: "How did you find that out?",
    }
    :kindness => Wording {
      question: "When was a stranger kind to you?",
      follow_up: "What do you remember about them?",
    }
    :morning => Wording {
      question: "If tomorrow morning were all yours, how would it go?",
      follow_up: "And what's for breakfast? Spare me nothing.",
    }
  }
}
