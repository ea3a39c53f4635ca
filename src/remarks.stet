// Small talk: things said to Ines that are neither stories nor questions. She doesn't keep them.
import ./mood { Feeling }
import ./voice { Script }
import ./words { Gist, Word, says_only }

pub type Effect = nothing | lunge | change_subject

pub data Remark {
  cues: Literal? = none,     // The line holds one of these, and otherwise only padding.
  openers: Literal? = none,  // Or it's a short line that starts with one of these.
  feeling: Feeling? = none,
  effect: Effect = :nothing,
  replies: Script,
}

const longest_remark = 12  // in words

const padding = """
  i, im, am, you, youre, are, your, that, thats, this, it, its, is, a, an, the, so, very, really,
  such, oh, ah, aw, well, ines, there, just, too, to, be, and, about, for, do, sounds, must, how,
  what, now, please, much, of, all, then
  """

// These begin like advice.
const recollections =
  "you could see, you could smell, you could hear, you could taste, you could feel"

pub fn remark_in(said: [Word]) -> Remark? {
  if said.size > longest_remark { return none }

  gist = Gist.of(said)
  if gist.starts_with(recollections) { return none }

  every_cue = remarks.filter_map(remark => remark.cues).join(",")
  is_small_talk = says_only(said, every_cue, padding)
  remarks.first_where(remark => {
    remark.openers is some(openers) and gist.starts_with(openers)
      or is_small_talk and remark.cues is some(cues) and gist.mentions(cues)
  })
}

const remarks: List<Remark> = [
  Remark {
    openers: """
      catch it, catch them, catch one, catch the, catch that, grab, get it, get them, get the,
      go get, reach, scoop, chase, quick
      """,
    feeling: :flustered,
    effect: :lunge,
    replies: """
      - You see? It's like trying to shake hands with a fish. I have to be still, and listening.
      - That was a good idea and I did it badly. No more lunging. Talk to me instead.
      """,
  },
  Remark {
    openers: "you should, you could, try a, try the, try to, try using, use a, use the, use your",
    replies: """
      - I've tried a straw, a sock and the lid of the logbook. Anything I wave only makes a breeze.
      - That's just what the ground would say, and it's sound. But only stillness seems to work.
      """,
  },
  Remark {
    cues: """
      hold still, stay still, keep still, be still, dont move, stop moving, hold your breath,
      be quiet, listen, shh, shhh, hush, wait
      """,
    replies: """
      I can't do it on purpose, that's the trouble. I fidget. It only works if you're telling me
      something.
      """,
  },
  Remark {
    cues: """
      skip, pass, next, next question, another question, something else, ask me, rather not,
      id rather not, rather not say, dont know, dunno, idk, no idea, not sure, cant remember,
      cant think, cant think of anything, dont remember, forget, forgot, nothing, never mind,
      nevermind
      """,
    openers: "i dont want to talk, id rather not, i would rather not",
    effect: :change_subject,
    replies: """
      - That's quite all right. Here's another.
      - Then we'll leave that one where it is.
      """,
  },
  Remark {
    cues: "stupid, boring, idiot, dumb, useless, shut up, hate you, suck, annoying, fuck, fuck off",
    feeling: :flustered,
    replies: """
      - Well. I'm not at my best, it's true. You're still the only one who picked up.
      - Ouch. You can go whenever you like, you know. I'd be sorry, though.
      """,
  },
  Remark {
    cues: """
      well done, good job, great job, nice catch, good catch, bravo, doing great, doing well,
      youre amazing, youre great, youre brilliant, youre lovely, youre funny, youre sweet,
      you are amazing, you are great, you are lovely, love you, like you, proud
      """,
    feeling: :flustered,
    replies: """
      - Oh, stop. No, I don't know where to look now, and there are so many directions.
      - Don't be nice to me, I've got my hands full.
      """,
  },
  Remark {
    cues: """
      breathe, calm down, relax, dont worry, dont panic, its ok, its okay, be ok, be okay,
      itll be fine, im here, got this, can do it, take your time
      """,
    feeling: :steady,
    replies: """
      - Yes. All right. In through the nose, out through the side of the mouth. Thank you.
      - You'd be good in mission control. That's my pulse coming down.
      """,
  },
  Remark {
    cues: "sorry, oh no, oh dear, poor you, awful, terrible, sad, oops",
    replies: """
      - That's kind. It's all right, really. It helps to have somebody to say it to.
      - Ah, well. My father would say that it's nothing a spoon can't reach.
      """,
  },
  Remark {
    cues: "thanks, thank you, cheers, obrigado, obrigada",
    replies: "De nada. You're the one who's doing me the favour.",
  },
  Remark {
    cues: "hello, hi, hey, hiya, ola, good morning, good evening, good afternoon, greetings",
    replies: """
      - Hello! Oh, it's good to hear a voice with gravity in it.
      - Hello again. Still here, still orange.
      """,
  },
  Remark {
    cues: """
      wow, cool, nice, lovely, beautiful, amazing, great, wonderful, sweet, interesting, delicious,
      yum, good
      """,
    replies: """
      - It is, isn't it? I forget, until I say it to somebody.
      - I think so too.
      """,
  },
  Remark {
    cues: """
      yes, yeah, yep, sure, ok, okay, alright, all right, of course, course, gladly, happy to,
      id love to, i will, roger, copy, right, fine, i see, hmm, hm, um, uh, me too, welcome,
      no problem, ill keep you company, i will keep you company, id love to keep you company,
      i would love to keep you company
      """,
    replies: """
      - Good. Thank you. Stay just where you are.
      - Copy that.
      - Mm. I'm listening.
      """,
  },
  Remark {
    cues: "no, nope, nah, not really",
    replies: "No? Fair enough. I'll leave the channel open.",
  },
]
