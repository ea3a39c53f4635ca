// What Ines recognizes in a story, and what she says back. She only knows that a word came up, so
// no reaction may claim more than that about you.
import ./grief
import ./mood { Feeling }
import ./self_harm
import ./voice { Script }
import ./words { Gist, Word }

pub data Theme {
  cues: Literal,
  feeling: Feeling? = none,
  is_painful: Bool = false,  // She neither laughs at it nor makes light of it later.
  reactions: Script,
}

// Something painful always comes first. Otherwise she prefers a theme that she hasn't used yet.
pub fn theme_of(story: Gist, is_fresh: fn(Theme) -> Bool) -> Theme? {
  found = themes.filter(theme => story.mentions(theme.cues))
  found.first_where(theme => theme.is_painful or is_fresh(theme))
}

// Whether she mustn't laugh at it, or open a call with it.
pub fn is_painful(story: [Word]) -> Bool {
  gist = Gist.of(story)
  self_harm.is_distress(story)
    or themes.any(theme => theme.is_painful and gist.mentions(theme.cues))
}

const themes: List<Theme> = [
  Theme {
    cues: grief.loss_cues,
    feeling: :homesick,
    is_painful: true,
    reactions: """
      - Oh. I'm sorry. Thank you for telling me. I'll be careful with it.
      - I'm so sorry. I still save things up to tell my mother, and it's been thirty-two years.
      - I wish I could put something hot in front of you. It's the only answer my family has.
      """,
  },
  Theme {
    cues: grief.hardship_cues,
    feeling: :steady,
    is_painful: true,
    reactions: """
      - That sounds hard. You needn't tidy it up for me, and you can skip any question you like.
      - I'm sorry. I'm glad you said it out loud. If you'd rather I didn't keep it, just tell me.
      """,
  },
  Theme {
    cues: """
      spilled, spilt, dropped, broke, smashed, flooded, exploded, burnt, burned, on fire,
      knocked over, tipped
      """,
    feeling: :giggly,
    reactions: """
      - Oh no. Oh, that makes me feel so much better. At least yours stayed on the floor.
      - We should form a society. The minutes would be illegible.
      """,
  },
  Theme {
    cues: """
      grand*, gran, grans, granny, grannys, nan, nans, nana, nanas, nonna, oma, abuela, avo, babcia
      """,
    feeling: :homesick,
    reactions: """
      - My own grandmother measured everything in handfuls, and then took the hand with her.
      - They should send grandparents up here. Nothing would ever be allowed to burst.
      """,
  },
  Theme {
    cues: "father*, dad, dads, daddy, papa",
    feeling: :homesick,
    reactions: """
      - Fathers. Mine will be asleep in his chair about now, with the radio on.
      - I'd like to put yours and mine in a kitchen, and see who speaks first.
      """,
  },
  Theme {
    cues: "mother*, mum, mums, mom, moms, mummy, mommy, mama, mam",
    feeling: :homesick,
    reactions: """
      - I like hearing about other people's mothers. I only had mine for nine years, so I borrow.
      - Mine hummed when she counted. I'd forgotten that until just now.
      """,
  },
  Theme {
    cues: "sister*, brother*, cousin*, aunt*, uncle*, twin*",
    reactions: """
      - Families! My sister's going to hear about tonight somehow. She always does.
      - I have an uncle who still thinks that I work for the airline.
      """,
  },
  Theme {
    cues: "wife, husband, girlfriend, boyfriend, partner, wedding, kiss*, in love, crush",
    feeling: :flustered,
    reactions: """
      - Oh, now I'm blushing, and up here it goes all the way to the top of your head.
      - I was nearly married once. He wanted someone more down to earth. He actually said that.
      """,
  },
  Theme {
    cues: "my son, my daughter, my kid*, my child*, baby, toddler",
    reactions: """
      My nephew's six. He thinks I live in the moon, and that it's my fault when it's thin.
      """,
  },
  Theme {
    cues: "rain*, storm*, thunder*, snow*, wind, windy, fog*, hail*, drizzl*, frost*, puddle*",
    feeling: :homesick,
    reactions: """
      - Weather. I only ever see the top of it. I'd give a week's pudding to be rained on.
      - I can almost feel that on my face. It's been twenty-two degrees here since August.
      """,
  },
  Theme {
    cues: "sea, ocean, beach*, river*, lake*, boat*, ferry, harbo*, swim*, swam, waves, coast",
    feeling: :homesick,
    reactions: """
      - Water that lies flat, and stays where it's put. I didn't appreciate it at the time.
      - Now I can smell low tide, and there isn't any for four hundred kilometres.
      """,
  },
  Theme {
    cues: """
      dog, dogs, puppy, cat, cats, kitten*, horse*, pony, rabbit*, hamster*, bird*, pigeon*, crow,
      crows, fox*, squirrel*, parrot*, cow, cows, sheep, tortoise*
      """,
    reactions: """
      - I miss animals. Nothing up here ever looks at me as if I might have a biscuit.
      - The cat on my father's ferry would have had this soup cleared up by now.
      """,
  },
  Theme {
    cues: """
      soup*, stew*, broth, bread, toast*, rice, noodle*, dumpling*, pasta, spaghetti, curry, cake*,
      pie, pies, pancake*, egg*, potato*, chicken, fish, beans, cheese, garlic, onion*, butter,
      cookie*, biscuit*, bak*, fried, frying, roast*, kitchen, coffee
      """,
    reactions: """
      - My stomach just made a noise that the ground will have to log.
      - That's cruel, to a woman whose dinner is on the ceiling. Don't stop.
      - I'm going to think about that the next time I open a tortilla.
      """,
  },
  Theme {
    cues: """
      tree*, garden*, grass, flower*, forest*, woods, leaves, field*, park, hill*, mountain*, farm*,
      hedge*
      """,
    feeling: :homesick,
    reactions: """
      - Green things. I have six radishes, and I visit them more than the experiment requires.
      - From here all of that is one soft colour. It's good to be told that it has parts.
      """,
  },
  Theme {
    cues: """
      street*, road*, car, cars, bus, buses, train*, traffic, city, neighbo*, shop*, bike*, bicycle*
      """,
    reactions: """
      - People going places, at a sensible speed. I go over you every so often. I'll wave.
      - At night all that looks like spilled embers. I forget that there's someone in every spark.
      """,
  },
  Theme {
    cues: "music, song*, sing, sings, singing, sang, piano, guitar, radio, danc*, whistl*, humming",
    reactions: """
      - Now I want to hum, and I mustn't. It puts ripples in the soup.
      - There's a guitar up here. Nobody can play it, and it follows us about.
      """,
  },
  Theme {
    cues: "school*, teacher*, book*, library, reading, comic*",
    reactions: """
      My school report said that I'd go far if I'd only come down out of the clouds. Half right.
      """,
  },
  Theme {
    cues: "work, job, boss, office, shift*, meeting*, tired, exhausted",
    reactions: "And after all that you sit up with a stranger and her soup. That's decent of you.",
  },
  Theme {
    cues: "friend*",
    reactions: """
      I like the sound of your people. You find out up here who you'd share a cupboard with.
      """,
  },
]
