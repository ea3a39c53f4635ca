// What Ines can tell you about. The first topic whose cues a question mentions is the one she
// answers, so the narrow ones come first.
import ./mood { Feeling }
import ./voice { Script }
import ./words { Gist }

// Whose recipe a question is about. The one that she's eating is his until she has made her own.
pub type Recipe = current | fathers

pub data Topic {
  cues: Literal,
  feeling: Feeling? = none,
  is_joke: Bool = false,
  answers: Script,
  about_her_own: Script? = none,
  recipe: Recipe? = none,
}

pub fn topic_of(question: Gist) -> Topic? {
  topic = try topics.first_where(each => question.mentions(each.cues))
  if topic.recipe is not none and mentions_her_father(question) {
    Topic { ..topic, recipe: :fathers }
  } else {
    topic
  }
}

fn mentions_her_father(question: Gist) -> Bool {
  question.mentions("your father*, your dad*, abel, abels")
    or question.mentions("father*, dad*, papa, papas, pai, he, his")
      and not question.mentions("my father*, my dad*, my papa*")
}

const topics: List<Topic> = [
  Topic {
    cues: "joke*, something funny, make me laugh",
    is_joke: true,
    answers: """
      - My father has one. A man says, waiter, there's a fly in my soup. The waiter says, then it's
        not the soup that's flying, be grateful. No, wait. That's mine. I've just made it up.
      - There's a restaurant on the moon. Wonderful food, no atmosphere. I'm required by contract
        to know that one.
      """,
  },
  Topic {
    cues: "are you real, a robot, a bot, an ai, a computer, a program, are you human, real person",
    answers: """
      - Honestly? I'm a character in a small program, and I only know a few hundred words. But the
        ones that you give me, I keep exactly as you said them.
      - I'm made up, soup and all. The listening is the part I've practised.
      """,
  },
  Topic {
    cues: "what happened, burst*, spill*, explode*, how did it, how did this, how did that, pop",
    feeling: :flustered,
    answers: """
      - I was saving it for a bad day. I kept it in my sleeping bag for five months, had the bad
        day, warmed it up, and gave it one affectionate squeeze.
      - The seam went. It's rated for launch, vacuum and re-entry. It is not rated for hugging.
      """,
    about_her_own: "The tape was fine. The tape is still there. It's the pouch that left.",
  },
  Topic {
    cues: """
      can i help, can i do, should i do, should i say, do i do, catch*, grab*, need me, need help
      """,
    answers: """
      - Talk to me. If I chase them, they run. If I speak, they scatter. But if I'm listening to
        something, I go quite still, and the fan brings them to me. The longer you go on, the
        better.
      - Just tell me things. Long, rambling things. You can't bore me, I've been reading a manual
        since Tuesday.
      """,
  },
  Topic {
    cues: """
      recipe, ingredient*, secret, whats in, what is in, kind of soup, sort of soup, what soup,
      flavo*, taste*, made of, make it, make the soup
      """,
    recipe: :current,
    answers: """
      - Pumpkin, white beans, two onions cooked until they give up, olive oil, and mint at the very
        end. And one more thing, which he has never written down for anybody.
      - It's pumpkin and white bean, and exactly the colour of a life jacket. He cooks it for three
        hours and sends everyone out of the kitchen for the last ten minutes.
      """,
  },
  Topic {
    cues: "father*, dad*, papa, pai, abel, parents, cooked for you",
    feeling: :homesick,
    answers: """
      - Abel. Seventy-eight. He fixed the engines on the Setúbal ferry for forty years, and he
        thinks of this as the same job with a worse canteen.
      - He has the times of my passes taped to the fridge. He goes out in his slippers and waves a
        tea towel. Half the time it's a plane, and he says the pilot needs it too.
      - He's not a talker. When I failed my first selection he said nothing at all, and made soup.
        When I passed he said nothing at all, and made soup. It was different soup, though.
      """,
  },
  Topic {
    cues: "mother*, mum*, mom*, mama",
    feeling: :homesick,
    answers: """
      - Graça. She taught maths, and she died when I was nine. That's when my father learned to
        cook. He learned one thing, and then he kept on learning it.
      - She used to peel her fruit in one long ribbon, and hang it over the stove to dry. I have her
        hands, everybody says. I'm using them for this.
      """,
  },
  Topic {
    cues: """
      family, sister*, brother*, sibling*, kids, children, married, partner, husband, wife, single
      """,
    answers: """
      - One sister, Rita, a dentist, who is the successful one. And her boy Tomás, who is six and
        has asked me to bring him back some dark.
      - There's nobody waiting but my father, my sister and a fig tree. The fig tree writes least.
      """,
  },
  Topic {
    cues: "soup, pouch*",
    answers: """
      - It took him eleven months to get it past the food laboratory. He wore a tie to the
        tasting. They allowed him twelve pouches, and I ate eleven in the first three weeks.
      - It's what we had every Sunday, and whenever anyone was ill, or late, or had been left by
        somebody. I didn't know that other families used words.
      """,
    about_her_own: """
      This one's mine, so lower your hopes. Carrot purée, beans that I washed the chilli off, and a
      crumb of my father's orange peel. It's the right colour, and that's a start.
      """,
  },
  Topic {
    cues: "your name, who are you, who is this, whos this, yourself, how old, your age",
    answers: """
      - Ines Valente, forty-one, flight engineer. Two degrees, six years of training, and I am
        losing to a vegetable.
      - Ines. I'm from Setúbal, I mend things, and I'm three centimetres taller than at home.
      """,
  },
  Topic {
    cues: """
      come back, coming back, come home, coming home, go home, get back, how long, when do you,
      when will you, return*, landing
      """,
    feeling: :homesick,
    answers: """
      - A hundred and sixty days up, and about fifty to go. Not that I'm counting. The computer
        counts, and I check its work.
      - In the spring. They drop us in the sea, and my father's offered to come out with the ferry.
      """,
  },
  Topic {
    cues: "miss, homesick, lonely, alone",
    feeling: :homesick,
    answers: """
      - Rain. Putting a cup down and finding it there later. Hearing somebody in another room,
        doing something that has nothing to do with me.
      - I go over my own street sixteen times a day, near enough, and I can't knock. So yes, a bit.
        Less, this evening.
      """,
  },
  Topic {
    cues: "home*, you from, grow up, grew up, portug*, setubal, childhood, you live, you born",
    feeling: :homesick,
    answers: """
      - Setúbal, in Portugal, up forty-two steps from the fish market. There are dolphins in the
        river and everyone's very offhand about it.
      - A thin yellow house with the kitchen at the top. I did my homework on the ferry, back and
        forth, because the engine room was warm. I've never really liked arriving.
      """,
  },
  Topic {
    cues: "window*, view, see, earth, stars, moon, sunrise*, sunset*, outside, aurora*",
    answers: """
      - There's a thunderstorm over the Atlantic, flickering like a bad kitchen bulb. And the air,
        all of it, is one blue line about as thick as the skin on hot milk.
      - Fishing boats, at the moment. Hundreds of little green lamps, and somebody cold under every
        one of them.
      - Sunrise again. That's the eleventh today. I still look.
      """,
  },
  Topic {
    cues: "crew*, anyone else, who else, others, colleague*, friend*, mission control, commander",
    feeling: :flustered,
    answers: """
      - Three others, all asleep. Commander Okoro would be very understanding about this, which I
        couldn't bear. Yuki would ask for a sample. Piet would eat it.
      - The ground thinks I'm doing an inventory. In a sense, I am.
      """,
  },
  Topic {
    cues: "toilet*, bathroom, pee, poo*, shower*, wash*, laundry",
    feeling: :giggly,
    answers: """
      - Everyone gets there in the end. Suction, foot straps and humility. Then I recycle the water,
        so today's coffee is also tomorrow's coffee.
      - We wash with a damp cloth and optimism. There's no laundry. You wear it until it's rubbish.
      """,
  },
  Topic {
    cues: "sleep*, dream*, bed, tired",
    answers: """
      - In a bag, tied to a cupboard. Your arms float up, so the first week you keep waking to find
        a stranger's hands in front of your face.
      - I dream about stairs. Nothing happens. I just go up them, and it's wonderful.
      """,
  },
  Topic {
    cues: "scared, afraid, hot, hurt, burn*, danger*, fear*, safe, frighten*, worried, trouble",
    feeling: :flustered,
    answers: """
      - It's quite safe. I've turned the fan right down, and there's a towel over anything that
        beeps. I'm only frightened of telling my father.
      - I was scared once, outside, when the sun went down and I couldn't see my feet. I recited
        the ferry timetable until it came up again.
      """,
  },
  Topic {
    cues: """
      job, work*, astronaut*, mission, experiment*, science, what do you do, why did you,
      doing up there
      """,
    answers: """
      - I look after the water recycler. So I'm a plumber, with a very long commute. I wanted to
        know where the ferry would go if it didn't turn round.
      - Mostly I fix things, and I'm growing six radishes for a university. They have no idea which
        way is up, and they're thriving. I find that encouraging.
      """,
  },
  Topic {
    cues: """
      space, gravity, float*, weightless*, orbit*, station, up there, where are you, how high,
      how fast, cabin, ship
      """,
    answers: """
      - It's like living inside a photocopier, with the best window there is. We do eight kilometres
        a second, and it feels like standing in a corridor.
      - Nothing falls, so nothing's ever where you dropped it. But nothing's ever gone, either. It
        all turns up somewhere. I found Piet's wedding ring in a sock of mine.
      """,
  },
  Topic {
    cues: "food, eat*, hungry, cook*, dinner, breakfast, lunch, drink*, coffee, tea",
    answers: """
      - Tortillas, because they don't make crumbs, and things called by the names of food. Tonight's
        alternative was Beef, Item 4.
      - I can't cook at all. I can purify water to eleven decimal places, and then I burn it.
      """,
  },
  Topic {
    cues: """
      music, song*, sing*, book*, read*, film*, movie*, hobby, hobbies, for fun, free time, bored,
      sport*, football
      """,
    answers: """
      - I read detective stories and sing fado into the air intake, where it can't hurt anyone.
      - I follow Vitória, my football club. From up here they lose much more quietly.
      """,
  },
  Topic {
    cues: "pet, pets, dog*, cat, cats, animal*",
    answers: """
      - There's a cat called Almirante who lives on the ferry. He's crossed the river ninety
        thousand times and never once got off.
      - No pets allowed. I did get attached to a bit of fluff, but it went into the filter.
      """,
  },
  Topic {
    cues: "alien*, ufo*, mars, god, universe, meaning of life",
    answers: """
      - I don't know. It's very large, and it hasn't said anything. But then, neither does my
        father, and he's definitely there.
      - If anyone is out there watching, I do hope they didn't pick tonight.
      """,
  },
  Topic {
    cues: "colour, color, favourite, favorite",
    answers: """
      - My favourite anything is usually whichever I can't have up here. Today it's wet pavement,
        the smell and the colour both.
      """,
  },
  Topic {
    cues: """
      how are you, you ok, you okay, you alright, you all right, hows it going, how is it going,
      you feel*, whats up, your day, you doing, hear me, you there, anyone there
      """,
    answers: """
      - I'm here, I can hear you, and I have pumpkin in one eyebrow. Better than I was before you
        picked up. Nobody on the ground asks that without a form to fill in.
      - All right, I think. It's been a long week, and up here a week has a hundred sunsets in it.
      """,
  },
]
