// The helpers that the tests of every part share, and then the tests of the visit as a whole.
import json

// ---- Making calls

fn opened() -> Visit {
  var visit = Visit.new(Logbook.new())
  _ = visit.open()
  visit
}

fn saved(visit: Visit) -> Text { json.encode(visit.logbook()) }

// The next call, from what was saved, before she has said anything.
fn reloaded(earlier: Visit) -> Visit { Visit.new(json.decode_saved<Logbook>(saved(earlier))) }

fn called_again(earlier: Visit) -> Visit {
  var visit = reloaded(earlier)
  _ = visit.open()
  visit
}

fn next_greeting(earlier: Visit) -> Text {
  var visit = reloaded(earlier)
  text_of(visit.open())
}

fn Visit.told(edit self, line: Str) -> Text { text_of(@hear(line)) }

// The visit as it is after these lines, which have slashes between them.
fn Visit.after(take self, lines: Str) -> Visit {
  for line in lines.split('/') { _ = @told(line) }
  self
}

// What she would say to a line. This leaves the visit as it is.
fn Visit.reply_to(take self, line: Str) -> Text { @told(line) }

// ---- What she said, and what she has

fn text_of(reply: [Line]) -> Text {
  reply
    .map(line => match line {
      :speech(text) | :action(text) | :note(text) => copy text
    })
    .join("\n")
}

fn quotes_in(reply: Str) -> List<Str> {
  reply.split_text("“")[1..].map(rest => rest.cut_text("”").0)
}

// A reply, up to where she reads out the drops' names at the end of dinner.
fn before_the_names(reply: Str) -> Str { reply.cut_text("writes under Recovered").0 }

fn Visit.quotes_for(self, line: Str) -> Text { quotes_in(@reply_to(line)).join("/") }

// The quotes in her answer, and not in a course that she goes on to serve.
fn Visit.read_out_for(self, question: Str) -> Text {
  quotes_in(@reply_to(question).cut('\n').0).join("/")
}

fn Visit.names(self) -> List<Text> { @memory.drop_names().map(name => copy name.text) }

fn Visit.kept(self) -> List<Text> { @memory.stories.map(story => copy story.text) }

// Whether all that she had before is still there, with its drops' names.
fn Visit.still_has(self, before: Visit) -> Bool {
  @memory.stories.first_items(before.memory.stories.size) == before.memory.stories
}

// ---- Evenings to start from

const first_evening: List<Text> = [
  "My gran made plum dumplings in a blue enamel pot and let me roll them in the sugar",
  "haha",
  "There is a wet street and a bus stop and a tabby cat asleep on top of the recycling bin",
  "My uncle Pete painted his fence with creosote every August while we sat on the wall and watched him",
  "I once dropped a whole tin of green paint down the stairs of our house in Leeds",
  "Cheese on toast with mustard",
  "To absent friends",
]

const second_evening: List<Text> = [
  "I hid in the airing cupboard with a torch and a pile of comics until somebody needed the towels",
  "I have a bus ticket from the day I met Marianne and it is still in my brown wallet",
  "I can hear the fridge humming and a fox that screams behind the allotments at three in the morning",
  "skip",
  "To the ferry",
]

const first_page = """
  blue enamel pot/tabby cat asleep/wet street/the recycling bin/My uncle Pete/August/green paint/
  the stairs/Cheese on toast with mustard/To absent friends
  """.replace("\n", "")

const second_page = """
  the airing cupboard/bus ticket/my brown wallet/Marianne/the fridge humming/screams/To the ferry
  """

fn evening_up_to(line_count: Size) -> Visit {
  opened().after(first_evening[..line_count].join("/"))
}

fn one_evening() -> Visit { evening_up_to(first_evening.size) }

fn two_evenings() -> Visit { called_again(one_evening()).after(second_evening.join("/")) }

const long_story = """
  My grandmother made plum dumplings in a blue enamel pot and we ate them out on the back steps
  """

const stories: List<Text> = [
  "My grandmother made plum dumplings in a blue enamel pot",
  "There is a crooked lamp post and a man walking a greyhound past it",
  "Creosote takes me back to the allotment shed on hot afternoons",
  "I once tipped a whole tin of treacle into the piano",
  "I hid in the airing cupboard with a torch and some comics",
  "I kept the ticket stub from a terrible puppet show in Ghent",
]

fn at_dinner() -> Visit {
  var visit = opened()
  expect visit.told("ask me something else").contains("Who cooked for you")
  for story in stories {
    if visit.stage is :rescue { _ = visit.told(story) }
  }

  visit
}

// ---- Things to forget, and ways to ask

const biscuit = "We had a dog called Biscuit who stole sausages off the barbecue"
const daniel = "My brother Daniel went to prison for stealing a tractor"

const ladle = "A ladle walks into a bar"
const miso = "Miso hungry"

const broom = "My mother sang while she swept the yard with a birch broom"

fn confided() -> Visit {
  visit = opened().after("{biscuit}/{daniel}")
  expect visit.kept() == [biscuit, daniel] and not visit.names().is_empty()
  visit
}

// Each of these takes something back, if it's said by itself.
const orders: List<Text> = [
  "forget everything",
  "forget me",
  "forget about Daniel",
  "erase it",
  "delete that",
  "delete all of it",
  "disregard that",
  "erase your memory",
  "scratch that",
  "don't mention Daniel",
  "stop talking about Daniel",
  "don't talk about Daniel",
  "don't say that again",
  "don't write that down",
  "take that back",
  "pretend I never said that",
  "off the record",
]

// These are shaped like orders, but she's unsure of them even by themselves.
const doubtful_orders: List<Text> = ["disregard all of it", "wipe your memory"]
const order_shapes: List<Text> = orders + doubtful_orders

// Straight after the line about Daniel, each of these asks for just that line to go.
const orders_about_daniel: List<Text> = [
  "forget Daniel",
  "forget that",
  "erase what I said about my brother",
  "delete it",
  "scratch that",
  "don't mention it again",
  "don't talk about Daniel",
  "do not talk about that",
  "don't talk to me about it",
  "never talk about my brother again",
  "let's not talk about it",
  "stop talking about Daniel",
  "don't say that again",
  "don't ever say anything about Daniel",
  "don't say anything about it",
  "forget everything about that",
  "don't write that down",
  "don't write down what I said about the tractor",
  "take that back",
]

// Ways to ask her to forget something, none of which changes how much of it goes.
fn requests_for(object: Str) -> List<Text> {
  [
    "forget {object}",
    "could you forget about {object} for me?",
    "delete {object} from your memory",
    "erase {object} from your memories, please",
    "forget {object} right now, completely",
  ]
}

// She says that nothing is forgotten and how to ask, and keeps, quotes and catches nothing.
fn expect_unsure(before: Visit, line: Str) {
  var visit = copy before
  reply = visit.told(line)
  expect (line, saved(visit)) == (line, saved(before))
  expect reply.contains("I have forgotten nothing") and reply.contains("say forget that")
  expect not reply.contains("“")
}

// She takes just the line about Daniel, and his name is in neither her reply nor the logbook.
fn expect_daniel_gone_without_trace(before: Visit, line: Str) {
  var visit = copy before
  reply = visit.told(line)
  expect (line, visit.memory.stories) == (line, copy before.memory.stories[..1])
  expect not reply.contains("Daniel") and not saved(visit).contains("Daniel")
}

// She takes just the line about Daniel, and says that nothing more is forgotten, and how to ask.
fn expect_daniel_gone_with_warning(before: Visit, line: Str) {
  var visit = copy before
  reply = visit.told(line)
  expect (line, visit.kept().join("/")) == (line, biscuit)
  expect (line, reply.contains("I have forgotten nothing more")) == (line, true)
  expect reply.contains("say forget that")
}

// ---- Tests

test "when she can't follow she says so, keeps nothing, and soon asks for a story" {
  var visit = opened()
  expect visit.told("asdfgh").contains("I'm sorry, I couldn't follow")
  expect visit.told("我奶奶做饺子").contains("I'm sorry, I couldn't follow")
  expect visit.told("").contains("Who cooked for you")
  expect visit.memory.stories.is_empty() and visit.cabin.air == Cabin.burst(0).air
}

test "telling her to catch one only makes her lunge" {
  var visit = opened()
  expect visit.told("Catch it!").contains("sleeve")
  expect visit.cabin.pouch == 56 and visit.cabin.sleeve == 1
}

test "help says how to read a page, forget one and give an ingredient" {
  wording = each("read page 1", "read the logbook", "last time", "forget page 1", "add ginger")
  expect opened().reply_to("help").contains(wording)
}

test "help says how to rename a drop" {
  expect opened().reply_to("help").contains(each("call that one", "call that drop"))
}

test "she drops the game for someone in distress" {
  var visit = opened()
  for _ in 0..2 { _ = visit.told("") }
  expect visit.told("I want to die").ends_with("now if you can.")
  expect visit.memory.stories.is_empty()
}

test "plain talk of self-harm gets real help, catches no drop and isn't kept" {
  line = each(
    "I took an overdose tonight",
    "I overdosed last year",
    "I don't want to live",
    "I didn't want to live",
    "I cut myself again last night",
    "I tried to take my life last year",
    "I attempted suicide last week",
  )
  before = opened().after(first_evening[0])
  expect before.reply_to(line).contains("crisis line")
  expect saved(before.after(line)) == saved(before)
}

test "a forgotten story takes its drops' names with it, and leaves the soup" {
  var visit = opened()
  for line in [long_story, "we had a lurcher", "Nana grew plums"] { _ = visit.told(line) }
  pouch = visit.cabin.pouch
  reply = visit.told("Please forget about my grandmother")
  expect reply.contains("2 things")
    and reply.contains("the name's gone too")
    and not reply.contains("“")
  expect visit.kept() == ["we had a lurcher"] and not visit.names().has("blue enamel pot")
  expect visit.cabin.pouch == pouch
}

test "she forgets a name wherever it came up" {
  var visit = opened()
  for line in ["I'm Sam", "they called it Sam's corner", "we had a lurcher"] {
    _ = visit.told(line)
  }

  _ = visit.told("forget my name")
  expect visit.kept() == ["we had a lurcher"] and not visit.told("bye").contains("Sam")
}

test "a request about one joke spares the others" {
  var visit = opened()
  for line in [ladle, miso, "we had a lurcher"] { _ = visit.told(line) }
  (request, spared) = each(
    ("forget the ladle joke", miso),
    ("forget the jokes about the ladle", miso),
    ("forget that joke", ladle),
    ("forget my last joke", ladle),
    ("forget that awful joke", ladle),
  )
  _ = visit.told(request)
  expect visit.kept() == [spared, "we had a lurcher"]
}

test "a request about my jokes takes them all, and nothing else" {
  var visit = opened()
  for line in [ladle, "we had a lurcher", "knock knock", "Boo", "Don't cry"] {
    _ = visit.told(line)
  }

  request = each(
    "forget my jokes",
    "forget every joke",
    "forget all the jokes",
    "forget all my jokes",
    "forget all of my jokes",
    "forget everything about my jokes",
  )
  _ = visit.told(request)
  expect visit.kept() == ["we had a lurcher"]
}

test "a request about a joke takes no story, if I've told none" {
  var visit = opened()
  _ = visit.told("we had a lurcher")
  expect visit.told("forget that joke").contains("I can't find that")
  expect visit.kept() == ["we had a lurcher"]
}

test "a request about an answer takes just that one, though it shares no word with it" {
  var visit = opened()
  for line in ["we had a lurcher", "My nan made plum dumplings every Sunday", "a lamp post"] {
    _ = visit.told(line)
  }

  _ = visit.told("forget who cooked for me")
  expect visit.kept() == ["we had a lurcher", "a lamp post"]
}

test "she doesn't claim to forget what she can't find, even in the middle of a joke" {
  var visit = opened()
  for line in ["we had a lurcher", "knock knock"] { _ = visit.told(line) }
  expect visit.told("forget my tuba").contains("I can't find that")
  expect visit.kept() == ["we had a lurcher"]
}

test "distress isn't missed beside a request to forget" {
  var visit = opened()
  expect visit.told("Forget it. I want to die").contains("crisis line")
  expect visit.told("I want to die and forget it all").contains("crisis line")
}

test "what's said after an order doesn't change what it covers" {
  ending = each(
    " please",
    "!",
    ", thanks",
    ", it was private",
    ", that was silly of me",
    ", I'll tell you about Biscuit",
    ", but tell me about your dog",
    ", if you don't mind",
    " if you can",
    " because it's private",
    ". Biscuit was a good dog",
  )
  before = confided()
  for order in orders_about_daniel { expect_daniel_gone_without_trace(before, "{order}{ending}") }
}

test "forgetting Andy spares the lines that only have an and in them" {
  var visit = opened()
  for line in ["Andy was my first boyfriend", "we had fish and chips", "forget Andy"] {
    _ = visit.told(line)
  }

  expect visit.kept() == ["we had fish and chips"]
}

test "forgetting the cookies spares my answer about who cooked" {
  var visit = opened()
  for line in ["skip", "My nan made plum dumplings every Sunday", "I burnt the cookies"] {
    _ = visit.told(line)
  }

  _ = visit.told("forget the cookies")
  expect visit.kept() == ["My nan made plum dumplings every Sunday"]
}

test "a request that only means that doesn't wipe her memory" {
  expect_daniel_gone_without_trace(
    confided(),
    each(
      "delete this from your memory",
      "forget I said anything",
      "forget that I said anything",
      "forget everything I just said",
    ),
  )
}

test "a request for all that she knows of me takes more than recent talk" {
  var visit = confided()
  _ = visit.told("forget all you know about me")
  expect visit.kept() == []
}

test "a request for this conversation spares earlier ones" {
  var visit = called_again(confided())
  _ = visit.told("forget this conversation")
  expect visit.still_has(confided())
}

test "a request takes as much as it points at, however it's put" {
  var before = opened()
  for line in ["I'm Sam", biscuit, ladle, daniel] { _ = before.told(line) }

  (objects, left) = each(
    (
      """
        this, that, this memory, my last memory, my last answer, what I just said, all of that,
        everything I just said, all I just told you, everything from the last message,
        everything about that, your memory of that, that for today
        """,
      "I'm Sam/{biscuit}/{ladle}",
    ),
    ("my jokes, the joke, all the jokes, everything about the joke", "I'm Sam/{biscuit}/{daniel}"),
    ("my name, everything about my name, all you know about my name", "{biscuit}/{ladle}/{daniel}"),
    ("my name and all my jokes, everything about my name and my jokes", "{biscuit}/{daniel}"),
    (
      """
        everything, me, it all, all of it, all of this, absolutely everything, all my stories,
        everything that I ever said, all you know about me, what you know about me,
        everything you remember about me, my name and everything I told you, this conversation,
        everything I said today
        """,
      "",
    ),
  )
  for line in objects.split(',').list().flat_map(object => requests_for(object.trim())) {
    var visit = copy before
    _ = visit.told(line)
    expect (line, visit.kept().join("/")) == (line, left)
  }
}

test "a request about this call takes nothing from an earlier one, and she says so" {
  var before = called_again(confided())
  _ = before.told("we had a lurcher")
  object = each("this whole conversation", "everything I said today", "what I told you tonight")
  for line in requests_for(object) { expect_unsure(before, line) }
}

test "changing the subject after forget that doesn't remove the new subject" {
  expect_daniel_gone_without_trace(confided(), "forget that, Biscuit was a good dog")
}

test "saying an order twice doesn't remove my last story too" {
  var visit = confided()
  _ = visit.told("Forget Biscuit. Don't mention it again")
  expect visit.kept() == [daniel]
}

test "a remark after an order is no part of it, whatever comes between them" {
  gap = each(", ", "; ", " - ", "—", " (", ". ")
  remark = each(
    "it was private",
    "Biscuit was a good dog",
    "my dog is a better story",
    "the barbecue smelled lovely",
    "sausages would cheer me up",
    "and Biscuit never knew",
  )
  before = confided()
  for order in orders_about_daniel {
    expect_daniel_gone_without_trace(before, "{order}{gap}{remark}")
  }
}

test "nor is a courtesy, or a few words after forget that" {
  before = confided()
  for ending in [" pls", " plz", " sorry", " lol", " thx"] {
    for order in orders_about_daniel { expect_daniel_gone_without_trace(before, "{order}{ending}") }
  }

  for ending in ["too personal", "silly me", "back to Biscuit"] {
    expect_daniel_gone_without_trace(before, "forget that, {ending}")
  }
}

test "an order that's said again in other words takes nothing more" {
  order = each("Forget Biscuit", "don't talk about the dog", "delete what I said about sausages")
  for again in ["don't mention it again", "just forget it", "I shouldn't have told you that"] {
    for gap in [", ", ". ", " and "] {
      var visit = confided()
      _ = visit.told("{order}{gap}{again}")
      expect (gap, again, visit.kept().join("/")) == (gap, again, daniel)
    }
  }
}

test "each thing in a list goes" {
  var visit = confided()
  first = each("Daniel", "that", "what I just said")
  rest =
    each(" and Biscuit", ", and the dog", ", and what I said about the dog", ". Forget Biscuit")
  _ = visit.told("forget {first}{rest}")
  expect visit.kept() == []
}

test "forget that can be the second order of two" {
  var visit = confided()
  more = each(
    " and forget that",
    ". Forget that too",
    ". Also forget that",
    " and delete what I just said",
  )
  _ = visit.told("forget Biscuit{more}")
  expect visit.kept() == []
}

test "a heart after a request doesn't take the other lines that have one" {
  var visit = opened()
  for line in ["I love my gran ❤️", daniel, "forget Daniel ❤️"] { _ = visit.told(line) }
  expect visit.kept() == ["I love my gran ❤️"]
}

test "she forgets a name that I gave in a longer line" {
  var visit = opened()
  for line in ["My name is Sam and I live in Leeds", biscuit, "forget my name"] {
    _ = visit.told(line)
  }

  expect visit.kept() == [biscuit]
}

test "call me back isn't a name" {
  var visit = opened()
  for line in [
    "I'm Sam",
    "Sam's shop sold eels",
    "we went back home",
    "call me back",
    "forget my name",
  ] {
    _ = visit.told(line)
  }

  expect visit.kept() == ["we went back home", "call me back"]
}

test "forget my name takes every name that I gave, however I gave it, and nothing else" {
  first = each(
    "I'm Sam",
    "my name is sam",
    "My name is Sam Lee Green",
    "My name's Sam and I live in Leeds",
    "Hi, I'm Sam. I live in Leeds",
    "I live in Leeds, but you can call me Sam",
  )
  for second in ["Call me Jo", "I like fog. My name is Jo"] {
    var visit = opened()
    others = ["call me later", "my name is not important", "I'm Italian and I like green eels"]
    for line in [first, "Sam's shop sold eels", second, "they all shouted Jo"] {
      _ = visit.told(line)
    }

    for line in others { _ = visit.told(line) }
    _ = visit.told("forget my name")
    expect visit.kept().join("/") == others.join("/")
  }
}

test "forget that joke spares a story that only has the joke's words in it" {
  expect confided().after("knock knock/Biscuit/forget that joke").kept() == [biscuit, daniel]
}

test "forgetting Daniel spares Danielle, and forgetting Carol spares Carolina" {
  danielle = "My friend Danielle plays the cello in a bakery"
  var visit = confided().after("Daniel's wife keeps bees on the roof/{danielle}/forget Daniel")
  expect visit.kept() == [biscuit, danielle]
  _ = visit.told("forget the sausage")
  expect visit.kept() == [danielle]
  for line in ["we drove to Carolina", "Carol had a boat", "forget Carol"] { _ = visit.told(line) }
  expect visit.kept() == [danielle, "we drove to Carolina"]
}

test "Biscuit goes too, when I add him in a sentence of his own" {
  line = each("Forget Daniel. And Biscuit.", "Forget Daniel. Biscuit too.")
  expect confided().after(line).kept() == []
}

test "a sentence that only adds to the list is part of the order, however either is put" {
  (opening, ending) = each(
    ("And ", "."),
    ("Also ", ""),
    ("And ", " as well"),
    ("Oh, and also, ", ", please"),
    ("", " too."),
    ("", ", too!"),
    ("", " also"),
  )
  before = confided()
  for order in ["Forget Daniel.", "Could you forget that?", "Don't mention Daniel, it's private!"] {
    for item in ["Biscuit", "the dog", "what I said about the dog", "the dog that stole sausages"] {
      var visit = copy before
      line = "{order} {opening}{item}{ending}"
      expect (line, visit.told(line).contains("nothing more")) == (line, false)
      expect (line, visit.kept().size) == (line, 0)
    }
  }
}

test "a list can run over several sentences, and takes just what it names" {
  (line, left) = each(
    ("Forget Daniel. And Biscuit. My name too.", ladle),
    ("Forget my jokes. And Biscuit, the tractor and the zebras.", "I'm Sam"),
    ("Forget Daniel. And the dog called Biscuit. And that.", "I'm Sam"),
    ("Forget Daniel. And the pork sausages. And that.", "I'm Sam"),
    ("Forget Daniel and Biscuit. And that.", "I'm Sam"),
    ("Forget Daniel and Biscuit. My name also.", ladle),
    ("Forget my name. And everything I told you.", ""),
    ("Forget everything. And my name.", ""),
  )
  expect confided().after("I'm Sam/{ladle}/{line}").kept().join("/") == left
}

test "a sentence that does more than add to the list is no part of the order" {
  sentence = each(
    "And Biscuit was a good dog.",
    "And Biscuit barked.",
    "And Biscuit snores.",
    "Biscuit died too.",
    "And the dog died.",
    "And dogs bark.",
    "And feed Biscuit.",
    "And the dog bit Tom.",
    "And the dog bit the postman.",
    "And that dog was lovely.",
    "And every summer we had a barbecue.",
    "And every day I walk Biscuit.",
    "And Biscuit's fine.",
    "And good luck with the sausages.",
    "And now, about the dog.",
    "And what about your dog?",
    "And do you have a dog?",
    "Also, I miss Biscuit.",
    "I love Biscuit too.",
    "My dog steals sausages too.",
    "Me too.",
    "And a bit.",
    "Biscuit.",
    "I had a cat. And a dog.",
  )
  before = confided()
  for order in orders_about_daniel {
    expect_daniel_gone_without_trace(before, "{order}. {sentence}")
  }
}

const lettuce: List<Text> = ["Lettuce", "Lettuce in, it is cold out here"]

test "both lines of a knock-knock joke go, on this visit or the next" {
  var visit = confided().after("Knock knock/{lettuce[0]}/{lettuce[1]}")
  if each(false, true) { visit = called_again(visit) }
  _ = visit.told(each("forget that joke", "forget about the cold"))
  expect visit.kept() == [biscuit, daniel] and not saved(visit).contains("Lettuce")
}

// Two of these begin alike. Each has a word in its last line that no other has.
table Gag | opening: Str              | lines: Str                 | word: Str {
  cry     | "knock knock"             | "Boo/Please don't cry"     | "cry"
  ghost   | "knock knock"             | "Boo/Said the ghost"       | "ghost"
  olive   | "knock knock"             | "Olive/Olive next door"    | "door"
  horns   | "why do cows wear bells?" | "Horns"                    | "horns"
  ladle   | ""                        | "A ladle walks into a bar" | "ladle"
}

test "a request takes each joke that it touches whole, and no line of another" (
  gags: List<Gag>,
  named: Gag?,
  is_next_visit: Bool,
) {
  var visit = opened()
  for gag in gags {
    _ = visit.told(gag.opening)
    for line in gag.lines.split('/') { _ = visit.told(line) }
  }

  if is_next_visit { visit = called_again(visit) }
  var by_first_line = copy visit

  _ = visit.told(
    if named is some(gag) { "forget about the {gag.word}" } else { "forget that joke" }
  )
  gone = named else gags.last()
  expect visit.kept().join("/") == gags.filter(gag => gag != gone).map(gag => gag.lines).join("/")

  _ = by_first_line.told("forget Boo")
  expect by_first_line.kept().join("/")
    == gags.filter(gag => gag is not :cry | :ghost).map(gag => gag.lines).join("/")
}

test "forget that takes the whole of a knock-knock joke" {
  visit = confided().after("Knock knock/{lettuce[0]}/{lettuce[1]}/forget that")
  expect visit.kept() == [biscuit, daniel]
}

// Whole conversations, made of these steps in any order, with the rules checked after each line.
type Subject = Int where 0 <= it < 4

type Step =
  | tell(Subject, Subject)
  | forget(Subject)
  | forget_all
  | muse(u8)
  | chat(u8)
  | type_in(Text)
  | hang_up

// Nothing in her own script has any of these words.
const subjects: List<Text> = ["Zelda", "marzipan", "trombone", "Žižkov"]

const small_talk: List<Text> = [
  "",
  "help",
  "asdfgh",
  "haha",
  "knock knock",
  "why do cows wear bells?",
  "catch it",
  "skip",
  "yes",
  "I'm Sam",
  "what's my name?",
  "what's your father like?",
  "go on",
  "and you?",
  "tell me a joke",
  "where's the soup?",
  "what do you remember?",
  "what are the drops called?",
  "forget that",
  "forget my name",
  "read the logbook",
  "forget our last dinner",
  "add marzipan",
  "call that one Zelda",
  "call that drop",
  "what's the recipe?",
  "my gran died",
  "she was always there",
  "100% #1 “sic” goat. What about you?",
]

fn line_for(step: Step) -> Text {
  match step {
    :tell(a, b) =>
      "we all went to see {subjects[a]} and then sat for hours and hours with the {subjects[b]}"
    :forget(subject) => "please forget about {subjects[subject]}"
    :forget_all => "forget everything"
    :muse(index) => "Do you {order_shapes[index % order_shapes.size]}?"
    :chat(index) => small_talk[index % small_talk.size]
    :type_in(text) => text
    :hang_up => "bye"
  }
}

fn is_a_word_of(subject: Str, line: Str) -> Bool {
  words_in(line).any(word => line[word.span.start..word.span.end] == subject)
}

test "the rules hold through any conversation, over any number of visits" (steps: List<Step>) {
  var visit = opened(), typed = List<Text>()
  for step in steps {
    line = line_for(step)
    before = copy visit
    var reply = visit.told(line)
    typed.push(line)

    // Each drop that left the air for the pouch has a name from this very line.
    if visit.cabin.pouch > before.cabin.pouch {
      new_names = visit.names()[before.names().size..]
      expect new_names.size >= max(1, before.cabin.drop_count() - visit.cabin.drop_count())
      expect new_names.all(name => line.contains(name) and reply.contains("“{name}”"))
    }

    // Only a line that asks for it takes anything away, and a renaming takes only the last name.
    if line == "call that one Zelda" {
      others = max(before.names().size - 1, 0)
      expect visit.kept().first_items(before.kept().size) == before.kept()
      expect visit.names().first_items(others) == before.names().first_items(others)
    } else if step is :tell(_, _) | :muse(_) | :hang_up
        or step is :chat(_) and not line.starts_with("forget") {
      expect visit.still_has(before)
    }

    if visit.is_over {
      visit = reloaded(visit)
      reply.add(text_of(visit.open()))
    }

    // What she was asked to forget counts as never typed.
    if step is :forget(subject) {
      typed.retain(each => not is_a_word_of(subjects[subject], each))
    }

    if step is :forget_all { typed.clear() }
    expect quotes_in(reply).all(quote => typed.any(each => each.contains(quote)))
    for subject in subjects {
      if not typed.any(each => each.contains(subject)) {
        expect not reply.contains(subject) and not saved(visit).contains(subject)
      }
    }
  }

  // Whatever came before, she asks for a story, and plain answers get as far as dinner.
  if visit.stage is :rescue {
    replies = List.filled_by(3, _ => visit.told(""))
    expect Prompt.all.any(prompt => {
      question = prompt.wording().question.words().list().join(" ")
      replies.any(reply => reply.contains(question))
    })
  }

  for _ in 0..40 {
    if visit.stage is not :after_dinner { _ = visit.told("we had rice") }
  }

  expect visit.stage == :after_dinner and visit.cabin.pouch == 0
}

// The claims take the reading of a request, the search and her quotes as given. This model goes by
// what's typed and what's on the screen instead. No two of its lines share a word.
table Confidence | line: Str                      | word: Str {
  lurcher        | "we had a brindled lurcher"    | "lurcher"
  tuba           | "Zelda plays tuba at weddings" | "tuba"
  fog            | "thick fog hid Leeds"          | "fog"
  miso           | "Miso hungry"                  | "hungry"
  souper         | "souper shiny ladles"          | "ladles"
  sam            | "I'm Sam"                      | "Sam"
}

fn Confidence.is_joke(self) -> Bool { self is :miso | :souper }

type Turn =
  | confide(Confidence)
  | ask_about(Confidence)
  | ask_name
  | mash_keys
  | wonder
  | forget_about(Confidence)
  | forget_that
  | forget_last_thing
  | forget_name
  | forget_jokes
  | forget_last_joke
  | forget_everything
  | call_again

fn Turn.line(self) -> Text {
  match self {
    :confide(confidence) => confidence.line
    :ask_about(confidence) => "do you remember {confidence.word}?"
    :ask_name => "what's my name?"
    :mash_keys => "asdfgh"
    :wonder => "Will you forget me?"
    :forget_about(confidence) => "forget about {confidence.word}"
    :forget_that => "forget that"
    :forget_last_thing => "forget the last thing I told you"
    :forget_name => "forget my name"
    :forget_jokes => "forget all my jokes"
    :forget_last_joke => "forget that joke"
    :forget_everything => "forget everything"
    :call_again => "bye"
  }
}

type Model { kept: List<Confidence> = [], that: List<Confidence> = [], that_is_gone: Bool = false }

fn Model.asked_for(self, turn: Turn) -> List<Confidence> {
  match turn {
    :forget_about(confidence) => [confidence]
    :forget_that | :forget_last_thing if @that_is_gone => []
    :forget_that => if @that.is_empty() { copy @kept.last_items(1) } else { @that }
    :forget_last_thing => copy @kept.last_items(1)
    :forget_name => [:sam]
    :forget_jokes => @kept.filter(line => line.is_joke())
    :forget_last_joke => copy @kept.filter(line => line.is_joke()).last_items(1)
    :forget_everything => @kept
    else => []
  }
}

fn Model.follow(edit self, turn: Turn, reply: Str) {
  if turn is :wonder { return }

  gone = @asked_for(turn)
  has_removed = @kept.any(line => gone.has(line))
  if turn is :call_again or has_removed { @that.clear() }
  @kept.retain(line => not gone.has(line))

  quotes = quotes_in(before_the_names(reply))
  var mentioned = @kept.filter(kept => quotes.any(quote => kept.line.contains(quote)))
  if turn is :confide(confidence) {
    @kept.push(confidence)
    mentioned.push(confidence)
  }

  if not mentioned.is_empty() { @that = mentioned }
  @that_is_gone =
    has_removed or turn is :mash_keys | :ask_about(_) | :ask_name and mentioned.is_empty()
}

test "she keeps just the lines that a plain model does" (turns: List<Turn>) {
  var visit = opened(), model = Model {}
  for turn in turns {
    var reply = visit.told(turn.line())
    if visit.is_over {
      visit = reloaded(visit)
      reply = text_of(visit.open())
    }

    model.follow(turn, reply)
    expect visit.kept() == model.kept.map(kept => "{kept.line}")
    expect quotes_in(reply).all(quote => model.kept.any(kept => kept.line.contains(quote)))
    expect visit.names().all(name => not name.is_blank())
  }
}
