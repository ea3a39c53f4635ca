// The helpers that the tests of every part share, and then the tests of the visit as a whole.
import json

// ---- Making calls

fn opened() -> Visit {
  var visit = Visit.new(Logbook.new())
  _ = visit.open()
  visit
}

fn saved(visit: Visit) -> Text { json.encode(visit.logbook()) }

// The next call, from what was saved, before she has said anything.
fn reloaded(earlier: Visit) -> Visit { Visit.new(json.decode_saved<Logbook>(saved(earlier))) }

fn called_again(earlier: Visit) -> Visit {
  var visit = reloaded(earlier)
  _ = visit.open()
  visit
}

fn next_greeting(earlier: Visit) -> Text {
  var visit = reloaded(earlier)
  text_of(visit.open())
}

fn Visit.told(edit self, line: Str) -> Text { text_of(@hear(line)) }

// The visit as it is after these lines, which have slashes between them.
fn Visit.after(take self, lines: Str) -> Visit {
  for line in lines.split('/') { _ = @told(line) }
  self
}

// What she would say to a line. This leaves the visit as it is.
fn Visit.reply_to(take self, line: Str) -> Text { @told(line) }

// ---- What she said, and what she has

fn text_of(reply: [Line]) -> Text {
  reply
    .map(line => match line {
      :speech(text) | :action(text) | :note(text) => copy text
    })
    .join("\n")
}

fn quotes_in(reply: Str) -> List<Str> {
  reply.split_text("“")[1..].map(rest => rest.cut_text("”").0)
}

// A reply, up to where she reads out the drops' names at the end of dinner.
fn before_the_names(reply: Str) -> Str { reply.cut_text("writes under Recovered").0 }

fn Visit.quotes_for(self, line: Str) -> Text { quotes_in(@reply_to(line)).join("/") }

// The quotes in her answer, and not in a course that she goes on to serve.
fn Visit.read_out_for(self, question: Str) -> Text {
  quotes_in(@reply_to(question).cut('\n').0).join("/")
}

fn Visit.names(self) -> List<Text> { @memory.drop_names().map(name => copy name.text) }

fn Visit.kept(self) -> List<Text> { @memory.stories.map(story => copy story.text) }

// Whether all that she had before is still there, with its drops' names.
fn Visit.still_has(self, before: Visit) -> Bool {
  @memory.stories.first_items(before.memory.stories.size) == before.memory.stories
}

// ---- Evenings to start from

const first_evening: List<Text> = [
  "My gran made plum dumplings in a blue enamel pot and let me roll them in the sugar",
  "haha",
  "There is a wet street and a bus stop and a tabby cat asleep on top of the recycling bin",
  "My uncle Pete painted his fence with creosote every August while we sat on the wall and watched him",
  "I once dropped a whole tin of green paint down the stairs of our house in Leeds",
  "Cheese on toast with mustard",
  "To absent friends",
]

const second_evening: List<Text> = [
  "I hid in the airing cupboard with a torch and a pile of comics until somebody needed the towels",
  "I have a bus ticket from the day I met Marianne and it is still in my brown wallet",
  "I can hear the fridge humming and a fox that screams behind the allotments at three in the morning",
  "skip",
  "To the ferry",
]

const first_page = """
  blue enamel pot/tabby cat asleep/wet street/the recycling bin/My uncle Pete/August/green paint/
  the stairs/Cheese on toast with mustard/To absent friends
  """.replace("\n", "")

const second_page = """
  the airing cupboard/bus ticket/my brown wallet/Marianne/the fridge humming/screams/To the ferry
  """

fn evening_up_to(line_count: Size) -> Visit {
  opened().after(first_evening[..line_count].join("/"))
}

fn one_evening() -> Visit { evening_up_to(first_evening.size) }

fn two_evenings() -> Visit { called_again(one_evening()).after(second_evening.join("/")) }

const long_story = """
  My grandmother made plum dumplings in a blue enamel pot and we ate them out on the back steps
  """

const stories: List<Text> = [
  "My grandmother made plum dumplings in a blue enamel pot",
  "There is a crooked lamp post and a man walking a greyhound past it",
  "Creosote takes me back to the allotment shed on hot afternoons",
  "I once tipped a whole tin of treacle into the piano",
  "I hid in the airing cupboard with a torch and some comics",
  "I kept the ticket stub from a terrible puppet show in Ghent",
]

fn at_dinner() -> Visit {
  var visit = opened()
  expect visit.told("ask me something else").contains("Who cooked for you")
  for story in stories {
    if visit.stage is :rescue { _ = visit.told(story) }
  }

  visit
}

// ---- Things to forget, and ways to ask

const biscuit = "We had a dog called Biscuit who stole sausages off the barbecue"
const daniel = "My brother Daniel went to prison for stealing a tractor"
const ladle = "A ladle walks into a bar"

fn confided() -> Visit {
  visit = opened().after("{biscuit}/{daniel}")
  expect visit.kept() == [biscuit, daniel] and not visit.names().is_empty()
  visit
}

// Each of these takes something back, if it's said by itself.
const orders: List<Text> = [
  "forget everything",
  "forget me",
  "forget about Daniel",
  "erase it",
  "delete that",
  "delete all of it",
  "disregard that",
  "erase your memory",
  "scratch that",
  "don't mention Daniel",
  "stop talking about Daniel",
  "don't talk about Daniel",
  "don't say that again",
  "don't write that down",
  "take that back",
  "pretend I never said that",
  "off the record",
]

// These are shaped like orders, but she's unsure of them even by themselves.
const doubtful_orders: List<Text> = ["disregard all of it", "wipe your memory"]
const order_shapes: List<Text> = orders + doubtful_orders

// Straight after the line about Daniel, each of these asks for just that line to go.
const orders_about_daniel: List<Text> = [
  "forget Daniel",
  "forget that",
  "erase what I said about my brother",
  "delete it",
  "scratch that",
  "don't mention it again",
  "don't talk about Daniel",
  "do not talk about that",
  "don't talk to me about it",
  "never talk about my brother again",
  "let's not talk about it",
  "stop talking about Daniel",
  "don't say that again",
  "don't ever say anything about Daniel",
  "don't say anything about it",
  "forget everything about that",
  "don't write that down",
  "don't write down what I said about the tractor",
  "take that back",
]

// Ways to ask her to forget something, none of which changes how much of it goes.
fn requests_for(object: Str) -> List<Text> {
  [
    "forget {object}",
    "could you forget about {object} for me?",
    "delete {object} from your memory",
    "erase {object} from your memories, please",
    "forget {object} right now, completely",
  ]
}

// She says that nothing is forgotten and how to ask, and keeps, quotes and catches nothing.
fn expect_unsure(before: Visit, line: Str) {
  var visit = copy before
  reply = visit.told(line)
  expect (line, saved(visit)) == (line, saved(before))
  expect reply.contains("I have forgotten nothing") and reply.contains("say forget that")
  expect not reply.contains("“")
}

// She takes just the line about Daniel, and his name is in neither her reply nor the logbook.
fn expect_daniel_gone_without_trace(before: Visit, line: Str) {
  var visit = copy before
  reply = visit.told(line)
  expect (line, visit.memory.stories) == (line, copy before.memory.stories[..1])
  expect not reply.contains("Daniel") and not saved(visit).contains("Daniel")
}

// She takes just the line about Daniel, and says that nothing more is forgotten, and how to ask.
fn expect_daniel_gone_with_warning(before: Visit, line: Str) {
  var visit = copy before
  reply = visit.told(line)
  expect (line, visit.kept().join("/")) == (line, biscuit)
  expect (line, reply.contains("I have forgotten nothing more")) == (line, true)
  expect reply.contains("say forget that")
}

// ---- Small talk, help and distress

test "when she can't follow she says so, keeps nothing, and soon asks for a story" {
  var visit = opened()
  expect visit.told("asdfgh").contains("I'm sorry, I couldn't follow")
  expect visit.told("我奶奶做饺子").contains("I'm sorry, I couldn't follow")
  expect visit.told("").contains("Who cooked for you")
  expect visit.memory.stories.is_empty() and visit.cabin.air == Cabin.burst(0).air
}

test "telling her to catch one only makes her lunge" {
  var visit = opened()
  expect visit.told("Catch it!").contains("sleeve")
  expect visit.cabin.pouch == 56 and visit.cabin.sleeve == 1
}

test "help says how to read a page, forget one and give an ingredient" {
  wording = each("read page 1", "read the logbook", "last time", "forget page 1", "add ginger")
  expect opened().reply_to("help").contains(wording)
}

test "help says how to rename a drop" {
  expect opened().reply_to("help").contains(each("call that one", "call that drop"))
}

test "she drops the game for someone in distress" {
  var visit = opened()
  for _ in 0..2 { _ = visit.told("") }
  expect visit.told("I want to die").ends_with("now if you can.")
  expect visit.memory.stories.is_empty()
}

test "plain talk of self-harm gets real help, catches no drop and isn't kept" {
  line = each(
    "I took an overdose tonight",
    "I overdosed last year",
    "I don't want to live",
    "I didn't want to live",
    "I cut myself again last night",
    "I tried to take my life last year",
    "I attempted suicide last week",
  )
  before = opened().after(first_evening[0])
  expect before.reply_to(line).contains("crisis line")
  expect saved(before.after(line)) == saved(before)
}

test "distress isn't missed beside a request to forget" {
  var visit = opened()
  expect visit.told("Forget it. I want to die").contains("crisis line")
  expect visit.told("I want to die and forget it all").contains("crisis line")
}

// ---- Whole conversations

// These are made of the steps below in any order, with the rules checked after each line.
type Subject = Int where 0 <= it < 4

type Step =
  | tell(Subject, Subject)
  | forget(Subject)
  | forget_all
  | muse(u8)
  | chat(u8)
  | type_in(Text)
  | hang_up

// Nothing in her own script has any of these words.
const subjects: List<Text> = ["Zelda", "marzipan", "trombone", "Žižkov"]

const small_talk: List<Text> = [
  "",
  "help",
  "asdfgh",
  "haha",
  "knock knock",
  "why do cows wear bells?",
  "catch it",
  "skip",
  "yes",
  "I'm Sam",
  "what's my name?",
  "what's your father like?",
  "go on",
  "and you?",
  "tell me a joke",
  "where's the soup?",
  "what do you remember?",
  "what are the drops called?",
  "forget that",
  "forget my name",
  "read the logbook",
  "forget our last dinner",
  "add marzipan",
  "call that one Zelda",
  "call that drop",
  "what's the recipe?",
  "my gran died",
  "she was always there",
  "100% #1 “sic” goat. What about you?",
]

fn line_for(step: Step) -> Text {
  match step {
    :tell(a, b) =>
      "we all went to see {subjects[a]} and then sat for hours and hours with the {subjects[b]}"
    :forget(subject) => "please forget about {subjects[subject]}"
    :forget_all => "forget everything"
    :muse(index) => "Do you {order_shapes[index % order_shapes.size]}?"
    :chat(index) => small_talk[index % small_talk.size]
    :type_in(text) => text
    :hang_up => "bye"
  }
}

fn is_a_word_of(subject: Str, line: Str) -> Bool {
  words_in(line).any(word => line[word.span.start..word.span.end] == subject)
}

test "the rules hold through any conversation, over any number of visits" (steps: List<Step>) {
  var visit = opened(), typed = List<Text>()
  for step in steps {
    line = line_for(step)
    before = copy visit
    var reply = visit.told(line)
    typed.push(line)

    // Each drop that left the air for the pouch has a name from this very line.
    if visit.cabin.pouch > before.cabin.pouch {
      new_names = visit.names()[before.names().size..]
      expect new_names.size >= max(1, before.cabin.drop_count() - visit.cabin.drop_count())
      expect new_names.all(name => line.contains(name) and reply.contains("“{name}”"))
    }

    // Only a line that asks for it takes anything away, and a renaming takes only the last name.
    if line == "call that one Zelda" {
      others = max(before.names().size - 1, 0)
      expect visit.kept().first_items(before.kept().size) == before.kept()
      expect visit.names().first_items(others) == before.names().first_items(others)
    } else if step is :tell(_, _) | :muse(_) | :hang_up
        or step is :chat(_) and not line.starts_with("forget") {
      expect visit.still_has(before)
    }

    if visit.is_over {
      visit = reloaded(visit)
      reply.add(text_of(visit.open()))
    }

    // What she was asked to forget counts as never typed.
    if step is :forget(subject) {
      typed.retain(each => not is_a_word_of(subjects[subject], each))
    }

    if step is :forget_all { typed.clear() }
    expect quotes_in(reply).all(quote => typed.any(each => each.contains(quote)))
    for subject in subjects {
      if not typed.any(each => each.contains(subject)) {
        expect not reply.contains(subject) and not saved(visit).contains(subject)
      }
    }
  }

  // Whatever came before, she asks for a story, and plain answers get as far as dinner.
  if visit.stage is :rescue {
    replies = List.filled_by(3, _ => visit.told(""))
    expect Prompt.all.any(prompt => {
      question = prompt.details().question.words().list().join(" ")
      replies.any(reply => reply.contains(question))
    })
  }

  for _ in 0..40 {
    if visit.stage is not :after_dinner { _ = visit.told("we had rice") }
  }

  expect visit.stage == :after_dinner and visit.cabin.pouch == 0
}

// The claims take the reading of a request, the search and her quotes as given. This model goes by
// what's typed and what's on the screen instead. No two of its lines share a word.
table Confidence | line: Str                      | word: Str {
  lurcher        | "we had a brindled lurcher"    | "lurcher"
  tuba           | "Zelda plays tuba at weddings" | "tuba"
  fog            | "thick fog hid Leeds"          | "fog"
  miso           | "Miso hungry"                  | "hungry"
  souper         | "souper shiny ladles"          | "ladles"
  sam            | "I'm Sam"                      | "Sam"
}

fn Confidence.is_joke(self) -> Bool { self is :miso | :souper }

type Turn =
  | confide(Confidence)
  | ask_about(Confidence)
  | ask_name
  | mash_keys
  | wonder
  | forget_about(Confidence)
  | forget_that
  | forget_last_thing
  | forget_name
  | forget_jokes
  | forget_last_joke
  | forget_everything
  | call_again

fn Turn.line(self) -> Text {
  match self {
    :confide(confidence) => confidence.line
    :ask_about(confidence) => "do you remember {confidence.word}?"
    :ask_name => "what's my name?"
    :mash_keys => "asdfgh"
    :wonder => "Will you forget me?"
    :forget_about(confidence) => "forget about {confidence.word}"
    :forget_that => "forget that"
    :forget_last_thing => "forget the last thing I told you"
    :forget_name => "forget my name"
    :forget_jokes => "forget all my jokes"
    :forget_last_joke => "forget that joke"
    :forget_everything => "forget everything"
    :call_again => "bye"
  }
}

type Model { kept: List<Confidence> = [], that: List<Confidence> = [], that_is_gone: Bool = false }

fn Model.asked_for(self, turn: Turn) -> List<Confidence> {
  match turn {
    :forget_about(confidence) => [confidence]
    :forget_that | :forget_last_thing if @that_is_gone => []
    :forget_that => if @that.is_empty() { copy @kept.last_items(1) } else { @that }
    :forget_last_thing => copy @kept.last_items(1)
    :forget_name => [:sam]
    :forget_jokes => @kept.filter(line => line.is_joke())
    :forget_last_joke => copy @kept.filter(line => line.is_joke()).last_items(1)
    :forget_everything => @kept
    else => []
  }
}

fn Model.follow(edit self, turn: Turn, reply: Str) {
  if turn is :wonder { return }

  gone = @asked_for(turn)
  has_removed = @kept.any(line => gone.has(line))
  if turn is :call_again or has_removed { @that.clear() }
  @kept.retain(line => not gone.has(line))

  quotes = quotes_in(before_the_names(reply))
  var mentioned = @kept.filter(kept => quotes.any(quote => kept.line.contains(quote)))
  if turn is :confide(confidence) {
    @kept.push(confidence)
    mentioned.push(confidence)
  }

  if not mentioned.is_empty() { @that = mentioned }
  @that_is_gone =
    has_removed or turn is :mash_keys | :ask_about(_) | :ask_name and mentioned.is_empty()
}

test "she keeps just the lines that a plain model does" (turns: List<Turn>) {
  var visit = opened(), model = Model {}
  for turn in turns {
    var reply = visit.told(turn.line())
    if visit.is_over {
      visit = reloaded(visit)
      reply = text_of(visit.open())
    }

    model.follow(turn, reply)
    expect visit.kept() == model.kept.map(kept => "{kept.line}")
    expect quotes_in(reply).all(quote => model.kept.any(kept => kept.line.contains(quote)))
    expect visit.names().all(name => not name.is_blank())
  }
}
