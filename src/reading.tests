test "she reads a page however I ask, which blows the drops and keeps nothing" {
  before = called_again(one_evening())
  for line in [
    "Read page 1",
    "What's on page one?",
    "Read me the logbook",
    "What's in the logbook?",
    "Do you remember our last dinner?",
    "What did we drink to last time?",
    "What did we drink to last time? Do you know?",
    "Please READ  PAGE  1.",
    "Thanks! Could you read page 1?",
    "What did the logbook say?",
    "What were page 1's drops called?",
    "At our last dinner, what did we drink to?",
    "And page one?",
  ] {
    var visit = copy before
    reply = visit.told(line)
    expect (line, quotes_in(reply).join("/")) == (line, first_page)
    expect reply.contains("Page 1. I ate 238 ml. 2 ml in my hair")
    expect visit.memory == before.memory and visit.cabin.pouch == before.cabin.pouch
    expect (visit.cabin.nearest() else 0) > (before.cabin.nearest() else 0)
  }
}

test "the latest page comes with its number, and how to ask for another" {
  visit = two_evenings()
  reply = visit.reply_to("Read me the logbook")
  expect reply.contains("Page 2. I ate 240 ml.") and reply.contains("ask by its number")
  expect quotes_in(reply).join("/") == second_page and visit.quotes_for("Read page 1") == first_page
}

test "a page is the same however many calls its pouch took" {
  var visit = opened()
  for line in first_evening { visit = called_again(visit.after(line)) }
  expect visit.quotes_for("Read page 1") == first_page and visit.pages == one_evening().pages
  expect visit.quotes_for("What are the drops called?") == ""
}

test "a page says where all the rest of the soup was" {
  var visit = opened().after("haha/catch it/What's your father like?/go on")
  while visit.stage is not :after_dinner { _ = visit.told(long_story) }
  expect visit.reply_to("Read page 1")
    .contains("I ate 236 ml. 2 ml in my hair, from laughing. 1 ml on my sleeve. 1 ml on the hatch.")
}

test "if there's no such page she says so, and quotes and keeps nothing" {
  expect opened().reply_to("Read me the logbook").contains("no page yet")
  expect opened().after("Read me the logbook").kept() == []

  visit = called_again(one_evening())
  for number in ["0", "2", "ten", "99999999999999999999999"] {
    line = "Read page {number}"
    expect visit.reply_to(line).contains("I'm sorry, I have no") and visit.quotes_for(line) == ""
    expect visit.after(line).memory == visit.memory
  }
}

test "a story or a question may mention a page, reading or a last time, and ask for no page" {
  expect meaning_of("When was the last time you saw your father?") is :question(:about(topic))
    and topic.answers.contains("Abel")
  expect meaning_of("Do you remember my grandad's logbook?") is :question(:recollection(_))
  story = each(
    "Read comics mostly, under the stairs",
    "Read every page. One night it fell apart",
    "I tore page 2 out of the logbook",
    "Our last dinner in Paris, I suppose?",
  )
  expect meaning_of(story) is :story(_, none)
}

test "a story that ends by asking for a page is kept, and answered" {
  line = "We had a lurcher. What's on page 1?"
  visit = one_evening()
  expect visit.quotes_for(line).ends_with(first_page) and visit.after(line).kept().last() == line
}

test "a page loses what came from a forgotten line, and nothing else" {
  before = two_evenings()
  visit = before.after("forget Pete")
  expect visit.quotes_for("Read page 1") == first_page.replace("My uncle Pete/August/", "")
  expect visit.quotes_for("Read page 2") == second_page and visit.pages == before.pages

  wiped = before.after("forget everything")
  for (line, figures) in [("Read page 1", "238 ml. 2 ml"), ("Read page 2", "240 ml")] {
    expect wiped.reply_to(line).contains(figures) and wiped.quotes_for(line) == ""
  }
}

// A plain model of the roll, the pages and the recipe, over any number of evenings. Each line has a
// tag of its own, by which it can be forgotten.
type Move =
  | tell
  | clear_the_air
  | skip
  | skip_dinner
  | add
  | rename
  | laugh
  | next_call
  | forget_line(u8)
  | forget_page(u8)
  | forget_page_read(u8)
  | forget_recipe_read

data Written { tag: Text, words: Text, drop: Size? = none }

type Book {
  pages: List<List<Written>> = [],
  draft: List<Written> = [],
  drops: List<Written?> = [],   // all that she has caught from this pouch, named or not
  offered: List<Written> = [],  // this evening
  in_pouch: List<Written> = [],
  recipe: List<Written> = [],
  kept: List<Text> = [],
  line_count: Int = 0,
}

fn Book.new_tag(edit self) -> Text {
  @line_count += 1
  @kept.push("tag{@line_count}a")
  "tag{@line_count}a"
}

// `tag` is none for a line that skips her question.
fn Book.say(edit self, edit visit: Visit, line: Str, tag: Text?) {
  stage = visit.stage
  name_count = visit.names().size
  _ = visit.told(line)
  if tag is some(own) {
    for name in visit.names()[name_count..] {
      @drops.push(none)
      @name_last_drop(own, name, stage)
    }

    if stage is :first_course | :second_course { @draft.push(Written { tag: own, words: line }) }
  }

  if stage is :second_course { @pages.push(replace(edit @draft, []) + @in_pouch) }
}

fn Book.name_last_drop(edit self, tag: Str, name: Str, stage: Stage) {
  drop = @drops.size - 1
  written = Written { tag, words: name, drop }
  @drops[drop] = written
  if stage is :after_dinner { return }

  // The drops come before my side of the table.
  @draft.retain(each => each.drop != drop)
  @draft.insert(@draft.count(each => each.drop is not none), written)
}

fn Book.strike(edit self, tags: [Text]) {
  for edit drop in @drops {
    if drop is some(name) and tags.has(name.tag) { drop = none }
  }

  @kept.retain(tag => not tags.has(tag))
  for edit page in @pages { page.retain(each => not tags.has(each.tag)) }
  @draft.retain(each => not tags.has(each.tag))
  @offered.retain(each => not tags.has(each.tag))
  @in_pouch.retain(each => not tags.has(each.tag))
  @recipe.retain(each => not tags.has(each.tag))
}

fn Book.play(edit self, edit visit: Visit, move: Move) {
  match move {
    :tell => {
      tag = @new_tag()
      @say(
        edit visit,
        "we saw the {tag} and a red {tag} and an old {tag} as we went on and on and on",
        tag,
      )
    }
    :clear_the_air => while visit.stage is :rescue { @play(edit visit, :tell) }
    :skip => @say(edit visit, "skip", none)
    :skip_dinner => {
      @play(edit visit, :clear_the_air)
      while visit.stage is not :after_dinner { @play(edit visit, :skip) }
    }
    :add => {
      tag = @new_tag()
      if visit.stage is :after_dinner { @offered.push(Written { tag, words: "fresh {tag}" }) }
      @say(edit visit, "Add fresh {tag}", tag)
    }
    :rename => if @drops.is_empty() {
      _ = visit.told("Call that one Bob")
    } else {
      tag = @new_tag()
      _ = visit.told("Call that one dear {tag}")
      @name_last_drop(tag, "dear {tag}", visit.stage)
    }
    :laugh => if visit.stage is :rescue { _ = visit.told("haha") }
    :next_call => {
      if visit.stage is :after_dinner {
        @in_pouch = copy @offered.last_items(1)
        @recipe.extend(@in_pouch)
        @offered.clear()
        @drops.clear()
      }

      visit = called_again(visit)
    }
    :forget_line(back) => if not @kept.is_empty() {
      tag = copy @kept[@kept.size - 1 - back % @kept.size]
      _ = visit.told("forget {tag}")
      @strike([tag])
    }
    :forget_page(pick) | :forget_page_read(pick) => if not @pages.is_empty() {
      at = pick % @pages.size
      if move is :forget_page(_) {
        _ = visit.told("forget page {at + 1}")
      } else if not visit.is_dining() {
        visit = visit.after("Read page {at + 1}/forget that")
      } else {
        return  // A question might end the course.
      }

      @strike(@pages[at].map(each => copy each.tag))
    }
    :forget_recipe_read => if not visit.is_dining() {
      visit = visit.after("What's the recipe?/forget that")
      @strike(@recipe.map(each => copy each.tag))
    }
  }
}

test "the pages and the recipe have just what a plain model does" (moves: List<Move>) {
  set_time_limit(120s)
  var visit = opened(), book = Book {}
  opening: List<Move> = [:skip_dinner, :add, :add]
  for move in opening + moves {
    book.play(edit visit, move)
    expect visit.pages.size == book.pages.size and visit.kept().size == book.kept.size
    expect visit.names() == book.drops.filter_map(drop => drop.map(name => copy name.words))
    for at, page in book.pages {
      expect visit.read_out_for("Read page {at + 1}") == page.map(each => copy each.words).join("/")
    }

    expect visit.read_out_for("What's the recipe?")
      == book.recipe.map(each => copy each.words).join("/")
  }

  disk = saved(visit)
  for number in 1..=book.line_count {
    expect disk.contains("tag{number}a") == book.kept.has("tag{number}a")
  }
}
