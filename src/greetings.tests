test "after dinner, the next visit has a new pouch and the old stories" {
  var first = at_dinner()
  for line in ["cheese on toast", "to small mercies"] { _ = first.told(line) }

  var second = reloaded(first)
  greeting = text_of(second.open())
  expect greeting.contains("“{stories[0]}”") and greeting.contains("attempt number 1")
  expect second.cabin.drop_count() == 6 and second.names() == []
  expect second.told("where's the soup?").contains("240 ml from earlier evenings")
  expect second.told("skip").contains("What can you hear at night")
}

test "each finished dinner, and no other visit, adds a pouch to the count" {
  var visit = opened()
  for evening in 1..=3 {
    while visit.stage is not :after_dinner {
      _ = visit.told("{long_story} on evening {evening}")
      _ = visit.close()
      if visit.stage is :after_dinner { break }

      visit = called_again(visit)
      expect visit.cabin.earlier_pouches == evening - 1
    }

    visit = called_again(visit)
    expect visit.told("where's the soup?").contains("{240 * evening} ml from earlier evenings")
  }
}

test "she doesn't greet me with my own talk of self-harm" {
  var first = opened()
  expect first.told("I just want to die").contains("crisis line")

  var second = reloaded(first)
  expect not text_of(second.open()).contains("die")
}

test "she doesn't open with talk of self-harm that an older logbook holds" {
  var logbook = opened().logbook()
  _ = logbook.memory.keep(each("I just want to die", "I keep hurting myself"), :aside)
  var visit = Visit.new(logbook)
  expect not text_of(visit.open()).contains("“")
}

test "she uses the name that you gave" {
  var visit = opened()
  expect visit.told("Hello, I'm Zoë!").contains("“Zoë”")
  expect visit.told("bye").contains("Goodnight, Zoë.")
}

test "saying that I'm Italian doesn't change my name, and giving another does" {
  (line, name) = each(
    ("I'm Italian", "Sam"),
    ("I AM SCARED", "Sam"),
    ("Call me Alex", "Alex"),
    ("My name is Alex", "Alex"),
  )
  visit = opened().after("Hi, I'm Sam/{line}")
  expect visit.kept().join("/") == "Hi, I'm Sam/{line}"
  expect next_greeting(visit).contains("{name}! You came back.")
}

table Opening | text: Str     | is_bare: Bool {
  im          | "I'm"         | true
  i_am        | "I AM"        | true
  oh_im       | "Oh, but I'm" | true
  hi_im       | "Hi, I'm"     | false
  this_is     | "This is"     | false
  call_me     | "Call me"     | false
  name_is     | "My name is"  | false
}

table Label | text: Str {
  sam       | "Sam"
  italian   | "Italian"
  sad       | "SAD"
}

type Naming = say(Opening, Label) | forget_name | next_call

test "a bare I'm gives her a name only if she has none, and is otherwise a story" (
  steps: List<Naming>,
) {
  var visit = opened(), names = List<Label>(), kept = List<Label>()
  for step in steps {
    match step {
      :say(opening, label) => {
        _ = visit.told("{opening.text} {label.text}")
        is_story = opening.is_bare and not names.is_empty()
        expect (visit.memory.stories.last()?.occasion is some(:aside | :answer(_))) == is_story
        kept.push(label)
        if not is_story { names.push(label) }
      }
      :forget_name => {
        _ = visit.told("forget my name")
        kept.retain(label => not names.has(label))
        names.clear()
      }
      :next_call => visit = called_again(visit)
    }

    expect visit.memory.your_name()?.text == names.last().map(name => "{name.text}")
    expect visit.kept().size == kept.size
  }
}

test "forget my name spares what she didn't take for one" {
  others = "I'm Italian/we ate Italian bread"
  expect opened().after("I'm Sam/{others}/forget my name").kept().join("/") == others
}

test "agreeing to keep her company is a yes, and isn't kept" {
  line = each(
    "Of course I'll keep you company",
    "Yes, I'll keep you company",
    "I'd love to keep you company",
  )
  expect opened().reply_to(line) == opened().reply_to("Of course")
  expect opened().after(line).kept() == []
}
