test "saying that I'm Italian doesn't change my name, and giving another does" {
  (line, name) = each(
    ("I'm Italian", "Sam"),
    ("I AM SCARED", "Sam"),
    ("Call me Alex", "Alex"),
    ("My name is Alex", "Alex"),
  )
  visit = opened().after("Hi, I'm Sam/{line}")
  expect visit.kept().join("/") == "Hi, I'm Sam/{line}"
  expect next_greeting(visit).contains("{name}! You came back.")
}

table Opening | text: Str     | is_bare: Bool {
  im          | "I'm"         | true
  i_am        | "I AM"        | true
  oh_im       | "Oh, but I'm" | true
  hi_im       | "Hi, I'm"     | false
  this_is     | "This is"     | false
  call_me     | "Call me"     | false
  name_is     | "My name is"  | false
}

table Label | text: Str {
  sam       | "Sam"
  italian   | "Italian"
  sad       | "SAD"
}

type Naming = say(Opening, Label) | forget_name | next_call

test "a bare I'm gives her a name only if she has none, and is otherwise a story" (
  steps: List<Naming>,
) {
  var visit = opened(), names = List<Label>(), kept = List<Label>()
  for step in steps {
    match step {
      :say(opening, label) => {
        _ = visit.told("{opening.text} {label.text}")
        is_story = opening.is_bare and not names.is_empty()
        expect (visit.memory.stories.last()?.occasion is some(:aside | :answer(_))) == is_story
        kept.push(label)
        if not is_story { names.push(label) }
      }
      :forget_name => {
        _ = visit.told("forget my name")
        kept.retain(label => not names.has(label))
        names.clear()
      }
      :next_call => visit = called_again(visit)
    }

    expect visit.memory.your_name()?.text == names.last().map(name => "{name.text}")
    expect visit.kept().size == kept.size
  }
}

test "forget my name spares what she didn't take for one" {
  others = "I'm Italian/we ate Italian bread"
  expect opened().after("I'm Sam/{others}/forget my name").kept().join("/") == others
}

test "agreeing to keep her company is a yes, and isn't kept" {
  line = each(
    "Of course I'll keep you company",
    "Yes, I'll keep you company",
    "I'd love to keep you company",
  )
  expect opened().reply_to(line) == opened().reply_to("Of course")
  expect opened().after(line).kept() == []
}
