fn finds(wanted: Str, line: Str) -> Bool { mentions_any(line, [Term.of_line(wanted)]) }

expect finds("puppy", "two PUPPIES") and finds("swimming", "I swim") and finds("glasses", "a glass")
expect finds("Jo", "Jo's van") and finds("avo", "my Avó") and finds("stir fry", "a stir-fry")
expect finds("grandmother", "my nan's flat") and finds("饺子", "she made 猪肉饺子汤")
expect not finds("rain", "the train") and not finds("red pot", "a pot of red beans")
expect not finds("Zelda", "Zeldac") and not finds("mother", "my grandmother")

// Each family is the forms of one word. Those on a row look alike, and mean different things.
const families: List<Text> = """
  Andy Andy's, Andes, and, wedding weddings, we'd, herring herrings, her, here,
  James James's, jam jams jammed, Tim Tim's Tim'll, time, Sam Sam'd, same, Tom, tome tomes,
  Mary Mary's, marry married marries marrying, mare mares, Tony, tone tones, ton tons,
  car cars, care cares cared caring, carry carried carrying, hat hats, hate hated hating,
  hop hops hopped hopping, hope hoped hoping, Matt, mat mats, mate mates, Jan, Jane,
  river rivers, driver drivers, parent parents, transparent, apparently, otter otters, pottery,
  shell shells, she'll, ill, I'll, note notes noted, not, butty butties, but, theme themes, them,
  evening evenings, even, outing outings, out, Ally, all, tea teas, tease teased,
  box boxes, bus buses, virus viruses, potato potatoes, cookie cookies, cook cooks cooked cooking,
  house houses, fall falls falling, travel travelled, play plays played, dish dishes,
  die dies died, try tries tried trying, shoe shoes, bake baked baking, kiss kisses kissed,
  Daniel Daniel's Daniels, Danielle Danielle's, Daniela, Carol, Carolina, Caroline, Charles, Charlie,
  heart hearts, hearth, child children children's, childhood, picnic picnics picnicked picnicking,
  trick tricked, install installs installed, disagree disagrees disagreed, speed speeds speeding,
  Simon Simon's, Simone Simone's, Louis, Louise, suit suits, suite suites, dance dances danced
  """.split(',')
  .map(family => "{family.trim()}")

test "a word finds each of its own forms, and no other word" {
  family = families[each(0..families.size)]
  for wanted in family.words() {
    found = families.flat_map(other => other.words().filter(word => finds(wanted, "a {word} too")))
    expect (wanted, found) == (wanted, family.words().list())
  }
}

test "no ending makes a word find the small word that it begins with" {
  small = each("and", "the", "her", "but", "not", "all", "out", "for", "was", "his", "our", "with")
  for ending in ["y", "ie", "ies", "es", "ed", "ing", "ings"] {
    expect (ending, finds("{small}{ending}", "a {small} too")) == (ending, false)
  }
}

test "several words in a row end where a word does" {
  (wanted, line) =
    each(("my car", "my career"), ("the pot", "the potato"), ("red pot", "Fred pots"))
  expect not finds(wanted, line) and finds(wanted, "{line} and {wanted}")
}

test "in a script with spaces, a word finds no longer word that merely has it inside" (
  letters: List<u8>,
) {
  // No ending has a q in it.
  var more = "q"
  for letter in letters { more.push('a' + letter % 26) }
  for word in ["Sam", "Daniel", "trombone", "Søren", "Иван", "Νίκο"] {
    expect (word, finds(word, "a {word}{more} or {more}{word} too")) == (word, false)
    expect finds(word, "a {word} too") and finds("{word}{more}", "a {word}{more} too")
  }
}

test "in a script without spaces, a word is found wherever it stands" {
  (wanted, line) = each(
    ("ねこ", "うちのねこはかわいい"),
    ("ラーメン", "ラーメンスープ"),
    ("แมว", "ฉันรักแมวมาก"),
    ("김치", "김치를 먹었다"),
    ("Daniel", "Daniel是我哥哥"),
    ("Daniel", "我哥哥叫Daniel"),
    ("Danielle", "我和Danielle去了"),
  )
  expect finds(wanted, line)
}
