fn finds(wanted: Str, line: Str) -> Bool { mentions_any(line, [Term.of_line(wanted)]) }

expect finds("puppy", "two PUPPIES") and finds("swimming", "I swim") and finds("glasses", "a glass")
expect finds("Jo", "Jo's van") and finds("avo", "my Avó") and finds("stir fry", "a stir-fry")
expect finds("grandmother", "my nan's flat") and finds("饺子", "she made 猪肉饺子汤")
expect not finds("rain", "the train") and not finds("red pot", "a pot of red beans")
expect finds("Zelda", "Zeldac") and not finds("mother", "my grandmother")
