expect joke_in(each("hahaha", "LOL", "ha ha", "😂")) == :chuckle
expect joke_in("Want to hear a joke?") == :offer
expect joke_in("Knock, knock!") == :knock
expect joke_in(each("Why do cows wear bells?", "what do you call a lazy planet")) == :riddle

expect joke_in(each("Why do cows wear bells? Their horns don't work.", "You're souper"))
  == :complete

expect joke_in(each("", "Why did the soup burst?", "Why do you miss home?", "we had to knock"))
  is none

expect is_funny("a goat ate my uncle's wig")
expect not is_funny("my goat died, haha") and not is_funny("we had rice")

expect reads_as_knock_knock("Lettuce.", "lettuce in") and not reads_as_knock_knock("Boo", "Books")
expect not reads_as_knock_knock(each("", "Miso hungry"), "Miso hungry tonight")
