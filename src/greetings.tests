test "saying that I'm Italian doesn't change my name, and giving another does" {
  (line, name) = each(
    ("I'm Italian", "Sam"),
    ("I AM SCARED", "Sam"),
    ("Call me Alex", "Alex"),
    ("My name is Alex", "Alex"),
  )
  visit = opened().after("Hi, I'm Sam/{line}")
  expect visit.kept().join("/") == "Hi, I'm Sam/{line}"
  expect next_greeting(visit).contains("{name}! You came back.")
}
