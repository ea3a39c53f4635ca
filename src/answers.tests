test "once the soup is her own, she answers for that pouch and not her father's" {
  var visit = called_again(one_evening())
  expect visit.told("What happened?").contains("The tape was fine")
  expect visit.told("Do you like the soup?").contains("This one's mine, so lower your hopes.")
}

test "if I ask what she means, she asks her question again, and doesn't keep mine" {
  var visit = evening_up_to(1)
  reply = visit.told("What do you mean?")
  expect reply.contains("Any answer will do, or say skip")
  expect reply.contains("Who cooked for you when you were small?")
  expect visit.kept() == [first_evening[0]]
}
