// She keeps it, answers it as grief, doesn't laugh, and doesn't open the next call with it.
fn expect_grief(before: Visit, line: Str) {
  var visit = copy before
  reply = visit.told(line)
  expect (line, reply.contains("I'll be careful with it")) == (line, true)
  expect visit.kept() == ["{line}"] and visit.cabin.hair == 0 and visit.mood.feeling != :giggly
  expect quotes_in(next_greeting(visit)) == []
}

test "she doesn't laugh at a death, or open my next visit with it" {
  line = each(
    "I watched my mum die after she fell in the garden",
    "My dad fell into the river and drowned",
    "We lost the baby in March after a miscarriage",
  )
  expect_grief(opened(), line)
}

test "she still laughs at a fall that hurt nobody" {
  expect opened().after("My dad fell into the pond in his best suit").cabin.hair > 0
}

fn expect_no_joke(before: Visit, question: Str) {
  var visit = copy before
  reply = visit.told(question) + visit.told("I miss her so much")
  expect (question, reply.contains("joke"), visit.cabin.hair) == (question, false, 0)
}

test "she doesn't take my why for a riddle" {
  expect_no_joke(opened(), each("Why did my mum have to die?", "Why does nobody love me?"))
}
