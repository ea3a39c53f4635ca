type Words = Int where 0 <= it <= 90
type Move = listen(Words) | blow(u8) | laugh | lunge

fn after(pouch_number: u8, moves: [Move]) -> Cabin {
  var cabin = Cabin.burst(pouch_number)
  for move in moves {
    match move {
      :listen(words) => _ = cabin.listen(words, 1)
      :blow(cells) => _ = cabin.blow(cells % 12)
      :laugh => _ = cabin.laugh()
      :lunge => cabin.lunge()
    }
  }

  cabin
}

fn Cabin.cells(self) -> List<Int> {
  List.filled_by(cabin_length, cell => cell).filter(cell => @air[cell] > 0)
}

test "a pouch bursts into six drops" {
  cabin = Cabin.burst(each(0, 1, 2, 5, u32.max_value()))
  expect cabin.drop_count() == 6 and cabin.pouch == 56
}

test "a short answer brings the drops closer, and a longer one lands one" {
  var cabin = Cabin.burst(0)
  expect cabin.cells() == [3, 9, 15, 18, 24, 30]
  expect cabin.listen(2, 3) == []
  expect cabin.cells() == [2, 8, 14, 17, 23, 29]
  expect cabin.listen(6, 3) == [22]
  expect cabin.pouch == 78
}

test "drops that she has no time for wait beside her" {
  var cabin = Cabin.burst(0)
  expect cabin.listen(500, 2) == [22, 40]
  expect cabin.cells() == [0, 1, 2, 3]
}

test "her breath blows the drops to the hatch, where the first leaves a smear" {
  var cabin = Cabin.burst(0)
  expect cabin.blow(4)
  expect cabin.cells() == [7, 13, 19, 22, 28, 34]
  expect cabin.blow(40)
  expect cabin.cells() == [30, 31, 32, 33, 34, 35] and cabin.hatch == 1
  expect not cabin.blow(3)
}

test "a laugh splits the two largest drops, until all are small" {
  var cabin = Cabin.burst(0)
  expect cabin.laugh() == 2
  expect cabin.air.filter(drop => drop > 0) == [22, 20, 19, 18, 34, 26, 22, 21]
  expect cabin.hair == 2

  for _ in 0..20 { _ = cabin.laugh() }
  expect cabin.laugh() == 0 and cabin.air.all(drop => drop < 16)
}

test "a lunge gets soup on her sleeve, and none in the pouch" {
  var cabin = Cabin.burst(0)
  cabin.lunge()
  expect cabin.sleeve == 1 and cabin.pouch == 56 and cabin.nearest() == 5
}

test "the last course empties the pouch" {
  var cabin = Cabin.burst(0)
  for left in reverse 1..4 { cabin.eat(left) }
  expect cabin.pouch == 0 and cabin.eaten == 56
}

test "a longer answer never does worse" (number: u8, moves: List<Move>, words: Words, more: Words) {
  var short = after(number, moves), long = after(number, moves)
  _ = short.listen(words, 3)
  _ = long.listen(words + more, 3)
  expect long.pouch >= short.pouch
  expect long.cells().sum() <= short.cells().sum()
}

test "whatever has happened, one-word answers clear the air" (number: u8, moves: List<Move>) {
  var cabin = after(number, moves)
  for _ in 0..cabin_length { _ = cabin.listen(1, 1) }
  expect cabin.drop_count() == 0
}
