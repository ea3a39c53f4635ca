expect Style {}.strip(Cabin.burst(0), Mood.new())
  == "Ines [   •     ●     •  ●     ●     ●     ] pouch 56/240 ml, steady"

expect Style { has_color: true }.strip(Cabin.burst(0), Mood.new())
  .contains("\u{1b}[1;38;5;208m●\u{1b}[0m")

expect Style {}.rows(:action("She waves.")) == ["      (She waves.)"]

expect Style { width: 20 }.rows(:speech("Keep talking, there's soup."))
  == ["Ines: Keep talking,", "      there's soup."]

test "the strip has a circle just where there's a drop" (laughs: u8, breath: u8, words: u8) {
  var cabin = Cabin.burst(0)
  for _ in 0..laughs % 12 { _ = cabin.laugh() }
  _ = cabin.blow(breath)
  _ = cabin.listen(words, 1)

  (_, some(rest)) =
    Style {}.strip(cabin, Mood.new()).cut('[') else panic("the strip has no bracket")
  expect rest.cut(']').0.char_list().map(char => char != ' ') == cabin.air.map(drop => drop > 0)
}
