// How Ines feels. A feeling grows when it's stirred again, and fades when it isn't.

pub type Feeling = steady | flustered | giggly | homesick

type Strength = Int where 0 <= it <= 6
const stir = 3
const strong = 4

pub type Mood { pub readonly feeling: Feeling = :steady, strength: Strength = 0 }

pub fn Mood.new() -> Mood { Mood {} }

// Stirring :steady calms her at once.
pub fn Mood.stir(edit self, feeling: Feeling) {
  kept = if feeling == @feeling { @strength } else { 0 }
  @strength = min(kept + stir, 6)
  @feeling = feeling
}

// Called at the start of each turn.
pub fn Mood.fade(edit self) {
  if @strength > 1 { @strength -= 1 } else { self = Mood {} }
}

pub fn Mood.label(self) -> Literal { label_for(@feeling, @strength >= strong) }

table label_for(feeling: Feeling, is_strong: Bool) -> Literal {
  :steady    | _     => "steady"
  :flustered | false => "flustered"
  :flustered | true  => "all thumbs"
  :giggly    | false => "giggly"
  :giggly    | true  => "helpless"
  :homesick  | false => "homesick"
  :homesick  | true  => "far from home"
}

test "a feeling grows, gives way to another, and fades" {
  var mood = Mood.new()
  mood.stir(:giggly)
  expect mood.label() == "giggly"
  mood.fade()
  mood.stir(:giggly)
  expect mood.label() == "helpless"
  mood.stir(:homesick)
  expect mood.label() == "homesick"
  for _ in 0..3 { mood.fade() }
  expect mood.label() == "steady"
}
