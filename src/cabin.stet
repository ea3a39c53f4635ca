// Where the soup is, and the few ways that it can move. Nothing here knows about words.
import json { Json }
import ./drifting { after_beats, after_words, drifted }

pub const pouch_size = 240   // in millilitres
pub const cabin_length = 36  // in cells. Ines is at cell 0, and the hatch is past the last one.

const drops_per_burst = 6
const smallest_split = 16  // A smaller drop only wobbles when she laughs.
const splits_per_laugh = 2

pub type Ml = Int where 0 <= it <= pouch_size

pub type Place = pouch | air | hair | sleeve | hatch | ines | recycler

pub type Cabin {
  // A cell holds one drop, or 0 if it's empty, so no drop can hide behind another.
  pub readonly air: List<Ml>,
  pub readonly pouch: Ml,
  pub readonly hair: Ml = 0,
  pub readonly sleeve: Ml = 0,
  pub readonly hatch: Ml = 0,
  pub readonly eaten: Ml = 0,
  // What was eaten or wiped up from these has gone into the station's water recycler.
  pub readonly earlier_pouches: u32 = 0,
}
  claim @air.size == cabin_length
  // No soup ever vanishes, and none comes from nowhere.
  claim @pouch + @air.sum() + @hair + @sleeve + @hatch + @eaten == pouch_size

pub Cabin is Json

// A full pouch that has just burst. Each pouch scatters a little differently.
pub fn Cabin.burst(earlier_pouches: u32) -> Cabin {
  claim result.earlier_pouches == earlier_pouches
  claim result.pouch + result.air.sum() == pouch_size

  var cabin = Cabin { air: List.filled(cabin_length, Ml(0)), pouch: pouch_size, earlier_pouches }
  sizes: [Ml; drops_per_burst] = [22, 40, 18, 34, 26, 44]
  for index, _ in sizes {
    turn = index + earlier_pouches % 6
    cabin.spill(3 + 5 * index + turn % 3, sizes[turn % 6])
  }

  cabin
}

fn Cabin.spill(edit self, cell: Size, amount: Ml) {
  require cell < cabin_length, amount <= @pouch
  claim @earlier_pouches == old @earlier_pouches

  @pouch -= amount
  @air[cell] += amount
}

pub fn Cabin.drop_count(self) -> Int {
  claim (result == 0) == (@air.sum() == 0)

  @air.count(drop => drop > 0)
}

// How many drops she has caught from this pouch. Her hair has 1 ml for each split.
pub fn Cabin.catch_count(self) -> Int { drops_per_burst + @hair - @drop_count() }

// How many drops have left the air since `earlier`. Each split makes one more drop, and leaves 1 ml
// in her hair.
pub spec fn Cabin.catches_since(self, earlier: Cabin) -> Int {
  earlier.drop_count() + (@hair - earlier.hair) - @drop_count()
}

// Whether this is the same pouch as `earlier`, and no soup has gone back into the air.
pub spec fn Cabin.follows(self, earlier: Cabin) -> Bool {
  @earlier_pouches == earlier.earlier_pouches
    and @hair >= earlier.hair
    and @sleeve >= earlier.sleeve
    and @hatch >= earlier.hatch
    and @eaten >= earlier.eaten
    and @air.sum() <= earlier.air.sum()
}

// Whether the drops have at most been blown about or split, with none caught and nothing eaten.
pub spec fn Cabin.is_only_stirred(self, since: Cabin) -> Bool {
  @follows(since) and @pouch == since.pouch and @eaten == since.eaten and @catches_since(since) == 0
}

// How many cells there are from Ines up to and including the farthest drop.
pub spec fn Cabin.reach(self) -> Int {
  if @air.find_last_where(drop => drop > 0) is some(cell) { cell + 1 } else { 0 }
}

// How many cells lie between Ines and the closest drop, or none if the air is clear.
pub fn Cabin.nearest(self) -> Size? { @air.find_where(drop => drop > 0) }

pub fn Cabin.amount_in(self, place: Place) -> Int {
  match place {
    :pouch => @pouch
    :air => @air.sum()
    :hair => @hair
    :sleeve => @sleeve
    :hatch => @hatch
    :ines => @eaten
    :recycler => Int(@earlier_pouches) * pouch_size
  }
}

// Looking in every place finds all the soup that there has ever been.
claim every cabin: Cabin {
  Place.all.sum(place => cabin.amount_in(place)) == (cabin.earlier_pouches + 1) * pouch_size
}

// She holds still while a number of words are said, and the drops drift one cell for every two.
// Returns the drops that she caught, which are at most `max_catches`.
pub fn Cabin.listen(edit self, word_count: Size, max_catches: Size) -> List<Ml> {
  claim @pouch == old @pouch + result.sum()
  claim result.size <= max_catches
  claim result.size == @catches_since(old self) and (@pouch > old @pouch) == (result.size > 0)
  claim @follows(old self) and @eaten == old @eaten
  claim @air == after_words(old @air, word_count, max_catches)

  // Even one word brings the farthest drop nearer, or lands it.
  claim if word_count > 0 and max_catches > 0 { @reach() <= max((old self).reach() - 1, 0) }

  var caught = List<Ml>()
  for beat in 0..word_count.ceil_div(2) {
    invariant @air == after_beats(old @air, beat, max_catches).air
    invariant caught.size == after_beats(old @air, beat, max_catches).catches
    invariant @reach() <= (old self).reach()
    invariant if beat > 0 and max_catches > 0 { @reach() <= max((old self).reach() - 1, 0) }

    if @air[0] > 0 and caught.size < max_catches { caught.push(@catch_nearest()) }
    @drift()
  }

  caught
}

fn Cabin.catch_nearest(edit self) -> Ml {
  claim @pouch == old @pouch + result
  claim result == (old @air)[0] and @air == (old @air).with_item_at(0, 0)

  drop = replace(edit @air[0], 0)
  @pouch += drop
  drop
}

fn Cabin.drift(edit self) {
  claim @is_only_stirred(since: old self)
  claim @air == drifted(old @air)
  claim @reach() <= (old self).reach()
  claim if (old @air)[0] == 0 { @reach() <= max((old self).reach() - 1, 0) }

  spec gap = @air.find_where(drop => drop == 0) else cabin_length
  for cell in 1..cabin_length {
    invariant every at, drop in @air {
      drop
        == if at < gap or at >= cell {
          (old @air)[at]
        } else if at == cell - 1 {
          0
        } else {
          (old @air)[at + 1]
        }
    }

    if @air[cell - 1] == 0 { @air.swap(cell - 1, cell) }
  }
}

// Her breath pushes every drop away, until they queue up at the hatch. Returns whether any moved.
pub fn Cabin.blow(edit self, cells: Size) -> Bool {
  claim @is_only_stirred(since: old self)

  before = copy @air
  for _ in 0..cells { @push_away() }
  last = cabin_length - 1
  if before[last] == 0 and @air[last] > 1 {
    @air[last] -= 1
    @hatch += 1
  }

  @air != before
}

fn Cabin.push_away(edit self) {
  claim @is_only_stirred(since: old self)

  for cell in reverse 1..cabin_length {
    if @air[cell] == 0 { @air.swap(cell - 1, cell) }
  }
}

// Her laugh splits the largest drops, and each leaves a fleck in her hair. Returns how many split.
pub fn Cabin.laugh(edit self) -> Size {
  claim @is_only_stirred(since: old self)
  claim @hair > old @hair or self == old self

  var splits = 0
  for _ in 0..splits_per_laugh {
    if @split_largest() { splits += 1 }
  }

  splits
}

fn Cabin.split_largest(edit self) -> Bool {
  claim @is_only_stirred(since: old self)
  claim @hair > old @hair or self == old self

  cell = @air.find_max_by(drop => drop) else return false
  if @air[cell] < smallest_split { return false }

  free_cells = List.filled_by(cabin_length, at => at).filter(at => @air[at] == 0)
  landing = free_cells.min_by(at => (at - cell - 2).abs()) else return false
  half = @air[cell] / 2
  @air[cell] -= half
  @air[landing] += half - 1
  @hair += 1
  true
}

// She snatches at the closest drop, which smears her sleeve and skids away.
pub fn Cabin.lunge(edit self) {
  claim @is_only_stirred(since: old self)

  if @nearest() is some(cell) and @air[cell] > 1 {
    @air[cell] -= 1
    @sleeve += 1
  }

  _ = @blow(2)
}

// She eats an even share of what's in the pouch, so the last course empties it.
pub fn Cabin.eat(edit self, courses_left: Int) {
  require courses_left >= 1
  claim @pouch <= old @pouch and @pouch + @eaten == old @pouch + old @eaten

  share = @pouch / courses_left
  @pouch -= share
  @eaten += share
}
