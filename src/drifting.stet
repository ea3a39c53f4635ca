// A slow, plain account of how the drops drift while she listens. `Cabin.listen` is proved to match
// it, so what's proved here holds of the cabin. The air is a list of cells, with Ines at the front.

pub spec data Listening { air: [Int], catches: Int }

// The first gap closes up, so every drop behind it comes one cell nearer.
pub spec fn drifted(air: [Int]) -> [Int] {
  claim result.size == air.size

  gap = air.find_where(drop => drop == 0) else return air
  air.without(gap) + [0]
}

// In each beat she catches the drop in front of her, if she may, and then the rest drift.
pub spec fn after_beats(air: [Int], beats: Int, max_catches: Int) -> Listening {
  claim result.air.size == air.size

  if beats <= 0 { return Listening { air, catches: 0 } }

  before = after_beats(air, beats - 1, max_catches)
  if before.air.size > 0 and before.air[0] > 0 and before.catches < max_catches {
    Listening { air: before.air[1..] + [0], catches: before.catches + 1 }
  } else {
    Listening { air: drifted(before.air), catches: before.catches }
  }
}

// A beat is two words, and an odd word counts as a beat.
pub spec fn after_words(air: [Int], word_count: Int, max_catches: Int) -> [Int] {
  after_beats(air, (word_count + 1) / 2, max_catches).air
}

// More words never leave more soup beyond any cell. At cell 0, that's all the soup in the air, so
// they never catch less either.
pub proof fn more_words_never_drift_less(
  air: [Int],
  fewer: Int,
  more: Int,
  max_catches: Int,
  cell: Int,
) {
  require every drop in air { drop >= 0 }
  require 0 <= fewer <= more, 0 <= cell < air.size
  claim after_words(air, more, max_catches)[cell..].sum()
    <= after_words(air, fewer, max_catches)[cell..].sum()

  more_beats_never_drift_less(air, (fewer + 1) / 2, (more + 1) / 2, max_catches, cell)
}

proof fn more_beats_never_drift_less(
  air: [Int],
  fewer: Int,
  more: Int,
  max_catches: Int,
  cell: Int,
) {
  require every drop in air { drop >= 0 }
  require 0 <= fewer <= more, 0 <= cell < air.size
  claim after_beats(air, more, max_catches).air[cell..].sum()
    <= after_beats(air, fewer, max_catches).air[cell..].sum()

  if fewer == more { return }

  more_beats_never_drift_less(air, fewer, more - 1, max_catches, cell)
  no_drop_is_negative(air, more - 1, max_catches)
  before = after_beats(air, more - 1, max_catches).air
  closing_up_moves_nothing_away(before, 0, cell)
  if before.find_where(drop => drop == 0) is some(gap) {
    closing_up_moves_nothing_away(before, gap, cell)
  }
}

proof fn no_drop_is_negative(air: [Int], beats: Int, max_catches: Int) {
  require every drop in air { drop >= 0 }
  claim every drop in after_beats(air, beats, max_catches).air { drop >= 0 }
}

proof fn closing_up_moves_nothing_away(air: [Int], gap: Int, cell: Int) {
  require every drop in air { drop >= 0 }
  require 0 <= gap < air.size, 0 <= cell < air.size
  claim (air.without(gap) + [0])[cell..].sum() <= air[cell..].sum()
}
