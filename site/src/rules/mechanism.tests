fn notes_of(holes: [Hole], pegs: Path) -> List<(Int, Int)> {
  strikes(holes, pegs).map(strike => (strike.note.beat, Int(strike.note.pitch)))
}

const rising: List<Hole> = [Hole { step: 0, pitch: 1 }, Hole { step: 2, pitch: 4 }]

test "a comb further along plays the same tune later" {
  expect notes_of(rising, [:comb, none, none, :comb]) == [(0, 1), (2, 4), (3, 1), (5, 4)]
}

test "a half twist turns high notes into low ones, and a second turns them back" {
  expect notes_of(rising, [:twist, :comb, :twist, :comb]) == [(1, -1), (3, -4), (3, 1), (5, 4)]
}

test "a reversal sends the strip on tail first, and a second turns it back" {
  expect notes_of(rising, [:reversal, :comb, :reversal, :comb]) == [(8, 1), (6, 4), (3, 1), (5, 4)]
}

test "a part changes nothing for the combs before it" {
  expect notes_of(rising, [:comb, :twist, :reversal]) == [(0, 1), (2, 4)]
}

test "a box with no comb, or no holes, is silent" {
  expect notes_of(rising, [:twist, none]).is_empty()
  expect notes_of([], [:comb]).is_empty()
}

// This model has no formula. It handles a real grid of paper, and turns it over or around.
test "the box plays what a paper model does" (holes: List<Hole>, pegs: Path) {
  var paper = List.filled(8, List.filled(11, 0))
  for hole in holes { paper[hole.step][hole.pitch + 5] += 1 }

  var heard = List<(Int, Int)>()
  for peg, held in pegs {
    if held == Part.reversal { paper.reverse() }
    if held == Part.twist {
      for edit column in paper { column.reverse() }
    }

    if held != Part.comb { continue }
    for wait, column in paper {
      for line, count in column { heard.grow_by(count, (peg + wait, line - 5)) }
    }
  }

  expect notes_of(holes, pegs).sorted() == heard.sorted()
}
