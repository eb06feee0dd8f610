import ./mechanism { Hole, strikes }

const duet: List<Note> = [Note { beat: 0, pitch: 2 }, Note { beat: 2, pitch: -2 }]
const hole = Hole { step: 0, pitch: 2 }

test "a box that plays just the duet passes" {
  expect judge(duet, strikes([hole], [:comb, :twist, :comb])).passes()
}

test "a silent box misses every note" {
  expect judge(duet, []) == Verdict { wrong: [], missing: duet }
}

test "the right beat at the wrong pitch is traced to its hole and comb" {
  verdict = judge(duet, strikes([hole], [:comb, none, :comb]))
  expect verdict.wrong == [Strike { hole, peg: 2, note: Note { beat: 2, pitch: 2 } }]
  expect verdict.missing == [Note { beat: 2, pitch: -2 }]
}

test "the right pitch on the wrong beat doesn't pass" {
  verdict = judge(duet, strikes([hole], [:comb, :twist, none, :comb]))
  expect verdict.wrong.map(strike => strike.note) == [Note { beat: 3, pitch: -2 }]
}

test "the whole duet with one note more doesn't pass" {
  verdict = judge(duet, strikes([hole], [:comb, :twist, :comb, :comb]))
  expect verdict.missing.is_empty() and verdict.wrong.size == 1 and not verdict.passes()
}

test "a note that two combs sound at once is an extra note, and both are blamed" {
  holes = [Hole { step: 0, pitch: 0 }, Hole { step: 1, pitch: 0 }]
  three_notes = [0, 1, 2].map(beat => Note { beat, pitch: 0 })
  verdict = judge(three_notes, strikes(holes, [:comb, :comb]))
  expect verdict.missing.is_empty() and not verdict.passes()
  expect verdict.wrong.map(strike => (Int(strike.hole.step), Int(strike.peg))) == [(1, 0), (0, 1)]
}
