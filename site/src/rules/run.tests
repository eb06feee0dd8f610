import ./box { Kit }
import ./mechanism { Hole }

const kit = Kit { holes: 2, bolted: [:comb, none, none], combs: 1, reversals: 1 }

fn crab() -> MusicBox {
  holes = [Hole { step: 0, pitch: 1 }, Hole { step: 7, pitch: 3 }]
  MusicBox.assemble(kit, holes, [:comb, :reversal, :comb]) else panic("the kit allows this")
}

test "however it's turned, a run plays each note of its box once, in order" (turns: List<i16>) {
  var run = Run(:box, "crab", crab()), heard = List<(Int, Int)>()
  for ticks in turns.map(turn => Int(turn)) + [Int.max_value()] {
    for beat in run.turn(ticks) {
      for strike in run.strikes_on(beat) { heard.push((beat, strike.note.pitch)) }
    }
  }

  expect heard == [(0, 1), (2, 3), (7, 3), (9, 1)]
}

test "a run counts only at its end, and only for its own box and duet" {
  var run = Run(:box, "crab", crab())
  _ = run.turn(10_999)
  expect not run.has_played("crab", crab())
  _ = run.turn(1)
  expect run.has_played("crab", crab())
  expect not run.has_played("echo", crab()) and not run.has_played("crab", MusicBox(kit))
}

test "listening to the duet isn't a run of the box" {
  var run = Run(:duet, "crab", crab())
  _ = run.turn(11_000)
  expect run.crank.is_at_end() and not run.has_played("crab", crab())
}
