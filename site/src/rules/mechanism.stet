// What sounds when a punched strip is pulled along a path.
import ./music { Note, Pitch }
import ./path { Part, Path, Peg, count_of, facing_after }

pub const strip_length = 8

pub type Step = Int where 0 <= it < strip_length
pub data Hole { step: Step, pitch: Pitch }

// One hole passing the comb on one peg, and the note that this makes.
pub data Strike { hole: Hole, peg: Peg, note: Note }

// By step, and then from low to high, so that the order of punching leaves no mark.
pub fn in_order(holes: [Hole]) -> List<Hole> {
  claim is_permutation(result, holes)
  claim every at in 1..result.size {
    result[at - 1].step < result[at].step
      or (result[at - 1].step == result[at].step and result[at - 1].pitch <= result[at].pitch)
  }

  holes.sorted_by(hole => (hole.step, hole.pitch))
}

// The note that a comb on this peg makes of this hole. The strip moves one peg a beat.
pub fn note_at(pegs: Path, peg: Peg, hole: Hole) -> Note {
  require peg < pegs.size
  spec twists = count_of(:twist, pegs[..peg])
  spec reversals = count_of(:reversal, pegs[..peg])
  claim result.pitch == if twists % 2 == 0 { hole.pitch } else { -hole.pitch }
  claim result.beat == peg + if reversals % 2 == 0 { hole.step } else { 7 - hole.step }

  // No note falls outside the beats that are played and drawn.
  claim 0 <= result.beat < beat_count(pegs)

  facing = facing_after(pegs[..peg])
  Note {
    beat: peg + if facing.is_backward { strip_length - 1 - hole.step } else { hole.step },
    pitch: if facing.is_upside_down { -hole.pitch } else { hole.pitch },
  }
}

// How many beats it takes for the whole strip to pass the last peg.
pub fn beat_count(pegs: Path) -> Int { pegs.size + strip_length - 1 }

// Everything that the box plays, comb by comb.
pub fn strikes(holes: [Hole], pegs: Path) -> List<Strike> {
  // Every note comes from a hole in the strip passing a comb on the path.
  claim every strike in result {
    holes.has(strike.hole)
      and strike.peg < pegs.size
      and pegs[strike.peg] == Part.comb
      and strike.note == note_at(pegs, strike.peg, strike.hole)
  }

  // Each hole sounds once at each comb.
  claim is_each_played_once(result, holes, pegs)
  claim result.size == holes.size * count_of(:comb, pegs)

  var found = List<Strike>()
  for peg, held in pegs {
    invariant is_each_played_once(found, holes, pegs[..peg])

    if held == Part.comb { found.append(strikes_at(holes, pegs, peg)) }
  }

  found
}

spec fn is_each_played_once(played: [Strike], holes: [Hole], pegs: [Part?]) -> Bool {
  every peg: Peg {
    every hole: Hole {
      played.count(strike => strike.peg == peg and strike.hole == hole)
        == if peg < pegs.size and pegs[peg] == Part.comb { holes.count_of(hole) } else { 0 }
    }
  }
}

fn strikes_at(holes: [Hole], pegs: Path, peg: Peg) -> List<Strike> {
  require peg < pegs.size

  holes.map(hole => Strike { hole, peg, note: note_at(pegs, peg, hole) })
}

pub proof fn any_order_plays_the_same(holes: [Hole], others: [Hole], pegs: Path) {
  require is_permutation(holes, others)
  claim is_permutation(strikes(holes, pegs), strikes(others, pegs))

  prove every strike in strikes(holes, pegs) + strikes(others, pegs) {
    strikes(holes, pegs).count_of(strike) == strikes(others, pegs).count_of(strike)
  } by {
    // Each count is that of the strike's hole, which the order doesn't change.
    once_for_each_hole(holes, pegs, strike)
    once_for_each_hole(others, pegs, strike)
  }
}

proof fn once_for_each_hole(holes: [Hole], pegs: Path, strike: Strike) {
  require strike.peg < pegs.size and pegs[strike.peg] == Part.comb
  require strike.note == note_at(pegs, strike.peg, strike.hole)
  claim strikes(holes, pegs).count_of(strike) == holes.count_of(strike.hole)

  prove strikes(holes, pegs).count_of(strike)
    == strikes(holes, pegs).count(other => other.peg == strike.peg and other.hole == strike.hole)
}

// Whatever else is on the path, one half twist between two combs turns a high note into a low one,
// and two half twists restore it.
pub proof fn two_twists_restore_the_pitch(pegs: Path, first: Peg, second: Peg, hole: Hole) {
  require first <= second < pegs.size

  spec twists = count_of(:twist, pegs[first..second])
  claim if twists == 1 {
    note_at(pegs, second, hole).pitch == -note_at(pegs, first, hole).pitch
  }

  claim if twists == 2 {
    note_at(pegs, second, hole).pitch == note_at(pegs, first, hole).pitch
  }
}
