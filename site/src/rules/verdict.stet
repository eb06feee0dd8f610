// Whether what the box plays is the duet, and where it goes wrong if it isn't.
import ./mechanism { Strike }
import ./music { Note }

pub data Verdict {
  // The strikes whose note isn't in the duet, or is sounded more often than the duet asks. When two
  // combs double a note, neither is more to blame, so both are here.
  wrong: List<Strike>,
  missing: List<Note>,
}

pub fn Verdict.passes(self) -> Bool { @wrong.is_empty() and @missing.is_empty() }

pub fn judge(duet: [Note], played: [Strike]) -> Verdict {
  spec heard = played.map(strike => strike.note)
  claim result.passes() == is_permutation(heard, duet)
  claim every strike: Strike {
    result.wrong.has(strike)
      == (played.has(strike) and heard.count_of(strike.note) > duet.count_of(strike.note))
  }

  claim every note: Note {
    result.missing.has(note) == (heard.count_of(note) < duet.count_of(note))
  }

  // A box never passes with a note that nobody asked for, or with one left out.
  claim if result.passes() { played.size == duet.size }
  claim if result.passes() {
    every strike in played { duet.has(strike.note) }
  }

  sounded = played.map(strike => strike.note)
  Verdict {
    wrong: played.filter(strike => times(strike.note, sounded) > times(strike.note, duet)),
    missing: duet.filter(note => times(note, sounded) < times(note, duet)),
  }
}

fn times(note: Note, notes: [Note]) -> Int { notes.count(other => other == note) }
