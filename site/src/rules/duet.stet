// A piece for two voices.
import ./box { MusicBox }
import ./mechanism { in_order, strikes }
import ./music { Note, pitch_named }

part proofs/duet

// Each voice is in order of time. The voices only help the eye, since any comb may play any note.
pub data Duet { first: List<Note>, second: List<Note> }

pub fn Duet.notes(self) -> List<Note> {
  claim every note: Note {
    result.count_of(note) == @first.count_of(note) + @second.count_of(note)
  }

  @first + @second
}

// Reads two voices that are written with a word for each beat, such as "C5 .. E5".
pub fn Duet.written(first: Str, second: Str) -> Duet {
  Duet { first: written_voice(first), second: written_voice(second) }
}

fn written_voice(text: Str) -> List<Note> {
  var notes = List<Note>()
  for beat, word in text.words().list() {
    if word == ".." { continue }
    notes.push(Note { beat, pitch: pitch_named(word) else panic("a voice has an unknown note") })
  }

  notes
}

// No note is doubled, and no more than two sound together.
pub spec fn fits_two_voices(notes: [Note]) -> Bool {
  (every note: Note { notes.count_of(note) <= 1 })
    and (every beat: Int { notes.count(note => note.beat == beat) <= 2 })
}

// Shares notes out between two voices. A note that's doubled is kept once, and when more than two
// sound together only the highest and the lowest are kept.
pub fn Duet.arranged(notes: [Note]) -> Duet {
  claim is_permutation(notes, result.notes()) == fits_two_voices(notes)

  var duet = Duet { first: [], second: [] }
  sorted = notes.sorted_by(note => (note.beat, note.pitch))
  chords = sorted.chunks_by(note => note.beat)
  for at, chord in chords {
    invariant is_permutation(duet.first + duet.second, chords[..at].flat_map(outer_notes))

    (lowest, highest) = (chord[0], chord[chord.size - 1])
    if lowest != highest {
      duet.first.push(highest)
      duet.second.push(lowest)
    } else if leap(duet.first, lowest) <= leap(duet.second, lowest) {
      duet.first.push(lowest)
    } else {
      duet.second.push(lowest)
    }
  }

  proof keeps_what_fits(sorted)
  prove is_permutation(duet.first + duet.second, kept_notes(sorted))
  proof fit_in_any_order(notes, sorted)
  proof fit_in_any_order(notes, kept_notes(sorted))
  duet
}

pub fn Duet.played_by(box: MusicBox) -> Duet {
  Duet.arranged(strikes(in_order(box.holes), box.pegs).map(strike => strike.note))
}

// How far a voice would have to go to reach this note. One that hasn't begun would rather wait.
fn leap(voice: [Note], note: Note) -> i128 {
  last = voice.last() else return i128.max_value()
  i128((note.pitch - last.pitch).abs()) + note.beat - last.beat
}

test "notes are arranged by height, and a lone note joins the nearer voice" {
  duet = Duet.written("G5 A5 G5 .. B5", ".. C5 .. B4")
  expect Duet.arranged(duet.notes().reversed()) == duet
}

expect Duet.written("C5 .. E5", ".. B5").notes()
  == [Note { beat: 0, pitch: -1 }, Note { beat: 2, pitch: 1 }, Note { beat: 1, pitch: 5 }]
