// A piece for two voices.
import ./music { Note, pitch_named }

// Each voice is in order of time. The voices only help the eye, since any comb may play any note.
pub data Duet { first: List<Note>, second: List<Note> }

pub fn Duet.notes(self) -> List<Note> { @first + @second }

// Reads two voices that are written with a word for each beat, such as "C5 .. E5".
pub fn Duet.written(first: Str, second: Str) -> Duet {
  Duet { first: written_voice(first), second: written_voice(second) }
}

fn written_voice(text: Str) -> List<Note> {
  var notes = List<Note>()
  for beat, word in text.words().list() {
    if word == ".." { continue }
    notes.push(Note { beat, pitch: pitch_named(word) else panic("a voice has an unknown note") })
  }

  notes
}

expect Duet.written("C5 .. E5", ".. B5").notes()
  == [Note { beat: 0, pitch: -1 }, Note { beat: 2, pitch: 1 }, Note { beat: 1, pitch: 5 }]
