// Pitches and notes. The box has eleven white keys, from F4 to B5. They lie evenly on both sides of
// D5, so a tune that's turned upside down keeps the size of every interval.

pub const top_pitch = 5

// A pitch counts the lines above the middle of the strip.
pub type Pitch = Int where -top_pitch <= it <= top_pitch

// Beats count from 0 in the code, and from 1 on the page.
pub data Note { beat: Int, pitch: Pitch }

pub table pitch_name(pitch: Pitch) -> Str {
  5  => "B5"
  4  => "A5"
  3  => "G5"
  2  => "F5"
  1  => "E5"
  0  => "D5"
  -1 => "C5"
  -2 => "B4"
  -3 => "A4"
  -4 => "G4"
  -5 => "F4"
}

table semitones_from_d5(lines: Int) -> Int {
  0    => 0
  1    => 2
  2    => 3
  3    => 5
  4    => 7
  else => 9
}

pub fn frequency(pitch: Pitch) -> F64 {
  semitones = semitones_from_d5(pitch.abs()) * if pitch < 0 { -1 } else { 1 }

  // D5 is five semitones above the A at 440 hertz.
  440.0 * (F64(semitones + 5) / 12.0).exp2()
}

// Every pitch, in the order that they're drawn, from the top down.
pub const pitches: List<Pitch> = [5, 4, 3, 2, 1, 0, -1, -2, -3, -4, -5]

pub fn pitch_named(name: Str) -> Pitch? { pitches.first_where(pitch => pitch_name(pitch) == name) }

expect pitch_named("C5") == -1
expect pitch_named("C7") is none

test "the box is in tune" {
  expect pitches.map(pitch => frequency(pitch).to_fixed(0))
    == ["988", "880", "784", "698", "659", "587", "523", "494", "440", "392", "349"]
}
