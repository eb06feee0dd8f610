// Where beats and pitches are drawn, as percentages. The path and the duet both go by these, which
// puts each peg right above the beat at which its comb starts to read.
import ../rules/music { Pitch, pitches, top_pitch }

pub fn across(beat: F64, beats: Int) -> F64 { ((beat + 0.5) * 100.0 / F64(beats)).round_to(2) }

pub fn down(pitch: Pitch) -> F64 {
  ((F64(top_pitch - pitch) + 0.5) * 100.0 / F64(pitches.size)).round_to(2)
}
