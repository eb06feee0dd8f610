// How the page names things and explains them.
import ./box { MusicBox, Refusal }
import ./mechanism { Hole, Strike }
import ./music { Note, pitch_name }
import ./path { Part, Path, Peg, facing_after }
import ./verdict { Verdict }

pub fn note(it: Note) -> Text { "{pitch_name(it.pitch)} on beat {it.beat + 1}" }

pub fn hole(it: Hole) -> Text { "{pitch_name(it.pitch)} at step {it.step + 1}" }

pub fn origin(strike: Strike) -> Text {
  "the hole {hole(strike.hole)} and the comb on peg {strike.peg + 1}"
}

table reading(is_backward: Bool, is_upside_down: Bool) -> Str {
  false | false => "forward"
  true  | false => "backward"
  false | true  => "upside down"
  true  | true  => "backward and upside down"
}

// What's on a peg, as in "Peg 5: comb, reading backward".
pub fn peg_contents(box: MusicBox, peg: Peg) -> Text {
  part = box.pegs[peg] else return "Peg {peg + 1}: empty"
  facing = facing_after(box.pegs[..peg])
  var text = "Peg {peg + 1}: {if box.is_bolted(peg) { "bolted " } else { "" }}{part.label}"
  if part == :comb {
    text.add(", reading {reading(facing.is_backward, facing.is_upside_down)}")
  }

  text
}

// Where these parts are, as in "peg 3" or "pegs 1, 2 and 4".
pub fn pegs_holding(part: Part, pegs: Path) -> Text {
  var numbers = List<Text>()
  for peg, held in pegs {
    if held == part { numbers.push("{peg + 1}") }
  }

  last = numbers.pop() else return "no peg"
  if numbers.is_empty() { "peg {last}" } else { "pegs {numbers.join(", ")} and {last}" }
}

pub fn score(verdict: Verdict, wanted: Int) -> Text {
  played = "{wanted - verdict.missing.size} of {wanted} notes played"
  if verdict.wrong.is_empty() { "{played}." } else { "{played}, and {verdict.wrong.size} wrong." }
}

pub table standing(is_wrong: Bool, is_in_duet: Bool, is_workshop: Bool) -> Str {
  false | _     | _     => "is right"
  true  | true  | _     => "is doubled"
  true  | false | false => "isn't in the duet"
  true  | false | true  => "is a third voice"
}

// What the report says of a traced note: its name, which is set in bold, and then the rest.
pub fn trace(strike: Strike, its_standing: Str) -> (Text, Text) {
  ("{note(strike.note)} ", "{its_standing}. It comes from {origin(strike)}.")
}

// The report keeps room for this, which is the most that it says.
pub fn longest_trace() -> Text {
  strike = Strike { hole: Hole { step: 7, pitch: 3 }, peg: 12, note: Note { beat: 19, pitch: 3 } }
  (name, rest) = trace(strike, standing(true, false, false))
  name + rest
}

test "no trace has more letters than the longest" (hole_traced: Hole, peg: Peg) {
  strike = Strike { hole: hole_traced, peg, note: Note { beat: peg + hole_traced.step, pitch: 0 } }
  (name, rest) = trace(strike, standing(each(false, true), each(false, true), each(false, true)))
  expect name.size + rest.size <= longest_trace().size
}

pub fn economy(notes: Int, holes: Int) -> Text {
  "{notes.with_noun("note", "notes")} from {holes.with_noun("hole", "holes")}."
}

pub fn refusal(reason: Refusal) -> Text {
  match reason {
    :out_of_holes => "You're out of holes. Click one to patch it, and punch it somewhere else."
    :out_of(part) => "There's no {part.label} left in the tray."
    :bolted(part) => "That {part.label} is bolted down."
    :peg_taken => "That peg already holds a part."
    :peg_empty => "That peg is empty."
  }
}
