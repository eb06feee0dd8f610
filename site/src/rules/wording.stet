// How the page names things and explains them.
import ./box { Refusal }
import ./mechanism { Hole, Strike }
import ./music { Note, pitch_name }

pub fn note(it: Note) -> Text { "{pitch_name(it.pitch)} on beat {it.beat + 1}" }

pub fn hole(it: Hole) -> Text { "{pitch_name(it.pitch)} at step {it.step + 1}" }

pub fn origin(strike: Strike) -> Text {
  "the hole {hole(strike.hole)} and the comb on peg {strike.peg + 1}"
}

pub fn refusal(reason: Refusal) -> Text {
  match reason {
    :out_of_holes => "You're out of holes. Click one to patch it, and punch it somewhere else."
    :out_of(part) => "There's no {part.label} left in the tray."
    :bolted(part) => "That {part.label} is bolted down."
    :peg_taken => "That peg already holds a part."
    :peg_empty => "That peg is empty."
  }
}
