// The part that the player has picked from the tray, and what a click on a peg does with it.
import widgets/toasts
import ../rules/path { Part, Peg }
import ./bench

var picked = Part.comb

// When the picked part runs out, the next one that's left takes its place.
pub live part = if bench.box.spare(@picked) > 0 {
  some(@picked)
} else {
  Part.all.first_where(other => bench.box.spare(other) > 0)
}

pub fn pick(choice: Part) { @picked = choice }

pub fn click(peg: Peg) {
  if bench.box.pegs[peg] is some(held) {
    bench.lift(peg)
    @picked = held
  } else if @part is some(part) {
    bench.place(part, peg)
  } else {
    toasts.show("The tray is empty.")
  }
}
