// The puzzle that's open, and the box that's being built for it.
import router
import widgets/toasts
import ../rules/path { Part, Peg }
import ../rules/puzzle { Puzzle }
import ../rules/box { MusicBox, Refusal }
import ../rules/mechanism { Hole, beat_count }
import ../rules/songbook { songbook }
import ../rules/verdict { judge }
import ../rules/wording
import ./speaker { Speaker }

pub var puzzle = addressed_puzzle()
pub var box = MusicBox(addressed_puzzle().kit)

pub live beats = beat_count(@box.pegs)
pub live strikes = @box.strikes()
pub live verdict = judge(@puzzle.duet.notes(), @strikes)

fn addressed_puzzle() -> Puzzle {
  id = router.fragment()
  songbook.first_where(entry => entry.id == id) else songbook[0]
}

task follow_address {
  restart on router.url

  @puzzle = addressed_puzzle()
  @box = MusicBox(@puzzle.kit)
}

// Makes a change to the box, or tells the player why it can't be made.
fn change(make: fn(edit MusicBox) fails Refusal) {
  var changed = @box
  make(edit changed) catch refusal {
    toasts.show(wording.refusal(refusal))
    return
  }

  @box = changed
}

pub fn toggle(hole: Hole) {
  change(it => it.toggle(hole))
  if @box.holes.has(hole) { Speaker.pluck(hole.pitch, 0.0, false) }
}

pub fn place(part: Part, peg: Peg) { change(it => it.place(part, peg)) }

pub fn lift(peg: Peg) { change(it => it.lift(peg)) }
