// The puzzle that's open, and the box that's being built for it.
import router
import widgets/toasts
import ../rules/puzzle { Puzzle }
import ../rules/box { MusicBox, Refusal }
import ../rules/mechanism { Hole, beat_count }
import ../rules/songbook { songbook }
import ../rules/verdict { judge }
import ../rules/wording

pub var puzzle = addressed_puzzle()
pub var box = MusicBox(addressed_puzzle().kit)

pub live beats = beat_count(@box.pegs)
pub live strikes = @box.strikes()
pub live verdict = judge(@puzzle.duet.notes(), @strikes)

fn addressed_puzzle() -> Puzzle {
  id = router.fragment()
  songbook.first_where(entry => entry.id == id) else songbook[0]
}

task follow_address {
  restart on router.url

  @puzzle = addressed_puzzle()
  @box = MusicBox(@puzzle.kit)
}

pub fn toggle(hole: Hole) {
  @box.toggle(hole) catch refusal { toasts.show(wording.refusal(refusal), kind: :warning) }
}
