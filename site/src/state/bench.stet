// The puzzle that's open, and the box that's being built for it.
import widgets/toasts
import ../rules/box { MusicBox, Refusal }
import ../rules/mechanism { Hole, beat_count }
import ../rules/songbook { songbook }
import ../rules/verdict { judge }
import ../rules/wording

pub var puzzle = songbook[0]
pub var box = MusicBox(songbook[0].kit)

pub live beats = beat_count(@box.pegs)
pub live strikes = @box.strikes()
pub live verdict = judge(@puzzle.duet.notes(), @strikes)

pub fn toggle(hole: Hole) {
  @box.toggle(hole) catch refusal { toasts.show(wording.refusal(refusal), kind: :warning) }
}
