// The puzzle that's open, and the box that's being built for it.
import router
import storage
import extra/undo
import widgets/toasts
import ../rules/box { MusicBox, Refusal }
import ../rules/destination { destination_of }
import ../rules/duet { Duet }
import ../rules/mechanism { Hole, beat_count }
import ../rules/path { Part, Peg }
import ../rules/progress { first_visit, read_progress }
import ../rules/puzzle { Puzzle }
import ../rules/run { Run }
import ../rules/verdict { judge }
import ../rules/wording
import ../rules/workshop
import ./speaker { Speaker }

live saved =
  storage.slot("music-box", first_visit, from_text: read_progress, on.outside_change: catch_up())

pub live progress = @saved.value

// There's no puzzle in the workshop.
pub var puzzle: Puzzle? = destination_of(router.fragment(), @progress).puzzle
pub live id: Text = @puzzle?.id else workshop.id
live kit = @puzzle?.kit else workshop.kit

// Patching the last hole leaves a bare box too, so Redo has to be told which step was a Start over.
pub data Version { box: MusicBox, is_start_over: Bool = false }

var version = Version { box: @progress.draft(@id, @kit) }
pub live kept = @version.box
pub var history = undo.History<Version>.new()

// The cleared box that this tab last saved or took up.
var cleared: MusicBox? = none

// While a part is being dragged, the page shows the box that dropping it would make.
var trial: MusicBox? = none
pub live box = @trial else @kept

pub live beats = beat_count(@box.pegs)
pub live strikes = @box.strikes()
pub live duet = @puzzle?.duet else Duet.played_by(@box)
pub live verdict = judge(@duet.notes(), @strikes)

task follow_address {
  restart on router.url

  earlier_id = @id
  destination = destination_of(router.fragment(), @progress)
  @puzzle = destination.puzzle
  if @id != earlier_id {
    take_up_draft()

    // "Next duet" may be pressed far below the new duet's title and its entry in the top row.
    Window.scroll("html", 0, 0)
  } else {
    catch_up()
  }

  if destination.is_link_broken {
    toasts.show("That link doesn't lead to a duet, so here is another.", kind: :warning)
  }

  if router.fragment() != destination.shown_address {
    router.replace("#{destination.shown_address}")
  }
}

// Starts afresh from what's saved, where the only step to undo is a Start over.
fn take_up_draft() {
  @cleared = @progress.cleared_box(@id, @kit)
  @version = Version { box: @progress.draft(@id, @kit), is_start_over: @cleared is not none }
  @trial = none
  @history.clear()
  if @cleared is some(box) { @history.record(Version { box }) }
}

// If another tab has changed the draft, Undo mustn't erase that tab's work.
fn catch_up() {
  if @progress.draft(@id, @kit) != @kept or @progress.cleared_box(@id, @kit) != @cleared {
    take_up_draft()
  }
}

// A step that replaces the whole box can't wait to hear of another tab's save.
fn read_again() {
  @saved.read_again()
  catch_up()
}

fn save(just_cleared: MusicBox? = none) {
  @cleared = just_cleared
  (key, draft) = (@id, @kept)
  @saved.change(it => match just_cleared {
    some(full) => it.start_over(key, full)
    none => it.keep_draft(key, draft)
  })
}

pub fn record_pass(played: Puzzle, run: Run) {
  proved require run.earns_a_pass(played)

  @saved.change(it => it.record_pass(played, run))
}

// Makes a change to the box, or tells the player why it can't be made.
pub fn change(make: fn(edit MusicBox) fails Refusal) {
  var changed = @kept
  make(edit changed) catch refusal {
    toasts.show(wording.refusal(refusal))
    return
  }

  if changed == @kept { return }
  @history.change(edit @version, it => it = Version { box: changed })
  save()
}

pub fn try_out(make: fn(edit MusicBox) fails Refusal) {
  var tried = @kept
  make(edit tried) catch _ { return }
  @trial = tried
}

pub fn end_trial() { @trial = none }

pub fn step_back() {
  read_again()
  if @history.undo(edit @version) { save() }
}

pub fn step_forward() {
  read_again()
  before = @kept
  if not @history.redo(edit @version) { return }
  if @version.is_start_over { save(just_cleared: before) } else { save() }
}

pub fn start_over() {
  read_again()
  (before, bare) = (@kept, MusicBox(@kit))
  if before == bare { return }
  @history.change(edit @version, it => it = Version { box: bare, is_start_over: true })
  save(just_cleared: before)
}

pub fn toggle(hole: Hole) {
  change(it => it.toggle(hole))
  if @kept.holes.has(hole) { Speaker.pluck(hole.pitch, 0.0, false) }
}

pub fn place(part: Part, peg: Peg) { change(it => it.place(part, peg)) }

pub fn lift(peg: Peg) { change(it => it.lift(peg)) }
