// What's kept between visits. The maps go by the puzzle's id.
import json { Json }
import ./box { Kit, MusicBox }
import ./gift { ordered_id }
import ./notation { box_code, read_box, read_design }
import ./puzzle { Puzzle }
import ./run { Run }
import ./workshop

part merging

// Other modules can't write these. So an award is either earned, by `record_pass`, or was in the
// text that `read_progress` read, which is believed.
pub type Progress {
  pub readonly drafts: Map<Text, Text> = Map(),
  pub readonly fewest_holes: Map<Text, Int> = Map(),
  // What Start over cleared, for each duet whose box hasn't been changed since.
  pub readonly cleared: Map<Text, Text> = Map(),
}
  claim every method except [record_pass] { identical(@fewest_holes, old @fewest_holes) }

pub Progress is Json

pub const first_visit = Progress {
  drafts: Map.of([workshop.sample], code => (Text(workshop.id), Text(code))),
}

pub type Award = not_yet | passed | star

pub fn Progress.keep_draft(edit self, id: Str, box: MusicBox) {
  claim @draft(id, box.kit) == box

  // Nothing is left that could be brought back over this work.
  claim every kit: Kit { @cleared_box(id, kit) is none }
  claim @has_same_boxes(old self, apart_from: id)

  @drafts[id] = box_code(box)
  _ = @cleared.swap_remove(id)
}

pub fn Progress.start_over(edit self, id: Str, box: MusicBox) {
  claim @draft(id, box.kit) == MusicBox(box.kit)
  claim @cleared_box(id, box.kit) == box
  claim @has_same_boxes(old self, apart_from: id)

  @keep_draft(id, MusicBox(box.kit))
  @cleared[id] = box_code(box)
}

// Whether every other duet has the same draft in both, and the same cleared box.
pub spec fn Progress.has_same_boxes(self, other: Progress, apart_from: Str) -> Bool {
  every id: Text {
    id == apart_from
      or (@drafts.get(id) == other.drafts.get(id) and @cleared.get(id) == other.cleared.get(id))
  }
}

// A draft that can't be read, or that the kit doesn't allow, gives way to a fresh box.
pub fn Progress.draft(self, id: Str, kit: Kit) -> MusicBox {
  // Whatever has been saved, the player has this kit and no other.
  claim result.kit == kit
  claim never panics
  claim if not @drafts.has(id) { result == MusicBox(kit) }

  read_box(@drafts.get(id) else "", kit) else MusicBox(kit)
}

pub fn Progress.cleared_box(self, id: Str, kit: Kit) -> MusicBox? {
  claim if result is some(box) { box.kit == kit }
  claim never panics

  read_box(try @cleared.get(id), kit)
}

pub fn Progress.record_pass(edit self, puzzle: Puzzle, run: Run) {
  proved require run.earns_a_pass(puzzle)

  // With more combs than the puzzle gives, a box could earn a star that it doesn't deserve.
  require run.box.kit == puzzle.kit
  spec id = puzzle.id
  spec holes = run.box.holes.size
  claim @fewest_holes.get(id) == min(holes, (old @fewest_holes).get(id) else holes)

  // No other duet gains a record or has its own changed, and no box is touched.
  claim every other: Text {
    other == id or @fewest_holes.get(other) == (old @fewest_holes).get(other)
  }

  claim identical(@drafts, old @drafts) and identical(@cleared, old @cleared)

  // No record is ever lost, or made worse.
  claim every other, record in old @fewest_holes {
    @fewest_holes.get(other) is some(now) and now <= record
  }

  used = run.box.holes.size
  @fewest_holes[puzzle.id] = min(used, @fewest_holes.get(puzzle.id) else used)
}

pub fn Progress.award(self, puzzle: Puzzle) -> Award {
  spec record = @fewest_holes.get(puzzle.id)
  claim (result == :not_yet) == (record is none)
  claim (result == :star) == (record is some(fewest) and fewest <= puzzle.fewest_holes)

  holes = @fewest_holes.get(puzzle.id) else return :not_yet
  if holes <= puzzle.fewest_holes { :star } else { :passed }
}

pub data Tally { passed: Int, starred: Int }

pub fn Progress.tally(self, puzzles: [Puzzle]) -> Tally {
  claim result.passed == puzzles.count(puzzle => @fewest_holes.has(puzzle.id))
  claim result.starred == puzzles.count(
    puzzle => @fewest_holes.get(puzzle.id) is some(record) and record <= puzzle.fewest_holes
  )

  // A starred duet counts as passed too.
  claim result.starred <= result.passed <= puzzles.size

  Tally {
    passed: puzzles.count(puzzle => @award(puzzle) != :not_yet),
    starred: puzzles.count(puzzle => @award(puzzle) == :star),
  }
}

// Whatever is passed, a duet that wasn't played keeps the award that it had. The one that was
// played is passed, and has the star just if it had it before or this box has few enough holes.
pub proof fn a_pass_changes_one_award(before: Progress, played: Puzzle, run: Run, other: Puzzle) {
  require run.earns_a_pass(played) and run.box.kit == played.kit

  spec after = before.after_pass(played, run)
  spec earns_star = before.award(played) == :star or run.box.holes.size <= played.fewest_holes
  claim after.award(played) == if earns_star { Award.star } else { :passed }
  claim other.id == played.id or after.award(other) == before.award(other)
}

// Only the proof above uses this, since a claim can't make a call that edits.
fn Progress.after_pass(self, played: Puzzle, run: Run) -> Progress {
  proved require run.earns_a_pass(played)
  require run.box.kit == played.kit

  var after = copy self
  after.record_pass(played, run)
  after
}

// Reads what any release has saved. merging.stet has `merged`.
pub fn read_progress(text: Str) -> Progress? { (try json.try_decode<Progress>(text)).merged() }

// Saving loses nothing, since the browser keeps the progress as JSON.
pub proof fn progress_reads_back(progress: Progress) {
  claim json.try_decode<Progress>(json.encode(progress)) == progress
}
