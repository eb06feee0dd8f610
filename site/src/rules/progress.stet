// What's kept between visits. The maps go by the puzzle's id.
import json { Json }
import ./box { Kit, MusicBox }
import ./notation { box_code, read_box, read_design }
import ./puzzle { Puzzle }
import ./run { Run }
import ./workshop { current_id }

// Other files can't write these, so `record_pass` is the only way to an award.
pub type Progress {
  pub readonly drafts: Map<Text, Text> = Map(),
  pub readonly fewest_holes: Map<Text, Int> = Map(),
  // What Start over cleared, for each duet whose box hasn't been changed since.
  pub readonly cleared: Map<Text, Text> = Map(),
}
  claim every method except [record_pass] { identical(@fewest_holes, old @fewest_holes) }

pub Progress is Json

pub const first_visit = Progress {
  drafts: Map.of([workshop.sample], code => (Text(workshop.id), Text(code))),
}

pub type Award = not_yet | passed | star

pub fn Progress.keep_draft(edit self, id: Str, box: MusicBox) {
  claim @draft(id, box.kit) == box

  // Nothing is left that could be brought back over this work.
  claim every kit: Kit { @cleared_box(id, kit) is none }
  claim @has_same_boxes(old self, apart_from: id)

  @drafts[id] = box_code(box)
  _ = @cleared.swap_remove(id)
}

pub fn Progress.start_over(edit self, id: Str, box: MusicBox) {
  claim @draft(id, box.kit) == MusicBox(box.kit)
  claim @cleared_box(id, box.kit) == box
  claim @has_same_boxes(old self, apart_from: id)

  @keep_draft(id, MusicBox(box.kit))
  @cleared[id] = box_code(box)
}

// Whether every other duet has the same draft in both, and the same cleared box.
pub spec fn Progress.has_same_boxes(self, other: Progress, apart_from: Str) -> Bool {
  every id: Text {
    id == apart_from
      or (@drafts.get(id) == other.drafts.get(id) and @cleared.get(id) == other.cleared.get(id))
  }
}

// A draft that can't be read, or that the kit doesn't allow, gives way to a fresh box.
pub fn Progress.draft(self, id: Str, kit: Kit) -> MusicBox {
  // Whatever has been saved, the player has this kit and no other.
  claim result.kit == kit
  claim never panics
  claim if not @drafts.has(id) { result == MusicBox(kit) }

  read_box(@drafts.get(id) else "", kit) else MusicBox(kit)
}

pub fn Progress.cleared_box(self, id: Str, kit: Kit) -> MusicBox? {
  claim if result is some(box) { box.kit == kit }
  claim never panics

  read_box(try @cleared.get(id), kit)
}

pub fn Progress.record_pass(edit self, puzzle: Puzzle, run: Run) {
  proved require run.earns_a_pass(puzzle)

  // With more combs than the puzzle gives, a box could earn a star that it doesn't deserve.
  require run.box.kit == puzzle.kit
  spec id = puzzle.id
  spec holes = run.box.holes.size
  claim @fewest_holes.get(id) == min(holes, (old @fewest_holes).get(id) else holes)

  // No other duet gains a record or has its own changed, and no box is touched.
  claim every other: Text {
    other == id or @fewest_holes.get(other) == (old @fewest_holes).get(other)
  }

  claim identical(@drafts, old @drafts) and identical(@cleared, old @cleared)

  // No record is ever lost, or made worse.
  claim every other, record in old @fewest_holes {
    @fewest_holes.get(other) is some(now) and now <= record
  }

  used = run.box.holes.size
  @fewest_holes[puzzle.id] = min(used, @fewest_holes.get(puzzle.id) else used)
}

pub fn Progress.award(self, puzzle: Puzzle) -> Award {
  spec record = @fewest_holes.get(puzzle.id)
  claim (result == :not_yet) == (record is none)
  claim (result == :star) == (record is some(fewest) and fewest <= puzzle.fewest_holes)

  holes = @fewest_holes.get(puzzle.id) else return :not_yet
  if holes <= puzzle.fewest_holes { :star } else { :passed }
}

pub data Tally { passed: Int, starred: Int }

pub fn Progress.tally(self, puzzles: [Puzzle]) -> Tally {
  claim result.passed == puzzles.count(puzzle => @fewest_holes.has(puzzle.id))
  claim result.starred == puzzles.count(
    puzzle => @fewest_holes.get(puzzle.id) is some(record) and record <= puzzle.fewest_holes
  )

  // A starred duet counts as passed too.
  claim result.starred <= result.passed <= puzzles.size

  Tally {
    passed: puzzles.count(puzzle => @award(puzzle) != :not_yet),
    starred: puzzles.count(puzzle => @award(puzzle) == :star),
  }
}

// Whatever is passed, a duet that wasn't played keeps the award that it had. The one that was
// played is passed, and has the star just if it had it before or this box has few enough holes.
pub fn a_pass_changes_one_award(before: Progress, played: Puzzle, run: Run, other: Puzzle) -> Bool {
  proved require run.earns_a_pass(played)
  require run.box.kit == played.kit
  claim result

  var after = copy before
  after.record_pass(played, run)
  earns_star = before.award(played) == :star or run.box.holes.size <= played.fewest_holes
  after.award(played) == (if earns_star { Award.star } else { :passed })
    and (other.id == played.id or after.award(other) == before.award(other))
}

// Reads what any release has saved.
pub fn read_progress(text: Str) -> Progress? { (try json.try_decode<Progress>(text)).merged() }

// A friend's duet may have been saved under several orders of its holes. This puts it under its one
// id, with its best record, and with the draft and the cleared box of the order that has most work.
fn Progress.merged(self) -> Progress {
  claim never panics

  // No award is lost or made worse, and none is made up or given to another duet.
  claim keeps_best_records(@fewest_holes, result.fewest_holes)

  // A duet's draft and cleared box were saved together, for that duet, so Undo never brings one
  // order's box back over another's work. No order that's dropped had more.
  claim every id: Text {
    not result.has_box(id) or any source in @drafts.keys() + @cleared.keys() {
      current_id(source) == id
        and result.drafts.get(id) == @drafts.get(source)
        and result.cleared.get(id) == @cleared.get(source)
    }
  }

  claim every saved_id: Text {
    not @has_box(saved_id)
      or (result.has_box(current_id(saved_id))
        and result.work(current_id(saved_id)) >= @work(saved_id))
  }

  sources = @fullest_ids()
  Progress {
    drafts: moved(@drafts, sources),
    fewest_holes: best_records(@fewest_holes),
    cleared: moved(@cleared, sources),
  }
}

spec fn Progress.has_box(self, id: Str) -> Bool { @drafts.has(id) or @cleared.has(id) }

spec fn keeps_best_records(saved: Map<Text, Int>, kept: Map<Text, Int>) -> Bool {
  (every id, holes in saved { kept.get(current_id(id)) is some(best) and best <= holes })
    and every id, best in kept {
      any saved_id, holes in saved { current_id(saved_id) == id and holes == best }
    }
}

fn best_records(saved: Map<Text, Int>) -> Map<Text, Int> {
  claim keeps_best_records(saved, result)

  var best = Map<Text, Int>()
  for saved_id, holes in saved {
    id = current_id(saved_id)
    best[id] = min(holes, best.get(id) else holes)
  }

  best
}

// For each duet that has a box, the saved id that has most work. A tie goes to the first.
fn Progress.fullest_ids(self) -> Map<Text, Text> {
  claim every id, source in result { current_id(source) == id and @has_box(source) }
  claim every saved_id: Text {
    not @has_box(saved_id)
      or (result.get(current_id(saved_id)) is some(source) and @work(source) >= @work(saved_id))
  }

  var fullest = Map<Text, Text>()
  saved_ids = @drafts.keys() + @cleared.keys()
  for at, saved_id in saved_ids {
    invariant every seen in saved_ids[..at] {
      fullest.get(current_id(seen)) is some(source) and @work(source) >= @work(seen)
    }

    id = current_id(saved_id)
    if fullest.get(id) is some(rival) and @work(rival) >= @work(saved_id) { continue }
    fullest[id] = saved_id
  }

  fullest
}

// The holes and parts in a draft count first, and then those in a cleared box.
fn Progress.work(self, id: Str) -> (Int, Int) {
  (pieces_in(@drafts.get(id) else ""), pieces_in(@cleared.get(id) else ""))
}

fn pieces_in(code: Str) -> Int {
  design = read_design(code) else return 0
  design.holes.size + design.pegs.count(held => held is not none)
}

fn moved(boxes: Map<Text, Text>, sources: Map<Text, Text>) -> Map<Text, Text> {
  claim every id: Text {
    result.get(id) == if sources.get(id) is some(source) { boxes.get(source) } else { none }
  }

  var kept = Map<Text, Text>()
  for id, saved_id in sources {
    if boxes.get(saved_id) is some(code) { kept[id] = code }
  }

  kept
}

// Saving loses nothing, since the browser keeps the progress as JSON.
pub proof fn progress_reads_back(progress: Progress) {
  claim json.try_decode<Progress>(json.encode(progress)) == progress
}

// Nor does reading it change anything, unless an earlier release saved a duet under another id.
pub proof fn only_older_ids_are_merged(progress: Progress) {
  require every id: Text {
    current_id(id) == id or not (progress.has_box(id) or progress.fewest_holes.has(id))
  }

  claim progress.merged() == progress

  spec merged = progress.merged()
  prove every id: Text { merged.fewest_holes.get(id) == progress.fewest_holes.get(id) }
  prove every id: Text { merged.drafts.get(id) == progress.drafts.get(id) }
  prove every id: Text { merged.cleared.get(id) == progress.cleared.get(id) }
}
