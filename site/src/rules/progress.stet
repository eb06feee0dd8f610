// What's kept between visits. Both maps go by the puzzle's id.
import json { Json }
import ./box { Kit, MusicBox }
import ./notation { Design, read_design }
import ./puzzle { Puzzle }

pub data Progress { drafts: Map<Text, Text> = Map(), fewest_holes: Map<Text, Int> = Map() }
Progress is Json

pub type Award = not_yet | passed | star

pub fn Progress.keep_draft(edit self, id: Str, box: MusicBox) {
  @drafts[id] = Design { holes: box.holes, pegs: box.pegs }.code()
}

// A draft that can't be read, or that the kit doesn't allow, gives way to a fresh box.
pub fn Progress.draft(self, id: Str, kit: Kit) -> MusicBox {
  design = read_design(@drafts.get(id) else "") else return MusicBox(kit)
  MusicBox.assemble(kit, design.holes, design.pegs) else MusicBox(kit)
}

pub fn Progress.record_pass(edit self, id: Str, holes: Int) {
  claim @fewest_holes.get(id) == min(holes, (old @fewest_holes).get(id) else holes)

  // No record is ever lost, or made worse.
  claim every other, record in old @fewest_holes {
    @fewest_holes.get(other) is some(now) and now <= record
  }

  @fewest_holes[id] = min(holes, @fewest_holes.get(id) else holes)
}

pub fn Progress.award(self, puzzle: Puzzle) -> Award {
  holes = @fewest_holes.get(puzzle.id) else return :not_yet
  if holes <= puzzle.fewest_holes { :star } else { :passed }
}
