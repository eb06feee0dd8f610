// The player's music box. Every change to it goes through this file, which keeps it within what the
// puzzle allows.
import ./mechanism { Hole, Strike, strikes }
import ./path { Part, Path, Peg, count_of }

// What a puzzle gives the player. `bolted` is the path as it comes, whose parts can't be moved, and
// the other counts are of loose parts.
pub data Kit { holes: Size, bolted: Path, combs: u8 = 0, twists: u8 = 0, reversals: u8 = 0 }

pub fn Kit.loose(self, part: Part) -> Int {
  match part {
    :comb => Int(@combs)
    :twist => Int(@twists)
    :reversal => Int(@reversals)
  }
}

pub type Refusal = out_of_holes | out_of(Part) | bolted(Part) | peg_taken | peg_empty

pub type MusicBox { pub readonly kit: Kit, pub readonly holes: List<Hole>, pub readonly pegs: Path }
  claim @holes.size <= @kit.holes
  claim every hole: Hole { @holes.count_of(hole) <= 1 }
  claim every part: Part {
    count_of(part, @pegs) <= count_of(part, @kit.bolted) + @kit.loose(part)
  }
  claim @pegs.size == @kit.bolted.size
  claim every peg, held in @kit.bolted { held is none or @pegs[peg] == held }

pub fn MusicBox.new(take kit: Kit) -> MusicBox { MusicBox { pegs: kit.bolted, holes: [], kit } }

pub fn MusicBox.strikes(self) -> List<Strike> { strikes(@holes, @pegs) }

pub fn MusicBox.holes_left(self) -> Int { @kit.holes - @holes.size }

// How many of this part are still in the tray.
pub fn MusicBox.spare(self, part: Part) -> Int {
  count_of(part, @kit.bolted) + @kit.loose(part) - count_of(part, @pegs)
}

pub fn MusicBox.is_bolted(self, peg: Peg) -> Bool {
  require peg < @pegs.size

  @kit.bolted[peg] is not none
}

// Punches a hole, or patches it if it's there already.
pub fn MusicBox.toggle(edit self, hole: Hole) {
  claim fails == (not old @holes.has(hole) and old @holes.size == @kit.holes)
  claim if fails { identical(self, old self) } else { @holes.has(hole) != old @holes.has(hole) }
  claim every other: Hole { other == hole or @holes.has(other) == old @holes.has(other) }
  claim identical(@pegs, old @pegs) and identical(@kit, old @kit)

  if @holes.has(hole) {
    @holes.retain(other => other != hole)
  } else {
    if @holes_left() == 0 { fail Refusal.out_of_holes }
    @holes.push(hole)
  }
}

pub fn MusicBox.place(edit self, part: Part, peg: Peg) {
  require peg < @pegs.size
  claim succeeds == (old @pegs[peg] is none and old @spare(part) > 0)
  claim if fails { identical(self, old self) } else { @pegs[peg] == part }
  claim every other in 0..@pegs.size { other == peg or @pegs[other] == old @pegs[other] }
  claim identical(@holes, old @holes) and identical(@kit, old @kit)

  if @pegs[peg] is not none { fail Refusal.peg_taken }
  if @spare(part) == 0 { fail Refusal.out_of(part) }
  @pegs[peg] = part
}

// Puts a part back in the tray, and returns it.
pub fn MusicBox.lift(edit self, peg: Peg) -> ignorable Part {
  require peg < @pegs.size
  claim succeeds == (old @pegs[peg] is not none and @kit.bolted[peg] is none)
  claim if fails {
    identical(self, old self)
  } else {
    @pegs[peg] is none and old @pegs[peg] == result
  }

  claim every other in 0..@pegs.size { other == peg or @pegs[other] == old @pegs[other] }
  claim identical(@holes, old @holes) and identical(@kit, old @kit)

  part = @pegs[peg] else fail Refusal.peg_empty
  if @is_bolted(peg) { fail Refusal.bolted(part) }
  @pegs[peg] = none
  part
}

pub fn MusicBox.slide(edit self, from: Peg, to: Peg) {
  require from < @pegs.size and to < @pegs.size
  claim if fails { identical(self, old self) } else { @pegs[to] == old @pegs[from] }

  // No part is lost or gained on the way.
  claim every part: Part { count_of(part, @pegs) == count_of(part, old @pegs) }
  claim identical(@holes, old @holes) and identical(@kit, old @kit)

  if to != from and @pegs[to] is not none { fail Refusal.peg_taken }
  @place(@lift(from), to)
}

// Builds a box by the moves that a player would make, so that one which comes from storage or from
// a link can't have more than its kit allows.
pub fn MusicBox.assemble(take kit: Kit, holes: [Hole], pegs: Path) -> MusicBox? {
  var box = MusicBox(kit)
  if pegs.size != box.pegs.size { return none }
  for hole in holes {
    box.toggle(hole) catch _ { return none }
  }

  for peg, held in pegs {
    if held is some(part) and not box.is_bolted(peg) {
      box.place(part, peg) catch _ { return none }
    }
  }

  if box.holes == holes and box.pegs == pegs { box } else { none }
}
