// The player's music box. Every change to it goes through this file, which keeps it within what the
// puzzle allows.
import ./mechanism { Hole, Strike, strikes }
import ./path { Part, Path, Peg, count_of }

// What a puzzle gives the player. `bolted` is the path as it comes, whose parts can't be moved, and
// the other counts are of loose parts.
pub data Kit { holes: Size, bolted: Path, combs: u8 = 0, twists: u8 = 0, reversals: u8 = 0 }

pub fn Kit.loose(self, part: Part) -> Int {
  claim if part == :comb { result == @combs }
  claim if part == :twist { result == @twists }
  claim if part == :reversal { result == @reversals }

  match part {
    :comb => Int(@combs)
    :twist => Int(@twists)
    :reversal => Int(@reversals)
  }
}

// Whether a box with these holes and this path stays within the kit.
pub spec fn Kit.allows(self, holes: [Hole], pegs: [Part?]) -> Bool {
  holes.size <= @holes
    and (every hole: Hole { holes.count_of(hole) <= 1 })
    and (every part: Part {
      pegs.count_of(some(part)) <= @bolted.count_of(some(part)) + @loose(part)
    })
    and pegs.size == @bolted.size
    and (every peg, held in @bolted { held is none or pegs[peg] == held })
}

pub type Refusal = out_of_holes | out_of(Part) | bolted(Part) | peg_taken | peg_empty

pub type MusicBox { pub readonly kit: Kit, pub readonly holes: List<Hole>, pub readonly pegs: Path }
  claim @holes.size <= @kit.holes
  claim every hole: Hole { @holes.count_of(hole) <= 1 }
  claim every part: Part {
    count_of(part, @pegs) <= count_of(part, @kit.bolted) + @kit.loose(part)
  }
  claim @pegs.size == @kit.bolted.size
  claim every peg, held in @kit.bolted { held is none or @pegs[peg] == held }

pub fn MusicBox.new(take kit: Kit) -> MusicBox {
  claim result.kit == old kit and result.holes.is_empty() and result.pegs == old kit.bolted

  MusicBox { pegs: kit.bolted, holes: [], kit }
}

pub fn MusicBox.strikes(self) -> List<Strike> {
  claim result == strikes(@holes, @pegs)

  strikes(@holes, @pegs)
}

pub fn MusicBox.holes_left(self) -> Int { @kit.holes - @holes.size }

// How many of this part are still in the tray.
pub fn MusicBox.spare(self, part: Part) -> Int {
  // Each part of the kit is either on the path or in the tray.
  claim result >= 0
  claim result + @pegs.count_of(some(part)) == @kit.bolted.count_of(some(part)) + @kit.loose(part)

  count_of(part, @kit.bolted) + @kit.loose(part) - count_of(part, @pegs)
}

pub fn MusicBox.is_bolted(self, peg: Peg) -> Bool {
  require peg < @pegs.size

  @kit.bolted[peg] is not none
}

// Punches a hole, or patches it if it's there already.
pub fn MusicBox.toggle(edit self, hole: Hole) {
  claim fails == (not old @holes.has(hole) and old @holes.size == @kit.holes)
  claim if fails { identical(self, old self) } else { @holes.has(hole) != old @holes.has(hole) }
  claim if succeeds and not old @holes.has(hole) { @holes == old @holes + [hole] }
  claim every other: Hole { other == hole or @holes.has(other) == old @holes.has(other) }
  claim identical(@pegs, old @pegs) and identical(@kit, old @kit)

  if @holes.has(hole) {
    @holes.retain(other => other != hole)
  } else {
    if @holes_left() == 0 { fail Refusal.out_of_holes }
    @holes.push(hole)
  }
}

pub fn MusicBox.place(edit self, part: Part, peg: Peg) {
  require peg < @pegs.size
  claim succeeds == (old @pegs[peg] is none and old @spare(part) > 0)
  claim if fails { identical(self, old self) } else { @pegs[peg] == part }
  claim every other in 0..@pegs.size { other == peg or @pegs[other] == old @pegs[other] }
  claim identical(@holes, old @holes) and identical(@kit, old @kit)

  if @pegs[peg] is not none { fail Refusal.peg_taken }
  if @spare(part) == 0 { fail Refusal.out_of(part) }
  @pegs[peg] = part
}

// Puts a part back in the tray, and returns it.
pub fn MusicBox.lift(edit self, peg: Peg) -> ignorable Part {
  require peg < @pegs.size
  claim succeeds == (old @pegs[peg] is not none and @kit.bolted[peg] is none)
  claim if fails {
    identical(self, old self)
  } else {
    @pegs[peg] is none and old @pegs[peg] == result
  }

  claim every other in 0..@pegs.size { other == peg or @pegs[other] == old @pegs[other] }
  claim identical(@holes, old @holes) and identical(@kit, old @kit)

  part = @pegs[peg] else fail Refusal.peg_empty
  if @is_bolted(peg) { fail Refusal.bolted(part) }
  @pegs[peg] = none
  part
}

pub fn MusicBox.slide(edit self, from: Peg, to: Peg) {
  require from < @pegs.size and to < @pegs.size
  spec is_loose = old @pegs[from] is not none and old @kit.bolted[from] is none
  claim succeeds == (is_loose and (to == from or old @pegs[to] is none))
  claim if fails { identical(self, old self) } else { @pegs[to] == old @pegs[from] }
  claim if succeeds and to != from { @pegs[from] is none }
  claim every other in 0..@pegs.size {
    other == from or other == to or @pegs[other] == old @pegs[other]
  }

  // No part is lost or gained on the way.
  claim every part: Part { count_of(part, @pegs) == count_of(part, old @pegs) }
  claim identical(@holes, old @holes) and identical(@kit, old @kit)

  if to != from and @pegs[to] is not none { fail Refusal.peg_taken }
  @place(@lift(from), to)
}

// Builds a box by the moves that a player would make, so that one which comes from storage or from
// a link can't have more than its kit allows.
pub fn MusicBox.assemble(take kit: Kit, holes: [Hole], pegs: Path) -> MusicBox? {
  claim (result is not none) == (old kit).allows(holes, pegs)
  claim if result is some(built) {
    built.kit == old kit and built.holes == holes and built.pegs == pegs
  }

  var box = MusicBox(kit)
  if pegs.size != box.pegs.size { return none }
  spec is_allowed = box.kit.allows(holes, pegs)
  for at, hole in holes {
    invariant box.kit == old kit and box.pegs == box.kit.bolted
    invariant if is_allowed { box.holes == holes[..at] }

    box.toggle(hole) catch _ { return none }
  }

  for peg, held in pegs {
    invariant if is_allowed { box.pegs == pegs[..peg] + box.kit.bolted[peg..] }

    if held is some(part) and not box.is_bolted(peg) {
      prove if is_allowed {
        every at in 0..pegs.size { box.pegs[at] is none or box.pegs[at] == pegs[at] }
      }

      prove if is_allowed { box.pegs.count_of(held) < pegs.count_of(held) }
      box.place(part, peg) catch _ { return none }
    }
  }

  if box.holes == holes and box.pegs == pegs { box } else { none }
}

// No box that a player has built is turned away, or changed, when it's put together again.
pub proof fn any_box_can_be_reassembled(box: MusicBox) {
  claim MusicBox.assemble(box.kit, box.holes, box.pegs) == box
}
