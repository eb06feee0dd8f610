// The path that the strip is threaded along. It's a row of pegs, one beat apart, and each peg holds
// at most one part.

pub const max_pegs = 13

pub type Peg = Int where 0 <= it < max_pegs

pub table Part | label: Str {
  comb         | "comb"
  twist        | "half twist"
  reversal     | "reversal"
}

pub type Path = List<Part?> where it.size <= max_pegs

// How the strip lies at some place on the path.
pub data Facing { is_backward: Bool = false, is_upside_down: Bool = false }

pub fn count_of(part: Part, pegs: [Part?]) -> Int {
  claim result == pegs.count_of(some(part))

  pegs.count(held => held == part)
}

// How many combs the strip has met before it reaches this peg.
pub fn comb_number(pegs: Path, peg: Peg) -> Int { count_of(:comb, pegs.first_items(peg)) }

// How the strip lies once it has passed all of these pegs.
pub fn facing_after(pegs: [Part?]) -> Facing {
  claim result.is_upside_down == (pegs.count(held => held == Part.twist) % 2 == 1)
  claim result.is_backward == (pegs.count(held => held == Part.reversal) % 2 == 1)

  var facing = Facing {}
  for held in pegs {
    if held == Part.twist { facing.is_upside_down = not facing.is_upside_down }
    if held == Part.reversal { facing.is_backward = not facing.is_backward }
  }

  facing
}
