// Free play. Whatever the box plays there is the duet, and it can be sent to a friend as a puzzle.
import ./box { Kit }
import ./path { max_pegs }

pub const id = "workshop"

pub const kit = Kit {
  holes: 12,
  bolted: List.filled(max_pegs, none),
  combs: 4,
  twists: 3,
  reversals: 3,
}

// The workshop opens with this on the bench, so that there's something to hear.
pub const sample = "1e2d4b5c7e-c_t_c__r_c_tc"
