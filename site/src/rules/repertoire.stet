// Every duet that comes with the box, in the order that they're played.
import ./cabinet { cabinet }
import ./progress { Progress }
import ./puzzle { Puzzle }
import ./songbook { songbook }

pub const repertoire: List<Puzzle> = songbook + cabinet

pub fn puzzle_at(address: Str) -> Puzzle? { repertoire.first_where(puzzle => puzzle.id == address) }

pub fn puzzle_after(id: Str) -> Puzzle? {
  at = try repertoire.find_where(puzzle => puzzle.id == id)
  repertoire.get(at + 1)
}

// Where the player carries on. Once they've passed every duet, that's the beginning again.
pub fn first_unpassed(progress: Progress) -> Puzzle {
  repertoire.first_where(puzzle => progress.award(puzzle) == :not_yet) else repertoire[0]
}
