// Every duet that comes with the box, in the order that they're played.
import ./cabinet { cabinet }
import ./progress { Progress }
import ./puzzle { Puzzle }
import ./songbook { songbook }

pub const repertoire: List<Puzzle> = songbook + cabinet

pub fn puzzle_at(address: Str) -> Puzzle? {
  // No other number or spelling opens a duet.
  claim if result is some(puzzle) { repertoire.has(puzzle) and puzzle.id == address }
  claim (result is none) == every puzzle in repertoire { puzzle.id != address }

  repertoire.first_where(puzzle => puzzle.id == address)
}

pub fn puzzle_after(id: Str) -> Puzzle? {
  at = try repertoire.find_where(puzzle => puzzle.id == id)
  repertoire.get(at + 1)
}

// Where the player carries on. Once they've passed every duet, that's the beginning again.
pub fn first_unpassed(progress: Progress) -> Puzzle {
  claim every at, puzzle in repertoire {
    if progress.award(puzzle) == :not_yet
        and (every earlier in 0..at { progress.award(repertoire[earlier]) != :not_yet }) {
      result == puzzle
    }
  }

  claim if every puzzle in repertoire { progress.award(puzzle) != :not_yet } {
    result == repertoire[0]
  }

  repertoire.first_where(puzzle => progress.award(puzzle) == :not_yet) else repertoire[0]
}

// No two duets are saved under one id, and an address that's cut short opens none of them.
pub proof fn an_address_opens_only_its_duet(at: Size, cut: Str) {
  require at < repertoire.size

  spec id = repertoire[at].id
  claim every other in 0..repertoire.size { other == at or repertoire[other].id != id }
  claim puzzle_at(id) == repertoire[at]
  claim if cut.size < id.size and id.starts_with(cut) { puzzle_at(cut) is none }

  prove every other in 0..repertoire.size {
    other == at or not id.starts_with(repertoire[other].id)
  }
}
