// One trip of the strip along the path. A run keeps the box that it began with, so whatever happens
// on the bench meanwhile, it's that box which is heard and which may pass.
import ./box { MusicBox }
import ./crank { Crank }
import ./mechanism { Strike, beat_count }
import ./puzzle { Puzzle }

// What's being listened to: the player's box, or the duet as it should sound.
pub type Source = box | duet

// `id` is the duet's.
pub type Run {
  pub readonly source: Source,
  pub readonly id: Text,
  pub readonly box: MusicBox,
  pub readonly crank: Crank,
}
  claim Int(@crank.beats) == beat_count(@box.pegs)
  claim every method {
    @source == old @source
      and @id == old @id
      and identical(@box, old @box)
      and @crank.ticks >= old @crank.ticks
  }

pub fn Run.new(source: Source, id: Str, box: MusicBox) -> Run {
  claim result.source == source and result.id == id and result.box == box
  claim result.crank.beats_played() == 0 and not result.crank.is_at_end()

  Run { source, id, box, crank: Crank(u8(beat_count(box.pegs))) }
}

// Turns the crank, and returns the beats that it has just reached.
pub fn Run.turn(edit self, ticks: Int) -> List<Int> {
  claim result == range_list(old @crank.beats_played(), @crank.beats_played())
  claim @crank.ticks <= old @crank.ticks + max(ticks, 0)
  claim @crank.ticks == old @crank.ticks + max(ticks, 0) or @crank.is_at_end()

  @crank.turn(ticks)
}

// What the box plays on one beat.
pub fn Run.strikes_on(self, beat: Int) -> List<Strike> {
  claim every strike: Strike {
    result.count_of(strike)
      == if strike.note.beat == beat { @box.strikes().count_of(strike) } else { 0 }
  }

  @box.strikes().filter(strike => strike.note.beat == beat)
}

// Whether this run has played that very box, for that duet, from start to end.
pub fn Run.has_played(self, id: Str, box: MusicBox) -> Bool {
  claim result == (@source == :box and @id == id and @box == box and @crank.is_at_end())

  // No note of the box is left unplayed.
  claim if result {
    every strike in box.strikes() { 0 <= strike.note.beat < @crank.beats_played() }
  }

  @source == :box and @crank.is_at_end() and @id == id and @box == box
}

// An award takes a whole run of one box, which plays just the notes of the duet.
pub spec fn Run.earns_a_pass(self, puzzle: Puzzle) -> Bool {
  @source == :box
    and @id == puzzle.id
    and @crank.is_at_end()
    and is_permutation(@box.strikes().map(strike => strike.note), puzzle.duet.notes())
}
