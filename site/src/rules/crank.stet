// How far the box has been cranked. It's counted in whole ticks, so that no beat is skipped or
// played twice, however unevenly the handle is turned.

pub const ticks_per_beat = 1000

// The crank starts one beat before the music, so beat 0 sounds when it has turned a whole beat.
pub type Crank { pub readonly beats: u8, pub readonly ticks: Int = 0 }
  claim 0 <= @ticks <= (Int(@beats) + 1) * ticks_per_beat

pub fn Crank.new(beats: u8) -> Crank {
  claim result.beats == beats and result.beats_played() == 0 and not result.is_at_end()

  Crank { beats }
}

fn Crank.last_tick(self) -> Int { (Int(@beats) + 1) * ticks_per_beat }

pub fn Crank.is_at_end(self) -> Bool {
  claim result == (@ticks == (Int(@beats) + 1) * ticks_per_beat)
  claim if result { @beats_played() == @beats }

  @ticks == @last_tick()
}

pub fn Crank.beats_played(self) -> Int {
  claim 0 <= result <= @beats
  claim every beat in 0..Int(@beats) { (beat < result) == (@ticks >= (beat + 1) * ticks_per_beat) }

  min(@ticks / ticks_per_beat, Int(@beats))
}

// Turns the crank, and returns the beats that it has just reached. A ratchet stops it from going
// backward.
pub fn Crank.turn(edit self, ticks: Int) -> List<Int> {
  claim @ticks == min(old @ticks + max(ticks, 0), @last_tick()) and @beats == old @beats
  claim result.size == @beats_played() - old @beats_played()
  claim every at, beat in result { beat == old @beats_played() + at }

  first = @beats_played()
  @ticks += ticks.clamp(0, @last_tick() - @ticks)
  List.filled_by(@beats_played() - first, at => first + at)
}

// The beat that the music has got to, with its fraction. It's -1 before the crank has moved.
pub fn Crank.time(self) -> F64 { F64(@ticks) / F64(ticks_per_beat) - 1.0 }

test "a beat sounds just as the crank reaches it" {
  var crank = Crank(3)
  expect crank.turn(999) == []
  expect crank.turn(1) == [0]
  expect crank.turn(-500) == [] and crank.time() == 0.0
  expect crank.turn(2500) == [1, 2] and not crank.is_at_end()
  expect crank.turn(9000) == [] and crank.is_at_end()
}

test "any cranking at all plays each beat once, in order" (beats: u8, turns: List<i16>) {
  var crank = Crank(beats), played = List<Int>()
  for ticks in turns { played.append(crank.turn(ticks)) }
  played.append(crank.turn(Int.max_value()))
  expect played == List.filled_by(beats, beat => beat)
}
