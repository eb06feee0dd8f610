// Cranking the box, and listening to the duet as it should sound.
import ../rules/crank { Crank, ticks_per_beat }
import ../rules/music { Note }
import ../rules/path { comb_number }
import ./bench
import ./speaker { Speaker }

const milliseconds_per_beat = 340.0
const stereo_spread = 0.4

pub type Source = box | duet

pub var source = Source.box
pub var crank = Crank(u8(bench.beats))
pub var is_motor_on = false

pub live has_finished = @source == :box and @crank.is_at_end()
pub live has_passed = @has_finished and bench.puzzle is not none and bench.verdict.passes()

// The beat whose notes have just sounded.
pub live ringing_beat = if @crank.is_at_end() { none } else { some(@crank.beats_played() - 1) }

// The strikes that have just sounded.
pub live ringing = bench.strikes.filter(strike => is_ringing(:box, strike.note))

// Where the strip is. It stays wound back while the duet itself is playing.
pub live strip_time = if @source == :box { @crank.time() } else { -1.0 }

pub fn is_playing(wanted: Source) -> Bool { @is_motor_on and @source == wanted }

pub fn is_ringing(from: Source, note: Note) -> Bool {
  @source == from and @ringing_beat == note.beat
}

fn rewind(next: Source) {
  @source = next
  @crank = Crank(u8(bench.beats))
  @is_motor_on = false
}

// A run counts only if it's one box from start to finish.
task rewind_after_change {
  restart on bench.box, bench.id

  rewind(:box)
}

pub fn start_or_stop(wanted: Source) {
  Speaker.warm_up()
  was_playing = is_playing(wanted)
  rewind(if was_playing { :box } else { wanted })
  @is_motor_on = not was_playing
}

// The hand takes over from the motor, wherever it has got to.
pub fn take_handle() {
  Speaker.warm_up()
  if @source == :duet or @crank.is_at_end() { rewind(:box) }
  @is_motor_on = false
}

pub fn turn_by_hand(beats: F64) {
  if not @is_motor_on { turn(beats) }
}

task run_motor {
  run while @is_motor_on

  var last_frame = await Window.next_frame()
  loop {
    now = await Window.next_frame()

    // A hidden tab gets no frames, so a long gap counts as a short one.
    turn(min(now - last_frame, 100.0) / milliseconds_per_beat)
    last_frame = now
  }
}

fn turn(beats: F64) {
  if @crank.is_at_end() { return }
  for beat in @crank.turn((beats * F64(ticks_per_beat)).round().to_int_clamped()) {
    match @source {
      :box => sound_box(beat)
      :duet => sound_duet(beat)
    }
  }

  if @crank.is_at_end() { finish() }
}

fn finish() {
  @is_motor_on = false
  if @has_passed { bench.record_pass() }
  if @source == :duet { rewind(:box) }
}

pub fn audition(note: Note) { Speaker.pluck(note.pitch, 0.0, false) }

// The combs, like the duet's voices, take turns at the left and the right.
fn pan(voice: Int) -> F64 {
  if voice % 2 == 0 { -stereo_spread } else { stereo_spread }
}

fn sound_box(beat: Int) {
  for strike in bench.strikes {
    if strike.note.beat != beat { continue }
    voice = comb_number(bench.box.pegs, strike.peg)
    Speaker.pluck(strike.note.pitch, pan(voice), bench.verdict.wrong.has(strike))
  }
}

fn sound_duet(beat: Int) {
  for voice, notes in [bench.duet.first, bench.duet.second] {
    for note in notes {
      if note.beat == beat { Speaker.pluck(note.pitch, pan(voice), false) }
    }
  }
}
