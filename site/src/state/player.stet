// Cranking the box, and listening to the duet as it should sound.
import ../rules/crank { ticks_per_beat }
import ../rules/music { Note }
import ../rules/path { comb_number }
import ../rules/run { Run, Source }
import ./bench
import ./speaker { Speaker }

const milliseconds_per_beat = 340.0
const stereo_spread = 0.4

var run = Run(:box, bench.id, bench.box)
live source = @run.source
pub live crank = @run.crank
pub var is_motor_on = false

pub live has_finished = @run.has_played(bench.id, bench.box)
pub live has_passed = @has_finished and bench.puzzle is not none and bench.verdict.passes()

// The beat whose notes have just sounded.
pub live ringing_beat = if @crank.is_at_end() { none } else { some(@crank.beats_played() - 1) }

// The strikes that have just sounded.
pub live ringing = bench.strikes.filter(strike => is_ringing(:box, strike.note))

// Where the strip is. It stays wound back while the duet itself is playing.
pub live strip_time = if @source == :box { @crank.time() } else { -1.0 }

pub fn is_playing(wanted: Source) -> Bool { @is_motor_on and @source == wanted }

pub fn is_ringing(from: Source, note: Note) -> Bool {
  @source == from and @ringing_beat == note.beat
}

fn rewind(next: Source) {
  @run = Run(next, bench.id, bench.box)
  @is_motor_on = false
}

// A run counts only for the box that it began with, so there's no use in going on after a change.
task rewind_after_change {
  restart on bench.box, bench.id

  rewind(:box)
}

pub fn start_or_stop(wanted: Source) {
  Speaker.warm_up()
  was_playing = is_playing(wanted)
  rewind(if was_playing { :box } else { wanted })
  @is_motor_on = not was_playing
}

// The hand takes over from the motor, wherever it has got to.
pub fn take_handle() {
  Speaker.warm_up()
  if @source == :duet or @crank.is_at_end() { rewind(:box) }
  @is_motor_on = false
}

pub fn turn_by_hand(beats: F64) {
  if not @is_motor_on { turn(beats) }
}

task run_motor {
  run while @is_motor_on

  var last_frame = await Window.next_frame()
  loop {
    now = await Window.next_frame()

    // A hidden tab gets no frames, so a long gap counts as a short one.
    turn(min(now - last_frame, 100.0) / milliseconds_per_beat)
    last_frame = now
  }
}

fn turn(beats: F64) {
  if @crank.is_at_end() { return }
  for beat in @run.turn((beats * F64(ticks_per_beat)).round().to_int_clamped()) {
    match @source {
      :box => sound_box(beat)
      :duet => sound_duet(beat)
    }
  }

  if @crank.is_at_end() { finish() }
}

fn finish() {
  @is_motor_on = false
  if @has_passed and bench.puzzle is some(puzzle) { bench.record_pass(puzzle, @run) }
  if @source == :duet { rewind(:box) }
}

pub fn audition(note: Note) { Speaker.pluck(note.pitch, 0.0, false) }

// The combs, like the duet's voices, take turns at the left and the right.
fn pan(voice: Int) -> F64 {
  if voice % 2 == 0 { -stereo_spread } else { stereo_spread }
}

fn sound_box(beat: Int) {
  for strike in @run.strikes_on(beat) {
    voice = comb_number(@run.box.pegs, strike.peg)
    Speaker.pluck(strike.note.pitch, pan(voice), bench.verdict.wrong.has(strike))
  }
}

fn sound_duet(beat: Int) {
  for voice, notes in [bench.duet.first, bench.duet.second] {
    for note in notes {
      if note.beat == beat { Speaker.pluck(note.pitch, pan(voice), false) }
    }
  }
}
