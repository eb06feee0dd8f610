// The duet as rings, with what the box plays drawn over it.
import ../rules/mechanism { Strike }
import ../rules/music { Note, pitch_name, pitches }
import ../rules/path { comb_number }
import ../rules/wording
import ../state/bench
import ../state/player
import ../state/spotlight
import ./grid

fn x_of(note: Note, beats: Int) -> F64 { grid.across(F64(note.beat), beats) }

// Strikes that double a note are fanned out, so that each can be seen and pointed at.
fn doubling_shift(strikes: [Strike], strike: Strike) -> Int {
  twins = strikes.filter(other => other.note == strike.note)
  twins.sum(other => (strike.peg - other.peg).clamp(-1, 1) * 5)
}

pub view Roll() {
  <section class="roll" aria-label="The duet">
    <div class="beats" aria-hidden="true">
      for beat in 1..=bench.beats { <span>"{beat}"</span> }
    </div>
    <div class="felt" class.passed={player.has_passed}>
      <div class="notes">
        <svg aria-hidden="true">
          <Lines/>
          <Voice notes={bench.duet.first} is_second={false}/>
          <Voice notes={bench.duet.second} is_second={true}/>
        </svg>
        if player.crank.ticks > 0 and not player.crank.is_at_end() {
          <span
            class="playhead"
            style.left="{grid.across(player.crank.time(), bench.beats)}%"
          ></span>
        }
        for note in bench.duet.notes() key note { <Wanted note={note}/> }
        for strike in bench.strikes key (strike.hole, strike.peg) { <Played strike={strike}/> }
        for strike in spotlight.foreseen key strike.peg { <Foreseen strike={strike}/> }
      </div>
    </div>
    <footer>
      <h3>"The duet"</h3>
      <ul class="legend">
        <li><i class="ring"></i>"wanted"</li>
        <li><i class="dot comb-0"></i>"played"</li>
        <li><i class="diamond"></i>"wrong"</li>
      </ul>
    </footer>
  </section>
}

view Lines() {
  for pitch in pitches {
    y = grid.down(pitch)
    <line class="rule" class.middle={pitch == 0} x1="0" x2="100%" y1="{y}%" y2="{y}%"/>
  }
  for beat in 0..bench.beats {
    x = grid.across(F64(beat), bench.beats)
    <line class="rule faint" x1="{x}%" x2="{x}%" y1="0" y2="100%"/>
  }
}

// A thread through the notes of one voice, which breaks at a long rest.
view Voice(notes: [Note], is_second: Bool) {
  for at in 1..notes.size {
    (from, to) = (notes[at - 1], notes[at])
    if to.beat - from.beat > 2 { continue }
    <line
      class="thread"
      class.second={is_second}
      x1="{x_of(from, bench.beats)}%"
      y1="{grid.down(from.pitch)}%"
      x2="{x_of(to, bench.beats)}%"
      y2="{grid.down(to.pitch)}%"
    />
  }
}

view Wanted(note: Note) {
  <span
    class="note wanted"
    class.ringing={player.is_ringing(:duet, note)}
    class.missing={bench.verdict.missing.has(note)}
    role="img"
    aria-label="Wanted: {wording.note(note)}"
    style.left="{x_of(note, bench.beats)}%"
    style.top="{grid.down(note.pitch)}%"
    on.pointerup={player.audition(note)}
  >
    {pitch_name(note.pitch).first_bytes(1)}
  </span>
}

view Played(strike: Strike) {
  live is_wrong = bench.verdict.wrong.has(strike)
  live outcome = if @is_wrong { "Wrong" } else { "Played" }

  <span
    class="note played comb-{comb_number(bench.box.pegs, strike.peg)}"
    class.wrong={@is_wrong}
    class.lit={spotlight.lit.has(strike)}
    class.ringing={player.ringing.has(strike)}
    role="img"
    aria-label="{@outcome}: {wording.note(strike.note)}, from {wording.origin(strike)}"
    style.left="{x_of(strike.note, bench.beats)}%"
    style.top="{grid.down(strike.note.pitch)}%"
    style.margin-left="{doubling_shift(bench.strikes, strike)}px"
    on.pointerup={player.audition(strike.note)}
    on.pointerenter={spotlight.point_at(:strike(strike))}
    on.pointerleave={if not event.touch { spotlight.leave(:strike(strike)) }}
  >
    {pitch_name(strike.note.pitch).first_bytes(1)}
  </span>
}

view Foreseen(strike: Strike) {
  <span
    class="note foreseen comb-{comb_number(bench.box.pegs, strike.peg)}"
    style.left="{x_of(strike.note, bench.beats)}%"
    style.top="{grid.down(strike.note.pitch)}%"
  ></span>
}
