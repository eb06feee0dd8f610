// The paper strip, laid flat for punching.
import icons { Icon }
import ../rules/box { MusicBox }
import ../rules/mechanism { Hole, strip_length }
import ../rules/music { pitch_name, pitches, top_pitch }
import ../rules/wording
import ../state/bench
import ../state/player
import ../state/spotlight

fn spot_id(hole: Hole) -> HtmlName { "spot-{hole.step}-{pitch_name(hole.pitch)}" }

// Where an arrow key leads. It stops at the paper's edges.
fn neighbor(hole: Hole, key: Str) -> Hole? {
  match key {
    "ArrowLeft" => Hole { ..hole, step: max(hole.step - 1, 0) }
    "ArrowRight" => Hole { ..hole, step: min(hole.step + 1, strip_length - 1) }
    "ArrowUp" => Hole { ..hole, pitch: min(hole.pitch + 1, top_pitch) }
    "ArrowDown" => Hole { ..hole, pitch: max(hole.pitch - 1, -top_pitch) }
    else => none
  }
}

pub view Strip() {
  // The Tab key stops at just this one of the strip's 88 places.
  var cursor = Hole { step: 0, pitch: 0 }

  fn move_cursor(event: KeyEvent) {
    next = neighbor(@cursor, event.key) else return
    if event.alt or event.meta { return }
    event.prevent_default()
    Window.focus(spot_id(next))
  }

  <section class="strip" aria-label="The strip">
    <div class="steps" aria-hidden="true">
      for step in 1..=strip_length { <span>"{step}"</span> }
    </div>
    <div class="paper" on.keydown={move_cursor(event)}>
      for pitch in pitches {
        <div class="line" class.middle={pitch == 0}>
          <span class="name" aria-hidden="true">{pitch_name(pitch)}</span>
          for step in 0..strip_length {
            hole = Hole { step, pitch }
            <Spot hole={hole} is_cursor={hole == @cursor} on.visit={@cursor = hole}/>
          }
        </div>
      }
      if bench.box.holes.is_empty() { <p class="invitation">"Click the paper to punch a hole"</p> }
    </div>
    <footer>
      <h3>"The strip"</h3>
      <p class="tally">"{bench.box.holes.size} of {bench.box.kit.holes} holes"</p>
      <Edits/>
    </footer>
  </section>
}

// A place where a hole can be punched.
view Spot(hole: Hole, is_cursor: Bool, on.visit) {
  <button
    id={spot_id(hole)}
    tabindex={if is_cursor { 0 } else { -1 }}
    class="spot plain"
    class.wrong={bench.verdict.wrong.any(strike => strike.hole == hole)}
    class.ringing={player.ringing.any(strike => strike.hole == hole)}
    class.lit={spotlight.lit.any(strike => strike.hole == hole)}
    aria-label={wording.hole(hole)}
    aria-pressed={bench.box.holes.has(hole)}
    on.click={bench.toggle(hole)}
    on.pointerenter={spotlight.point_at(:hole(hole))}
    on.pointerleave={spotlight.leave(:hole(hole))}
    on.focus={
      on.visit()
      spotlight.point_at(:hole(hole))
    }
    on.blur={spotlight.leave(:hole(hole))}
  ></button>
}

view Edits() {
  <button
    class="ghost icon"
    aria-label="Undo"
    data-tip="Undo"
    disabled={not bench.history.can_undo()}
    on.click={bench.step_back()}
  >
    <Icon name={icons.undo_2}/>
  </button>
  <button
    class="ghost icon"
    aria-label="Redo"
    data-tip="Redo"
    disabled={not bench.history.can_redo()}
    on.click={bench.step_forward()}
  >
    <Icon name={icons.redo_2}/>
  </button>
  <button
    class="ghost icon"
    aria-label="Start over"
    data-tip="Start over"
    disabled={bench.box == MusicBox(bench.box.kit)}
    on.click={bench.start_over()}
  >
    <Icon name={icons.eraser}/>
  </button>
}
