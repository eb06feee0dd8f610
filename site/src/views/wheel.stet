// The crank's wheel. Dragging it round plays the box at the speed of the hand, and a click starts
// or stops the motor. The keyboard has the buttons below for that.
import math { pi, tau }
import ../state/player
import ../state/spotlight

const beats_per_turn = 4.0

// Near the axle, a tiny movement would be a huge angle.
const dead_zone = 0.08

// A press that turns the wheel by less than this many radians is a click.
const click_slack = 0.12

data Grip { pointer: Int, angle: F64?, travel: F64 = 0.0, was_playing: Bool }

fn angle_of(event: PointerEvent) -> F64? {
  (x, y) = (event.x / event.width - 0.5, event.y / event.height - 0.5)
  if x.hypot(y) < dead_zone { none } else { y.atan2(x) }
}

pub view Wheel() {
  var grip: Grip? = none
  live degrees = (player.strip_time + 1.0) * 360.0 / beats_per_turn

  fn take_hold(event: PointerEvent) {
    if event.button != 0 { return }
    if @grip is some(held) and held.pointer != event.id { return }
    @grip = Grip { pointer: event.id, angle: angle_of(event), was_playing: player.is_playing(:box) }
    spotlight.clear()
    player.take_handle()
  }

  fn follow(event: PointerEvent) {
    held = @grip else return
    if held.pointer != event.id { return }
    angle = angle_of(event)
    swing = if (held.angle, angle) is (some(from), some(to)) {
      (to - from + pi).floor_mod(tau) - pi
    } else {
      0.0
    }

    @grip = Grip { ..held, angle, travel: held.travel + swing.abs() }
    player.turn_by_hand(swing / tau * beats_per_turn)
  }

  fn let_go(event: PointerEvent) {
    held = @grip else return
    if held.pointer != event.id { return }
    @grip = none
    if held.travel < click_slack and not held.was_playing { player.start_or_stop(:box) }
  }

  <div class="housing">
    <svg
      class="wheel"
      viewBox="-50 -50 100 100"
      role="img"
      aria-label="The crank. Drag it clockwise to play the box by hand."
      on.pointerdown={take_hold(event)}
      on.pointermove={follow(event)}
      on.pointerup={let_go(event)}
      on.pointercancel={@grip = none}
    >
      <g class="gear" transform="rotate({@degrees.round_to(1)})">
        <circle class="cogs" r="45" pathLength="64"/>
        <circle class="rim" r="39"/>
        for spoke in 0..5 {
          <path class="spoke" d="M0 0 Q-9 -20 0 -37" transform="rotate({spoke * 72})"/>
        }
        <path class="arm" d="M0 0 L21 21"/>
        <circle class="hub" r="7"/>
        <circle class="knob" cx="23" cy="23" r="11"/>
      </g>
    </svg>
    <small aria-hidden="true">"turn me ↻"</small>
  </div>
}
