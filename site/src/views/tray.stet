// The parts that haven't been put on the path yet.
import ../rules/path { Part }
import ../state/bench
import ../state/carry
import ../state/hand

table effect(part: Part) -> Str {
  :comb     => "plays the holes"
  :twist    => "high turns low"
  :reversal => "last goes first"
}

pub view Tray() {
  live is_all_bolted = Part.all.all(part => bench.box.kit.loose(part) == 0)

  <section class="tray" class.unused={@is_all_bolted} aria-label="The tray">
    <div class="wells">
      for part in Part.all { <Well part={part}/> }
    </div>
    <p>
      if @is_all_bolted {
        "This box comes ready built."
      } else {
        "Drag a part to a peg, or pick it and click one."
      }
    </p>
    if carry.moving is some(held) and held.to is none {
      <span class="carried" style.left="{held.x}px" style.top="{held.y}px">
        <Emblem part={held.part}/>
      </span>
    }
  </section>
}

view Well(part: Part) {
  live spare = bench.box.spare(part)

  <button
    id="tray-{part.name}"
    class="well plain"
    aria-label="{part.label}, {@spare} left"
    aria-pressed={hand.part == part}
    disabled={bench.kept.spare(part) == 0}
    on.click={hand.pick(part)}
    on.pointerdown={carry.press(event, if @spare > 0 { part } else { none }, none)}
    on.pointermove={carry.follow(event)}
    on.pointerup={carry.drop(event)}
    on.pointercancel={carry.cancel()}
  >
    <span class="spare">"{@spare}"</span>
    <Emblem part={part}/>
    <b>{part.label}</b>
    <small>{effect(part)}</small>
  </button>
}

pub view Emblem(part: Part) {
  <svg class="emblem" viewBox="0 0 40 28" aria-hidden="true">
    match part {
      :comb => {
        <path class="teeth" d="M25 3 H9 M25 8.5 H11 M25 14 H13 M25 19.5 H15 M25 25 H17"/>
        <rect class="spine" x="24" y="1" width="7" height="26" rx="2"/>
      }
      :twist => {
        <path class="face" d="M1 4 C13 4 15 9 20 14 C15 19 13 24 1 24 Z"/>
        <path class="back" d="M39 4 C27 4 25 9 20 14 C25 19 27 24 39 24 Z"/>
        <path class="edge" d="M1 4 C13 4 15 9 20 14 S27 24 39 24"/>
      }
      :reversal => <path class="arrows" d="M8 8 H32 l-6 -5 m6 5 l-6 5 M32 20 H8 l6 -5 m-6 5 l6 5"/>
    }
  </svg>
}
