// The path, with its pegs and the parts on them.
import icons { Icon }
import ../rules/path { Part, Peg, comb_number }
import ../rules/wording
import ../state/bench
import ../state/carry
import ../state/hand
import ../state/player
import ../state/spotlight
import ./ribbon { Holes, Ribbon }
import ./tray { Emblem }
import ./wheel { Wheel }

pub view Track() {
  <section class="track" aria-label="The path">
    <div class="ribbon">
      <Ribbon pegs={bench.box.pegs}/>
      <Holes
        holes={bench.box.holes}
        pegs={bench.box.pegs}
        time={spotlight.strip_time}
        wrong={bench.verdict.wrong.map(strike => strike.hole)}
      />
    </div>
    <div
      id="pegs"
      class="pegs"
      style.width="{F64(bench.box.pegs.size) * 100.0 / F64(bench.beats)}%"
    >
      for peg in 0..bench.box.pegs.size { <PegButton peg={peg}/> }
    </div>
    <Wheel/>
  </section>
}

view PegButton(peg: Peg) {
  live pegs = bench.box.pegs
  live loose_part = if bench.box.is_bolted(peg) { none } else { @pegs[peg] }

  <button
    id="peg-{peg + 1}"
    class="peg plain comb-{comb_number(@pegs, peg)}"
    class.loose={@loose_part is not none}
    class.wrong={bench.verdict.wrong.any(strike => strike.peg == peg)}
    class.ringing={player.ringing.any(strike => strike.peg == peg)}
    class.lit={spotlight.lit.any(strike => strike.peg == peg)}
    aria-label={wording.peg_contents(bench.box, peg)}
    on.click={if carry.is_plain_click(event) { hand.click(peg) }}
    on.pointerdown={carry.press(event, @loose_part, peg)}
    on.pointermove={carry.follow(event)}
    on.pointerup={carry.drop(event)}
    on.pointercancel={carry.cancel()}
    on.pointerenter={spotlight.point_at(:peg(peg))}
    on.pointerleave={spotlight.leave(:peg(peg))}
  >
    if @pegs[peg] is some(part) {
      <Fitting part={part}/>
    } else if hand.part is some(part) and carry.moving is none {
      <span class="offer"><Emblem part={part}/></span>
    }
    <span class="stud">
      if bench.box.is_bolted(peg) { <Icon name={icons.lock}/> }
    </span>
  </button>
}

view Fitting(part: Part) {
  match part {
    :comb => <span class="comb"><span class="lamp"></span></span>
    :twist => <span class="guide"></span>
    :reversal => <span class="drum"><Emblem part={part}/></span>
  }
}
