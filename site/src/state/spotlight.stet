// What the player is pointing at. Its holes, combs and notes all light up together.
import ../rules/mechanism { Hole, Strike, strikes }
import ../rules/path { Peg }
import ./bench
import ./player

pub type Subject = hole(Hole) | peg(Peg) | strike(Strike)

var subject: Subject? = none

pub live lit = bench.strikes.filter(strike => match @subject {
  some(:hole(hole)) => strike.hole == hole
  some(:peg(peg)) => strike.peg == peg
  some(:strike(chosen)) => strike == chosen
  none => false
})

// The one note that's being traced back, as long as the box still plays it.
pub live traced: Strike? = if @subject is some(:strike(_)) { @lit.first() } else { none }

// What a hole would play, if it were punched where the player is pointing.
pub live foreseen = if @subject is some(:hole(hole)) and not bench.box.holes.has(hole) {
  strikes([hole], bench.box.pegs)
} else {
  List<Strike>()
}

// A traced note brings the strip to the moment when its hole is under its comb.
pub live strip_time = if @traced is some(strike) and not player.is_motor_on {
  F64(strike.note.beat)
} else {
  player.strip_time
}

pub fn point_at(next: Subject) { @subject = next }

// The focus or the pointer may leave one thing after another has been chosen, which then stays lit.
pub fn leave(left: Subject) {
  if @subject == left { clear() }
}

pub fn clear() { @subject = none }

// Goes to the wrong note after the one that's being traced, in the order that they sound.
pub fn trace_next_wrong_note() {
  wrong = bench.verdict.wrong.sorted_by(strike => strike.note.beat)
  at = wrong.find_where(strike => strike == @traced) else -1
  if not wrong.is_empty() { @subject = :strike(wrong[(at + 1) % wrong.size]) }
}

task make_way {
  restart on bench.id, player.is_motor_on

  clear()
}
