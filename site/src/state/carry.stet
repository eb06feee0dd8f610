// Dragging a part out of the tray, along the path, or off it. The box shows the result all the way,
// but nothing is kept until the part is dropped.
import page
import ../rules/box { MusicBox, Refusal }
import ../rules/path { Part, Peg }
import ./bench

// These are in pixels. A press that moves less than the slack is a click, and a part that's further
// from the pegs than the reach is off the path.
const click_slack = 6.0
const reach = 30.0

// `from` and `to` are none for the tray.
pub data Carry {
  part: Part,
  from: Peg?,
  to: Peg?,
  pointer: Int,
  x: F64,
  y: F64,
  has_moved: Bool = false,
}

var carry: Carry? = none
var was_dragged = false

pub live moving = if @carry is some(held) and held.has_moved { @carry } else { none }

pub fn press(event: PointerEvent, part: Part?, from: Peg?) {
  if @carry is some(held) and (held.has_moved or held.pointer != event.id) { return }
  @was_dragged = false
  if event.button == 0 and part is some(held) {
    (x, y) = (event.client_x, event.client_y)
    @carry = Carry { part: held, from, to: from, pointer: event.id, x, y }
  }
}

pub fn follow(event: PointerEvent) {
  held = @carry else return
  (x, y) = (event.client_x, event.client_y)
  if event.id != held.pointer { return }
  if not held.has_moved and (x - held.x).hypot(y - held.y) < click_slack { return }

  // Over a peg that's taken, the part waits where it last was.
  under = peg_at(x, y)
  is_taken = under is some(peg) and under != held.from and bench.kept.pegs[peg] is not none
  next = Carry { ..held, to: if is_taken { held.to } else { under }, x, y, has_moved: true }
  @carry = next
  @was_dragged = true
  bench.try_out(it => put_down(edit it, next))
}

pub fn drop(event: PointerEvent) {
  held = @carry else return
  if event.id != held.pointer { return }
  cancel()
  if held.has_moved { bench.change(it => put_down(edit it, held)) }
}

pub fn cancel() {
  @carry = none
  bench.end_trial()
}

// The browser follows a drag with a click, which mustn't count. A key's click has no count.
pub fn is_plain_click(event: PointerEvent) -> Bool { not @was_dragged or event.click_count == 0 }

task cancel_when_the_box_changes {
  restart on bench.kept

  cancel()
}

fn put_down(edit box: MusicBox, held: Carry) fails Refusal {
  match (held.from, held.to) {
    (some(from), some(to)) => box.slide(from, to)
    (some(from), none) => box.lift(from)
    (none, some(to)) => box.place(held.part, to)
    (none, none) => {}
  }
}

fn peg_at(x: F64, y: F64) -> Peg? {
  row = try page.rect("#pegs")
  if not (row.x - reach <= x <= row.x + row.width + reach) { return none }
  if not (row.y - reach <= y <= row.y + row.height + reach) { return none }
  count = bench.kept.pegs.size
  ((x - row.x) / row.width * F64(count)).floor().to_int_clamped(0, count - 1)
}
