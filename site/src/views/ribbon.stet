// The strip as it's threaded along the path, twists and all. Places along it are counted in pegs.
import math { pi }
import ../rules/mechanism { Hole, beat_count }
import ../rules/music { pitches, top_pitch }
import ../rules/path { Part, Path, facing_after }
import ../rules/travel { sightings }
import ./grid

// A twist has ended by the time the strip reaches the next peg.
const twist_reach = 0.9
const points_per_peg = 12.0

// The paper's edge is one line beyond the highest pitch.
const edge = F64(top_pitch + 1)

// How much of the strip's width shows. It's 1 when the strip lies face up, 0 in the middle of a
// twist, and -1 when it lies face down.
fn spread(pegs: Path, place: F64) -> F64 {
  var product = 1.0
  for peg, held in pegs {
    progress = ((place - F64(peg)) / twist_reach).clamp(-1.0, 1.0)
    if held == Part.twist { product *= -(progress * pi / 2.0).sin() }
  }

  product
}

// How far down the drawing a line of the strip is, as a percentage.
fn down(pegs: Path, place: F64, line: F64) -> F64 {
  (50.0 - 50.0 * line / edge * spread(pegs, place)).round_to(2)
}

// The points along one line of the strip.
fn points(pegs: Path, from: F64, to: F64, line: F64) -> Text {
  count = ((to - from).abs() * points_per_peg).ceil().to_int_clamped(1, 1000)
  List
    .filled_by(count + 1, at => {
      place = from + (to - from) * F64(at) / F64(count)
      "{grid.across(place, beat_count(pegs))},{down(pegs, place, line)}"
    })
    .join(" ")
}

fn outline(pegs: Path, from: F64, to: F64) -> Text {
  "{points(pegs, from, to, edge)} {points(pegs, to, from, -edge)}"
}

fn twist_places(pegs: Path) -> List<F64> {
  var places = List<F64>()
  for peg, held in pegs {
    if held == Part.twist { places.push(F64(peg)) }
  }

  places
}

pub view Ribbon(pegs: Path) {
  (start, end) = (-0.5, F64(beat_count(pegs)) - 0.5)
  twists = twist_places(pegs)
  bounds = [start] + twists + [end]

  <svg class="paper" viewBox="0 0 100 100" preserveAspectRatio="none" aria-hidden="true">
    <linearGradient id="twist-shade">
      <stop offset="0" stop-opacity="0"/>
      <stop offset="0.5" stop-opacity="0.6"/>
      <stop offset="1" stop-opacity="0"/>
    </linearGradient>
    for at in 1..bounds.size {
      <polygon
        class={if at % 2 == 1 { "face" } else { "back" }}
        points={outline(pegs, bounds[at - 1], bounds[at])}
      />
    }
    for pitch in pitches {
      <polyline class="rule" points={points(pegs, start, end, F64(pitch))}/>
    }
    for at, place in twists key at {
      <polygon
        fill="url(#twist-shade)"
        points={outline(pegs, max(start, place - twist_reach), place + twist_reach)}
      />
    }
    <polyline class="high-edge" points={points(pegs, start, end, edge)}/>
  </svg>
  <Arrows pegs={pegs}/>
}

pub view Holes(holes: [Hole], pegs: Path, time: F64, wrong: [Hole]) {
  for seen in sightings(holes, pegs, time) key (seen.hole, seen.is_backward) {
    <span
      class="hole"
      class.wrong={wrong.has(seen.hole)}
      style.left="{grid.across(seen.place, beat_count(pegs))}%"
      style.top="{down(pegs, seen.place, F64(seen.hole.pitch))}%"
      style.scale="1 {spread(pegs, seen.place).abs().round_to(2)}"
    ></span>
  }
}

// These are printed on the paper, and point to the strip's first step.
view Arrows(pegs: Path) {
  for peg in 0..beat_count(pegs) - 1 {
    <span
      class="arrow"
      class.backward={facing_after(pegs.first_items(peg + 1)).is_backward}
      style.left="{grid.across(F64(peg) + 0.5, beat_count(pegs))}%"
    ></span>
  }
}
