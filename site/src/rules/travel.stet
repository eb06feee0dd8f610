// Where the holes are while the strip moves. Places along the path are counted in pegs.
import ./mechanism { Hole, strip_length }
import ./path { Path, facing_after, max_pegs }

pub data Sighting { hole: Hole, place: F64, is_backward: Bool }

// The strip's leading end is at the place `time`. Beyond a reversal its tail leads, so one hole may
// be seen on both sides of it, or on neither.
pub fn sightings(holes: [Hole], pegs: Path, time: F64) -> List<Sighting> {
  var seen = List<Sighting>()
  for hole in holes {
    for is_backward in [false, true] {
      place = time - F64(if is_backward { strip_length - 1 - hole.step } else { hole.step })
      passed = pegs.first_items(place.ceil().to_int_clamped(0, max_pegs))
      if facing_after(passed).is_backward == is_backward {
        seen.push(Sighting { hole, place, is_backward })
      }
    }
  }

  seen
}
