import ./mechanism { strikes }
import ./path { Part }

test "the holes that are seen under the combs are the ones that sound" (
  holes: List<Hole>,
  pegs: Path,
) {
  for beat in 0..20 {
    var under_combs = List<(Int, Int, Int)>()
    for seen in sightings(holes, pegs, F64(beat)) {
      peg = seen.place.to_int_clamped()
      if 0 <= peg < pegs.size and pegs[peg] == Part.comb {
        under_combs.push((peg, seen.hole.step, seen.hole.pitch))
      }
    }

    sounding = strikes(holes, pegs)
      .filter(strike => strike.note.beat == beat)
      .map(strike => (Int(strike.peg), Int(strike.hole.step), Int(strike.hole.pitch)))
    expect under_combs.sorted() == sounding.sorted()
  }
}
