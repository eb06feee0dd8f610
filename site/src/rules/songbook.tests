import ./box { MusicBox }
import ./mechanism { Hole, note_at }
import ./music { Note, pitches }
import ./notation { read_box }
import ./path { Part, count_of }
import ./verdict { judge }

// A best answer to each puzzle, with its parts where the last hint says that they go.
pub const answers: List<Text> = [
  "0e1f2g3e4g5h6i-c___c_",
  "0i1j2h3g4e5c6e-c__c__",
  "0c1a2c3e4d5f6g-c_t_c_",
  "0e2c3b4d5f6g7h-crc___",
  "0i1j2h3g4f5d6e-c_t_tc_",
  "0g1e2f3d4c5b7a-c_rt_c_",
  "0j1h2g4f5e-c__c____c",
  "0b1c2d3f4e-c_t_c_t_c",
  "0e2i4j6g-cc_tcc_",
  "1i2k4j5h6f7e-c_r_c_t_c",
  "0b1d4c5e-ctcctc_",
  "0e1f2h3j5k6i-c_r_c_t_c_r_c",
]

fn holes_to_pass(puzzle: Puzzle, code: Str) -> Int? {
  box = try read_box(code, puzzle.kit)
  if judge(puzzle.duet.notes(), box.strikes()).passes() { box.holes.size } else { none }
}

test "every puzzle can earn its star" {
  expect answers.size == songbook.size
  at = each(0..songbook.size)
  expect holes_to_pass(songbook[at], answers[at]) == songbook[at].fewest_holes
}

test "the two puzzles with holes to spare can also be passed the long way" {
  expect holes_to_pass(songbook[8], "0e1e2i3i4j5j6g7g-c_t_c__") == 8
  expect holes_to_pass(songbook[10], "0b1d2j3h4c5e6i7g-ct_c___") == 8
}

test "every puzzle has an id of its own, and no duet doubles a note" {
  expect Set.of(songbook.map(puzzle => puzzle.id)).size == songbook.size
  notes = songbook[each(0..songbook.size)].duet.notes()
  expect Set.of(notes).size == notes.size
}

// Tries every way to finish a path, and returns the most combs with which the duet could be played.
// `usable` has the holes that no comb so far makes a wrong note of.
fn most_combs(puzzle: Puzzle, duet: Set<Note>, pegs: Path, usable: [Hole]) -> Int {
  kit = puzzle.kit
  if usable.size * (count_of(:comb, kit.bolted) + kit.loose(:comb)) < duet.size { return 0 }
  if pegs.size == kit.bolted.size {
    heard = Set.of(mechanism.strikes(usable, pegs).map(strike => strike.note))
    return if heard.size == duet.size { count_of(:comb, pegs) } else { 0 }
  }

  choices(kit, pegs)
      .map(held => {
        longer: Path = pegs + [held]
        kept =
          usable.filter(hole => held != Part.comb or duet.has(note_at(longer, pegs.size, hole)))
        most_combs(puzzle, duet, longer, kept)
      })
      .max()
    else 0
}

// What the next peg could hold.
fn choices(kit: Kit, pegs: Path) -> List<Part?> {
  if kit.bolted[pegs.size] is some(part) { return [part] }
  var found: List<Part?> = [none]
  for part in Part.all {
    if count_of(part, pegs) - count_of(part, kit.bolted[..pegs.size]) < kit.loose(part) {
      found.push(part)
    }
  }

  found
}

// A box plays as many notes as its holes times its combs, so the most combs give the fewest holes.
test "no puzzle can be played with fewer holes than its star asks for" {
  set_time_limit(120s)
  puzzle = songbook[each(0..songbook.size)]
  duet = Set.of(puzzle.duet.notes())
  all_holes = List.filled_by(88, at => Hole { step: at / 11, pitch: pitches[at % 11] })
  expect most_combs(puzzle, duet, [], all_holes) * puzzle.fewest_holes == duet.size
}
