// A search finds each cabinet duet's answers from its notes alone, without those that are written
// down.
import ./cabinet { Drawer, cabinet }
import ./mechanism { Hole, note_at, strikes }
import ./music { Note, pitches }
import ./path { Part, Path, count_of }
import ./puzzle { Puzzle }
import ./songbook { songbook }

const every_hole = List.filled_by(88, at => Hole { step: at / 11, pitch: pitches[at % 11] })

// A second twist or reversal before the same comb would only undo the first.
const turns: List<List<Part?>> = [[], [:twist], [:reversal], [:twist, :reversal]]

// Whether some of these holes play just these notes on this path.
fn can_play(notes: [Note], holes: [Hole], pegs: Path) -> Bool {
  if notes.is_empty() { return true }
  holes.any(hole => {
    played = strikes([hole], pegs).map(strike => strike.note)
    rest = notes.filter(note => not played.has(note))
    played.has(notes[0]) and rest.size + played.size == notes.size and can_play(rest, holes, pegs)
  })
}

// Every way to go on from `pegs` to a path that passes with this many holes. `usable` has the holes
// that no comb so far makes a wrong note of.
fn paths(puzzle: Puzzle, holes: Int, pegs: Path = [], usable: [Hole] = every_hole) -> List<Path> {
  (notes, kit) = (puzzle.duet.notes(), puzzle.kit)
  if usable.size < holes or Part.all.any(part => count_of(part, pegs) > kit.loose(part)) {
    return []
  }

  if count_of(:comb, pegs) * holes == notes.size {
    return if can_play(notes, usable, pegs) { [pegs] } else { [] }
  }

  var found = List<Path>()
  for turn in turns {
    for peg in pegs.size + turn.size..kit.bolted.size {
      longer: Path =
        pegs + turn + List.filled(peg - pegs.size - turn.size, none) + [some(Part.comb)]
      kept = usable.filter(hole => notes.has(note_at(longer, peg, hole)))
      found.append(paths(puzzle, holes, longer, kept))
    }
  }

  found
}

// The pegs that a sentence names, counting from 0.
fn pegs_named(text: Str) -> List<Int> {
  text.replace(",", "").replace(".", "").words().list().filter_map(word => try word.to_int() - 1)
}

fn comb_pegs(pegs: Path) -> List<Int> {
  List.filled_by(pegs.size, peg => peg).filter(peg => pegs[peg] == Part.comb)
}

test "the search finds Twinkle's answers, and none for three holes" {
  twinkle = songbook[8]
  expect paths(twinkle, 8).map(comb_pegs).has([0, 4])
  expect paths(twinkle, 4).has([:comb, :comb, :twist, none, :comb, :comb])
  expect paths(twinkle, 3).is_empty() and paths(twinkle, 2).is_empty()
}

test "the first hint gives the combs of an answer that uses every hole" {
  for it in Drawer.all[each(0..3)].puzzles() {
    expect it.hints.size == 3
    expect paths(it, it.kit.holes).map(comb_pegs).has(pegs_named(it.hints[0]))
  }
}

test "the other two hints give the whole path of a star answer, and it fits the kit" {
  it = cabinet[each(0..90)]
  (twists, reversals) = it.hints[2].cut_text("reversal")
  var pegs: Path = it.kit.bolted
  for (part, text) in [
    (Part.comb, it.hints[1][..]),
    (Part.twist, twists),
    (Part.reversal, reversals else ""),
  ] {
    expect pegs_named(text).size <= it.kit.loose(part)
    for peg in pegs_named(text) {
      expect pegs[peg] is none
      pegs[peg] = part
    }
  }

  expect it.hints[2].contains("twist") == pegs.has(Part.twist)
  expect it.hints[2].contains("no other parts") == pegs_named(it.hints[2]).is_empty()
  expect count_of(:comb, pegs) * it.fewest_holes == it.duet.notes().size
  expect can_play(it.duet.notes(), every_hole, pegs)
}

test "every star answer in Journeyman has a twist, and in Master a twist and a reversal" {
  drawer = each(Drawer.journeyman, Drawer.master)
  it = drawer.puzzles()[each(0..30)]
  stars = paths(it, it.fewest_holes)
  expect not stars.is_empty()
  for pegs in stars {
    expect pegs.has(Part.twist) and (drawer == :journeyman or pegs.has(Part.reversal))
  }
}

test "a drawer's star hints have five spacings of combs or more, and none for over ten duets" {
  spacings = Drawer.all[each(0..3)].puzzles().map(it => {
    combs = pegs_named(it.hints[1])
    combs.map(peg => peg - combs[0])
  })

  expect Set.of(spacings).size >= 5
  for spacing in spacings { expect spacings.count(other => other == spacing) <= 10 }
}
