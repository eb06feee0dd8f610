import codec
import sha256
import ./music { Note, pitch_name }
import ./songbook { songbook }

fn written(puzzle: Puzzle) -> Text {
  puzzle.duet.notes()
    .sorted_by(note => (note.beat, note.pitch))
    .map(note => "{pitch_name(note.pitch)} {note.beat + 1}")
    .join(", ")
}

test "each drawer begins with the duet that it was released with" {
  expect written(Drawer.apprentice.puzzles()[0])
    == "G4 1, G4 2, A4 3, A4 4, A5 4, G4 5, G4 6, G5 6, A4 7, A4 8, A5 8, G5 10"
  expect written(Drawer.journeyman.puzzles()[0])
    == "B5 1, F4 3, A5 4, F4 5, F5 5, G4 6, E5 6, B4 7, B5 7, G4 8, C5 8, B4 9, C5 10, A5 10, "
      + "F5 11, E5 12"
  expect written(Drawer.master.puzzles()[0])
    == "B4 1, C5 2, A4 3, F5 3, E5 4, G5 5, F4 6, A5 6, G4 7, B5 7, G4 8, B5 8, F4 9, A5 9, "
      + "G5 10, E5 11, A4 12, F5 12, C5 13, B4 14"
}

test "the hints give the plain combs, the star's combs, and then its other parts" {
  expect Drawer.journeyman.puzzles()[0].hints == [
    "For a plain pass, the combs go on pegs 1 and 5.",
    "For the star, the combs go on pegs 1, 3, 5 and 7.",
    "With those combs, twists go on pegs 2 and 6.",
  ]

  expect Drawer.apprentice.puzzles()[0].hints[2] == "With those combs, a twist goes on peg 3."
  expect Drawer.master.puzzles()[0].hints[2]
    == "With those combs, twists go on pegs 2 and 6, and a reversal goes on peg 4."
  expect other_parts([:comb, none, :comb]) == "you need no other parts"
}

test "each duet has its drawer's notes, holes, star and parts, and nothing is bolted" {
  (drawer, row) = each(
    (Drawer.apprentice, "12 6 4 9 3 2 0"),
    (Drawer.journeyman, "16 8 4 11 4 3 1"),
    (Drawer.master, "20 10 5 13 4 3 3"),
  )

  for it in drawer.puzzles() {
    parts = "{it.kit.bolted.size} {it.kit.combs} {it.kit.twists} {it.kit.reversals}"
    expect "{it.duet.notes().size} {it.kit.holes} {it.fewest_holes} {parts}" == row
    expect it.kit.bolted.all(held => held is none)
  }
}

test "each drawer has thirty duets, which are numbered with two digits in their addresses" {
  expect Drawer.all.map(drawer => drawer.puzzles().size) == [30, 30, 30]
  expect [0, 29, 36, 89].map(at => "{cabinet[at].title} at {cabinet[at].id}").join(", ")
    == "Apprentice 1 at apprentice-01, Apprentice 30 at apprentice-30, "
      + "Journeyman 7 at journeyman-07, Master 30 at master-30"
  expect Set.of((songbook + cabinet).map(it => it.id)).size == 102
}

// Players have drafts, awards and links under these addresses, so don't bring the digest up to
// date.
test "every address has the notes that it was released with" {
  listing = cabinet.map(it => "{it.id}: {written(it)}\n").join("")
  expect codec.hex(sha256.sha256(listing))
    == "abd135d114b5c80eb1493e80ef2e3b809d210e12afb1671d905372c4089a8f35"
}

fn clashes(low: Note, high: Note) -> Bool {
  letters = [low, high].map(note => pitch_name(note.pitch)[0]).sorted()
  (high.pitch - low.pitch).abs() % 7 is 1 | 6 or letters == ['B', 'F']
}

test "each sounds like a duet" {
  notes = cabinet[each(0..90)].duet.notes()
  last = notes.map(note => note.beat).max() else panic("a duet has no notes")
  chords = List.filled_by(last + 1, beat => notes.filter(note => note.beat == beat))
  expect Set.of(notes).size == notes.size
  expect Set.of(notes.map(note => note.pitch)).size >= 4
  expect chords.count(chord => chord.size == 2) >= 3
  for beat, chord in chords {
    expect chord.size <= 2

    // This also has the duet start on beat 1 or 2.
    if chord.is_empty() { expect not chords[beat + 1].is_empty() }
    if chord is [low, high] { expect not clashes(low, high) }
  }
}

// The duet forward and backward, and each of those turned over, all moved to start at one place.
fn shapes(puzzle: Puzzle) -> List<List<(Int, Int)>> {
  [(1, 1), (1, -1), (-1, 1), (-1, -1)].map(((along, up)) => {
    points = puzzle.duet.notes().map(note => (note.beat * along, note.pitch * up)).sorted()
    points.map(point => (point.0 - points[0].0, point.1 - points[0].1))
  })
}

test "no two duets are the same one moved, turned over or reversed, counting the twelve" {
  var seen = Set<List<(Int, Int)>>()
  for it in songbook + cabinet {
    expect not seen.has(shapes(it)[0])
    for shape in shapes(it) { seen.add(shape) }
  }
}
