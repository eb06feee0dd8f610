// The cabinet's three drawers. Each duet is written down as two answers, and its notes and its
// hints are worked out from those when the site is built.
import ./box { Kit, MusicBox }
import ./drawers { Answers }
import ./duet { Duet }
import ./notation { read_box }
import ./path { Part, Path, count_of }
import ./puzzle { Puzzle }
import ./verdict { judge }
import ./wording

const drawer_size = 30

pub table Drawer | title: Str | holes: Size | star: Int | pegs: Size | combs: u8 | twists: u8
    | reversals: u8 {
  apprentice | "Apprentice" | 6  | 4 | 9  | 3 | 2 | 0
  journeyman | "Journeyman" | 8  | 4 | 11 | 4 | 3 | 1
  master     | "Master"     | 10 | 5 | 13 | 4 | 3 | 3
}

table story(drawer: Drawer) -> Str {
  :apprentice => "Six holes play these twelve notes. The star is for finding four that do."
  :journeyman => "Eight holes play these sixteen notes. The star is for four, with a twist."
  :master     => "Ten holes play these twenty notes. The star is for five, twisted and reversed."
}

fn Drawer.kit(self) -> Kit {
  Kit {
    holes: @holes,
    bolted: List.filled(@pegs, none),
    combs: @combs,
    twists: @twists,
    reversals: @reversals,
  }
}

fn Drawer.answers(self) -> [Answers] {
  match self {
    :apprentice => drawers.apprentice
    :journeyman => drawers.journeyman
    :master => drawers.master
  }
}

pub const cabinet: List<Puzzle> = Drawer.all.flat_map(drawer => {
  List.filled_by(drawer_size, at => puzzle(drawer, at + 1, drawer.answers()[at]))
})

pub fn Drawer.puzzles(self) -> [Puzzle] {
  cabinet[Int(self) * drawer_size..(Int(self) + 1) * drawer_size]
}

// Every duet in the cabinet is made here, so a wrong answer stops the build.
fn puzzle(drawer: Drawer, number: Int, answers: Answers) -> Puzzle {
  claim can_be_passed(result, result.kit.holes) and can_be_passed(result, result.fewest_holes)
  claim every box: MusicBox {
    if passes(box, result) { box.holes.size >= result.fewest_holes }
  }

  (plain, star) = (box_from(answers.0, drawer), box_from(answers.1, drawer))
  made = Puzzle {
    id: "{drawer.name}-{number.zero_pad(2)}",
    title: "{drawer.title} {number}",
    story: story(drawer),
    hints: [
      "For a plain pass, the combs go on {wording.pegs_holding(:comb, plain.pegs)}.",
      "For the star, the combs go on {wording.pegs_holding(:comb, star.pegs)}.",
      "With those combs, {other_parts(star.pegs)}.",
    ],
    duet: Duet.played_by(star),
    kit: drawer.kit(),
    fewest_holes: drawer.star,
  }

  if not (passes(plain, made) and passes(star, made)) { panic("two answers don't play one duet") }
  if plain.holes_left() > 0 { panic("a plain answer leaves a hole unused") }
  if star.holes.size != drawer.star { panic("a star answer has the wrong number of holes") }
  if star.spare(:comb) > 0 { panic("a star answer leaves a comb unused") }
  prove every box: MusicBox {
    if passes(box, made) { box.holes.size >= star.holes.size }
  } by {
    no_box_beats_one_with_every_comb(made, star, box)
  }

  made
}

fn box_from(code: Str, drawer: Drawer) -> MusicBox {
  read_box(code, drawer.kit()) else panic("an answer can't be read, or doesn't fit its drawer")
}

fn other_parts(pegs: Path) -> Text {
  var clauses = List<Text>()
  for part in [Part.twist, :reversal] {
    count = count_of(part, pegs)
    subject = if count == 1 { "a {part.name} goes" } else { "{part.name}s go" }
    if count > 0 {
      clauses.push("{subject} on {wording.pegs_holding(part, pegs)}")
    }
  }

  if clauses.is_empty() { "you need no other parts" } else { clauses.join(", and ") }
}

fn passes(box: MusicBox, it: Puzzle) -> Bool {
  box.kit == it.kit and judge(it.duet.notes(), box.strikes()).passes()
}

spec fn can_be_passed(it: Puzzle, holes: Int) -> Bool {
  any box: MusicBox { passes(box, it) and box.holes.size == holes }
}

// A box plays as many notes as its holes times its combs, so fewer holes would take another comb.
proof fn no_box_beats_one_with_every_comb(it: Puzzle, star: MusicBox, box: MusicBox) {
  require passes(star, it) and star.spare(:comb) == 0
  claim if passes(box, it) { box.holes.size >= star.holes.size }

  if passes(box, it) {
    prove count_of(:comb, box.pegs) <= count_of(:comb, star.pegs)
    prove box.holes.size * count_of(:comb, box.pegs) == star.holes.size * count_of(:comb, star.pegs)
  }
}
