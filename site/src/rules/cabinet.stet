// The cabinet's three drawers. Each duet is written down as two answers, and its notes and its
// hints are worked out from those when the site is built.
import ./box { Kit, MusicBox }
import ./drawers { Answers }
import ./notation { read_design }
import ./path { Part, Path, count_of }
import ./puzzle { Puzzle }
import ./wording
import ./workshop

const drawer_size = 30

pub table Drawer | title: Str | holes: Size | star: Int | pegs: Size | combs: u8 | twists: u8
    | reversals: u8 {
  apprentice | "Apprentice" | 6  | 4 | 9  | 3 | 2 | 0
  journeyman | "Journeyman" | 8  | 4 | 11 | 4 | 3 | 1
  master     | "Master"     | 10 | 5 | 13 | 4 | 3 | 3
}

table story(drawer: Drawer) -> Str {
  :apprentice => "Six holes play these twelve notes. The star is for finding four that do."
  :journeyman => "Eight holes play these sixteen notes. The star is for four, with a twist."
  :master     => "Ten holes play these twenty notes. The star is for five, twisted and reversed."
}

fn Drawer.kit(self) -> Kit {
  Kit {
    holes: @holes,
    bolted: List.filled(@pegs, none),
    combs: @combs,
    twists: @twists,
    reversals: @reversals,
  }
}

fn Drawer.answers(self) -> [Answers] {
  match self {
    :apprentice => drawers.apprentice
    :journeyman => drawers.journeyman
    :master => drawers.master
  }
}

pub const cabinet: List<Puzzle> = Drawer.all.flat_map(drawer => {
  List.filled_by(drawer_size, at => puzzle(drawer, at + 1, drawer.answers()[at]))
})

pub fn Drawer.puzzles(self) -> [Puzzle] {
  cabinet[Int(self) * drawer_size..(Int(self) + 1) * drawer_size]
}

fn puzzle(drawer: Drawer, number: Int, answers: Answers) -> Puzzle {
  (plain, star) = (box_from(answers.0, drawer), box_from(answers.1, drawer))
  Puzzle {
    id: "{drawer.name}-{number.zero_pad(2)}",
    title: "{drawer.title} {number}",
    story: story(drawer),
    hints: [
      "For a plain pass, the combs go on {wording.pegs_holding(:comb, plain.pegs)}.",
      "For the star, the combs go on {wording.pegs_holding(:comb, star.pegs)}.",
      "With those combs, {other_parts(star.pegs)}.",
    ],
    duet: workshop.duet_of(star),
    kit: drawer.kit(),
    fewest_holes: drawer.star,
  }
}

fn box_from(code: Str, drawer: Drawer) -> MusicBox {
  design = read_design(code) else panic("an answer can't be read")
  MusicBox.assemble(drawer.kit(), design.holes, design.pegs)
    else panic("an answer takes more than its drawer gives")
}

fn other_parts(pegs: Path) -> Text {
  var clauses = List<Text>()
  for part in [Part.twist, :reversal] {
    count = count_of(part, pegs)
    subject = if count == 1 { "a {part.name} goes" } else { "{part.name}s go" }
    if count > 0 {
      clauses.push("{subject} on {wording.pegs_holding(part, pegs)}")
    }
  }

  if clauses.is_empty() { "you need no other parts" } else { clauses.join(", and ") }
}
