// Paths and holes as short text, for writing puzzles down, for saving and for links. A path has a
// letter for each peg, as in "c_t_c", and a hole is its step and a letter for its line, as in "0e".
import ./mechanism { Hole, Step }
import ./music { Pitch, top_pitch }
import ./path { Part, Path }

pub data Design { holes: List<Hole>, pegs: Path }

const line_letters = "abcdefghijk"

table peg_letter(held: Part?) -> u8 {
  none            => '_'
  some(:comb)     => 'c'
  some(:twist)    => 't'
  some(:reversal) => 'r'
}

pub fn Design.code(self) -> Text {
  var code = ""
  for hole in @holes {
    code.add("{hole.step}{Char(line_letters[hole.pitch + top_pitch])}")
  }

  code.add("-")
  for held in @pegs { code.add("{Char(peg_letter(held))}") }
  code
}

pub fn read_design(code: Str) -> Design? {
  (holes, some(pegs)) = code.cut('-') else return none
  Design { holes: try read_holes(holes), pegs: try read_path(pegs) }
}

pub fn read_path(letters: Str) -> Path? {
  var pegs = List<Part?>()
  for letter in letters.bytes {
    part = Part.all.first_where(candidate => peg_letter(candidate) == letter)
    if part is none and letter != peg_letter(none) { return none }
    pegs.push(part)
  }

  Path.of(pegs)
}

fn read_holes(pairs: Str) -> List<Hole>? {
  var holes = List<Hole>()
  for pair in pairs.bytes.chunks(2) {
    [digit, letter] = pair else return none
    step = try Step.of(try digit.to_digit(10))
    pitch = try Pitch.of(try line_letters.find(letter) - top_pitch)
    holes.push(Hole { step, pitch })
  }

  holes
}

expect read_design("0a7k-c_tr") == Design {
  holes: [Hole { step: 0, pitch: -5 }, Hole { step: 7, pitch: 5 }],
  pegs: [:comb, none, :twist, :reversal],
}

test "a design reads back from its code" (design: Design) {
  expect read_design(design.code()) == design
}

test "a damaged code is refused" {
  expect read_design(each("", "0a", "0-c", "8a-c", "0l-c", "0é-c", "0a-x", "-cccccccccccccc"))
    is none
}
