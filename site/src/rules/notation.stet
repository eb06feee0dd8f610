// Paths and holes as short text, for writing puzzles down, for saving and for links. A path has a
// letter for each peg, as in "c_t_c", and a hole is its step and a letter for its line, as in "0e".
import ./box { Kit, MusicBox }
import ./mechanism { Hole, Step }
import ./music { Pitch, top_pitch }
import ./path { Part, Path }

pub data Design { holes: List<Hole>, pegs: Path }

const line_letters = "abcdefghijk"

table peg_letter(held: Part?) -> u8 {
  none            => '_'
  some(:comb)     => 'c'
  some(:twist)    => 't'
  some(:reversal) => 'r'
}

// A hole's two characters: its step as a digit, and its line as a letter from "a" up.
spec fn hole_spelling(hole: Hole) -> [u8] { [u8(48 + hole.step), u8(102 + hole.pitch)] }

pub spec fn Design.spelling(self) -> [u8] {
  @holes.flat_map(hole_spelling) + ['-'] + @pegs.map(peg_letter)
}

pub fn Design.code(self) -> Text {
  claim result.bytes == @spelling()

  var code = ""
  for hole in @holes {
    code.add("{hole.step}{Char(line_letters[hole.pitch + top_pitch])}")
  }

  code.add("-")
  for held in @pegs { code.add("{Char(peg_letter(held))}") }
  code
}

pub fn read_design(code: Str) -> Design? {
  claim every design: Design {
    if code.bytes == design.spelling() { result == design }
  }

  // There's a peg for each letter after the hyphen, so a code that's cut short has too few.
  claim if result is some(design) { code.bytes.find('-') == code.size - design.pegs.size - 1 }

  (holes, some(pegs)) = code.cut('-') else return none
  Design { holes: try read_holes(holes), pegs: try read_path(pegs) }
}

pub fn box_code(box: MusicBox) -> Text { Design { holes: box.holes, pegs: box.pegs }.code() }

// There's no box if the code can't be read, or asks for more than the kit allows.
pub fn read_box(code: Str, kit: Kit) -> MusicBox? {
  design = try read_design(code)
  MusicBox.assemble(kit, design.holes, design.pegs)
}

pub fn read_path(letters: Str) -> Path? {
  claim every spelled: Path {
    if letters.bytes == spelled.map(peg_letter) { result == spelled }
  }

  var pegs = List<Part?>()
  for letter in letters.bytes {
    part = Part.all.first_where(candidate => peg_letter(candidate) == letter)
    if part is none and letter != peg_letter(none) { return none }
    pegs.push(part)
  }

  Path.of(pegs)
}

fn read_holes(pairs: Str) -> List<Hole>? {
  claim every spelled: List<Hole> {
    if pairs.bytes == spelled.flat_map(hole_spelling) { result == spelled }
  }

  prove every spelled: List<Hole> { is_spelled_in(spelled, spelled.flat_map(hole_spelling)) } by {
    two_bytes_a_hole(spelled)
  }

  var holes = List<Hole>()
  for at, pair in pairs.bytes.chunks(2) {
    invariant holes.size == at and is_spelled_in(holes, pairs.bytes[..2 * at])

    [digit, letter] = pair else return none
    step = try Step.of(try digit.to_digit(10))
    pitch = try Pitch.of(try line_letters.find(letter) - top_pitch)
    holes.push(Hole { step, pitch })
  }

  holes
}

spec fn is_spelled_in(holes: [Hole], bytes: [u8]) -> Bool {
  bytes.size == 2 * holes.size and every at, hole in holes {
    bytes[2 * at] == 48 + hole.step and bytes[2 * at + 1] == 102 + hole.pitch
  }
}

proof fn two_bytes_a_hole(holes: [Hole]) {
  claim is_spelled_in(holes, holes.flat_map(hole_spelling))

  if holes.size > 0 { two_bytes_a_hole(holes[..holes.size - 1]) }
}

expect read_design("0a7k-c_tr") == Design {
  holes: [Hole { step: 0, pitch: -5 }, Hole { step: 7, pitch: 5 }],
  pegs: [:comb, none, :twist, :reversal],
}

test "a design reads back from its code" (design: Design) {
  expect read_design(design.code()) == design
}

test "a damaged code is refused" {
  expect read_design(each("", "0a", "0-c", "8a-c", "0l-c", "0é-c", "0a-x", "-cccccccccccccc"))
    is none
}
