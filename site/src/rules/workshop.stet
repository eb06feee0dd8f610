// Free play. Whatever the box plays there is the duet, and it can be sent to a friend as a puzzle.
import ./box { Kit, MusicBox }
import ./duet { Duet, fits_two_voices }
import ./mechanism { Hole, any_order_plays_the_same, in_order, strikes }
import ./notation { Design, read_box, read_design }
import ./path { Part, Path, count_of, max_pegs }
import ./puzzle { Puzzle }
import ./verdict { judge }
import ./wording

part proofs/workshop

pub const id = "workshop"

pub const kit = Kit {
  holes: 12,
  bolted: List.filled(max_pegs, none),
  combs: 4,
  twists: 3,
  reversals: 3,
}

// The workshop opens with this on the bench, so that there's something to hear.
pub const sample = "1e2d4b5c7e-c_t_c__r_c_tc"

const gift_prefix = "gift-"

// The id of the puzzle that this box is the answer to. Its draft and record are saved under it.
pub fn id_from_box(box: MusicBox) -> Text {
  id_from_design(Design { holes: in_order(box.holes), pegs: box.pegs })
}

// This leaves the holes as they come. Earlier releases listed them as they were punched, so a link
// or a save may have them out of order.
pub fn id_from_design(design: Design) -> Text { "{gift_prefix}{design.code()}" }

// The same id with its holes in order, or just as it is if it isn't a gift's.
pub fn ordered_id(saved_id: Str) -> Text {
  claim never panics
  claim if not saved_id.starts_with(gift_prefix) { result == saved_id }

  code = saved_id.strip_prefix(gift_prefix) else return saved_id
  design = read_design(code) else return saved_id
  id_from_design(Design { holes: in_order(design.holes), pegs: design.pegs })
}

// What follows the "#" in a link to a duet. A chat program may drop an underscore, so an empty peg
// is an "o" there.
pub fn unnamed_address_from_id(duet_id: Str) -> Text { duet_id.replace("_", "o") }

// The first links spelled an empty peg with an underscore, as an id does. Either spelling is read.
fn id_from_address(address: Str) -> Text { address.replace("o", "_") }

// The friend gets just the holes and parts that the maker used. There's no puzzle unless the box
// plays a clean duet, with more notes than holes.
pub fn gift_from_box(box: MusicBox) -> Puzzle? {
  spec is_clean = fits_two_voices(box.strikes().map(strike => strike.note))
  claim (result is not none) == (is_clean and box.holes.size > 0 and count_of(:comb, box.pegs) >= 2)
  claim if result is some(gift) { judge(gift.duet.notes(), box.strikes()).passes() }
  claim if result is some(gift) {
    gift.kit.holes == box.holes.size
      and gift.kit.bolted == box.kit.bolted
      and every part: Part { gift.kit.loose(part) == count_of(part, box.pegs) }
  }

  // A friend is never sent a puzzle that they can't solve, or whose star they can't earn.
  claim if result is some(gift) {
    MusicBox.assemble(gift.kit, box.holes, box.pegs) is some(rebuilt)
      and judge(gift.duet.notes(), rebuilt.strikes()).passes()
      and rebuilt.holes.size == gift.fewest_holes
  }

  duet = Duet.played_by(box)
  proof the_duet_has_the_notes(box)
  if not judge(duet.notes(), box.strikes()).passes() { return none }
  holes = box.holes.size
  if not (0 < holes < duet.first.size + duet.second.size) { return none }

  Puzzle {
    id: id_from_box(box),
    title: "A Friend's Duet",
    story: "Someone made this in the workshop. You have the same holes and parts that they used.",
    hints: ["The maker put combs on {wording.pegs_holding(:comb, box.pegs)}."],
    duet,
    kit: Kit {
      holes,
      bolted: box.kit.bolted,
      combs: u8(count_of(:comb, box.pegs)),
      twists: u8(count_of(:twist, box.pegs)),
      reversals: u8(count_of(:reversal, box.pegs)),
    },
    fewest_holes: holes,
  }
}

pub fn gift_from_unnamed_address(address: Str) -> Puzzle? {
  // Anyone can write a link.
  claim never panics

  gift_from_id(id_from_address(address))
}

fn gift_from_id(duet_id: Str) -> Puzzle? {
  gift_from_box(try read_box(try duet_id.strip_prefix(gift_prefix), kit))
}

// The same holes and parts are one puzzle, however they were punched. Any others have another id.
pub proof fn one_box_makes_one_puzzle(box: MusicBox, other: MusicBox) {
  require box.kit == kit and other.kit == kit

  spec is_same = is_permutation(box.holes, other.holes) and box.pegs == other.pegs
  claim if is_same { gift_from_box(box) == gift_from_box(other) }
  claim (id_from_box(box) == id_from_box(other)) == is_same

  one_order(box.holes, other.holes)
  if is_same { one_gift(box, other) }

  // Each id reads back as its own holes and parts, so equal ids have the same ones.
  an_id_gives_its_design(Design { holes: in_order(box.holes), pegs: box.pegs })
  an_id_gives_its_design(Design { holes: in_order(other.holes), pegs: other.pegs })
}

// The link that the maker copies opens that very puzzle, and so does one with underscores.
pub proof fn a_link_opens_its_gift(box: MusicBox) {
  require box.kit == kit
  claim if gift_from_box(box) is some(gift) {
    gift_from_unnamed_address(unnamed_address_from_id(gift.id)) == gift
  }

  claim if gift_from_box(box) is some(gift) { gift_from_unnamed_address(gift.id) == gift }

  any_order_opens_the_gift(box, in_order(box.holes))
}

// So does a link in either spelling that has the holes in any order. What was saved under it is
// kept under the puzzle's one id.
pub proof fn any_order_opens_the_gift(box: MusicBox, order: List<Hole>) {
  require box.kit == kit and is_permutation(order, box.holes)

  spec sent = id_from_design(Design { holes: order, pegs: box.pegs })
  claim gift_from_unnamed_address(unnamed_address_from_id(sent)) == gift_from_box(box)
    and gift_from_unnamed_address(sent) == gift_from_box(box)
  claim ordered_id(sent) == id_from_box(box)

  both_spellings_give_the_id(Design { holes: order, pegs: box.pegs })
  an_id_opens_its_gift(box, order)
  one_order(order, box.holes)
}

// Chat and Markdown programs leave letters, digits and inner hyphens alone.
pub proof fn a_link_survives_chat(box: MusicBox) {
  require box.kit == kit

  spec link = unnamed_address_from_id(id_from_box(box)).bytes
  claim every byte in link { is_letter_or_digit(byte) or byte == '-' }
  claim link.last() is some(byte) and is_letter_or_digit(byte)
}

pub spec fn is_letter_or_digit(byte: u8) -> Bool { byte is 'a'..='z' | 'A'..='Z' | '0'..='9' }

// A link in either spelling that has lost its end opens no friend's duet at all, whatever its
// holes.
pub proof fn a_cut_link_opens_no_gift(design: Design, cut: Str) {
  spec whole = id_from_design(design)
  claim if is_cut_from(cut, unnamed_address_from_id(whole)) {
    gift_from_unnamed_address(cut) is none
  }

  claim if is_cut_from(cut, whole) { gift_from_unnamed_address(cut) is none }

  both_spellings_give_the_id(design)

  // A cut link with letters for its empty pegs comes down to a cut id.
  if is_cut_from(cut, unnamed_address_from_id(whole)) {
    a_cut_address_gives_a_cut_id(cut, unnamed_address_from_id(whole))
  }

  a_cut_id_opens_no_gift(design, id_from_address(cut))
}

pub spec fn is_cut_from(cut: Str, whole: Str) -> Bool {
  cut.size < whole.size and whole.starts_with(cut)
}

// The maker's star is a fair one. The friend has no more combs, so they can't pass with fewer
// holes.
pub proof fn the_maker_used_the_fewest_holes(made: MusicBox, answer: MusicBox) {
  require made.kit == kit
  claim if gift_from_box(made) is some(gift)
      and answer.kit == gift.kit
      and judge(gift.duet.notes(), answer.strikes()).passes() {
    answer.holes.size >= gift.fewest_holes
  }

  if gift_from_box(made) is some(gift)
      and answer.kit == gift.kit
      and judge(gift.duet.notes(), answer.strikes()).passes() {
    prove count_of(:comb, kit.bolted) == 0
    prove count_of(:comb, answer.pegs) <= count_of(:comb, made.pegs)
    prove answer.holes.size * count_of(:comb, answer.pegs)
      == made.holes.size * count_of(:comb, made.pegs)
  }
}
