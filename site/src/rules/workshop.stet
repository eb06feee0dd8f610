// Free play. Whatever the box plays there is the duet, and it can be sent to a friend as a puzzle.
import ./box { Kit, MusicBox }
import ./duet { Duet, fits_two_voices }
import ./mechanism { Hole, any_order_plays_the_same, in_order, strikes }
import ./notation { Design, read_box, read_design }
import ./path { Part, Path, count_of, max_pegs }
import ./puzzle { Puzzle }
import ./verdict { judge }
import ./wording

part proofs/workshop

pub const id = "workshop"

pub const kit = Kit {
  holes: 12,
  bolted: List.filled(max_pegs, none),
  combs: 4,
  twists: 3,
  reversals: 3,
}

// The workshop opens with this on the bench, so that there's something to hear.
pub const sample = "1e2d4b5c7e-c_t_c__r_c_tc"

const gift_prefix = "gift-"

// The id of the puzzle that this box is the answer to. Its draft and record are saved under it.
pub fn gift_id(box: MusicBox) -> Text { id_listing(in_order(box.holes), box.pegs) }

// Earlier releases listed the holes as they were punched, in their links and in what they saved.
pub fn id_listing(holes: [Hole], pegs: Path) -> Text {
  "{gift_prefix}{Design { holes, pegs }.code()}"
}

// The id that a duet has now, from one that any release saved it under.
pub fn current_id(saved_id: Str) -> Text {
  claim never panics
  claim if not saved_id.starts_with(gift_prefix) { result == saved_id }

  code = saved_id.strip_prefix(gift_prefix) else return saved_id
  design = read_design(code) else return saved_id
  id_listing(in_order(design.holes), design.pegs)
}

// What follows the "#" in a link to a duet. A chat program may drop an underscore, so an empty peg
// is an "o" there.
pub fn address_of(duet_id: Str) -> Text { duet_id.replace("_", "o") }

// An older link has the id itself for its address, and this leaves that as it is.
fn gift_id_at(address: Str) -> Text { address.replace("o", "_") }

// The friend gets just the holes and parts that the maker used. There's no puzzle unless the box
// plays a clean duet, with more notes than holes.
pub fn gift_from(box: MusicBox) -> Puzzle? {
  spec is_clean = fits_two_voices(box.strikes().map(strike => strike.note))
  claim (result is not none) == (is_clean and box.holes.size > 0 and count_of(:comb, box.pegs) >= 2)
  claim if result is some(gift) { judge(gift.duet.notes(), box.strikes()).passes() }
  claim if result is some(gift) {
    gift.kit.holes == box.holes.size
      and gift.kit.bolted == box.kit.bolted
      and every part: Part { gift.kit.loose(part) == count_of(part, box.pegs) }
  }

  // A friend is never sent a puzzle that they can't solve, or whose star they can't earn.
  claim if result is some(gift) {
    MusicBox.assemble(gift.kit, box.holes, box.pegs) is some(rebuilt)
      and judge(gift.duet.notes(), rebuilt.strikes()).passes()
      and rebuilt.holes.size == gift.fewest_holes
  }

  duet = Duet.played_by(box)
  proof the_duet_has_the_notes(box)
  if not judge(duet.notes(), box.strikes()).passes() { return none }
  holes = box.holes.size
  if not (0 < holes < duet.first.size + duet.second.size) { return none }

  Puzzle {
    id: gift_id(box),
    title: "A Friend's Duet",
    story: "Someone made this in the workshop. You have the same holes and parts that they used.",
    hints: ["The maker put combs on {wording.pegs_holding(:comb, box.pegs)}."],
    duet,
    kit: Kit {
      holes,
      bolted: box.kit.bolted,
      combs: u8(count_of(:comb, box.pegs)),
      twists: u8(count_of(:twist, box.pegs)),
      reversals: u8(count_of(:reversal, box.pegs)),
    },
    fewest_holes: holes,
  }
}

pub fn read_gift(address: Str) -> Puzzle? {
  // Anyone can write a link.
  claim never panics

  gift_with(gift_id_at(address))
}

fn gift_with(duet_id: Str) -> Puzzle? {
  gift_from(try read_box(try duet_id.strip_prefix(gift_prefix), kit))
}

// The same holes and parts are one puzzle, however they were punched. Any others have another id.
pub proof fn one_box_makes_one_puzzle(box: MusicBox, other: MusicBox) {
  require box.kit == kit and other.kit == kit

  spec is_same = is_permutation(box.holes, other.holes) and box.pegs == other.pegs
  claim if is_same { gift_from(box) == gift_from(other) }
  claim (gift_id(box) == gift_id(other)) == is_same

  one_order(box.holes, other.holes)
  if is_same { one_gift(box, other) }

  // Each id reads back as its own holes and parts, so equal ids have the same ones.
  an_id_gives_its_design(in_order(box.holes), box.pegs)
  an_id_gives_its_design(in_order(other.holes), other.pegs)
}

// The link that the maker copies opens that very puzzle, and so does one in the older form.
pub proof fn a_link_opens_its_gift(box: MusicBox) {
  require box.kit == kit
  claim if gift_from(box) is some(gift) { read_gift(address_of(gift.id)) == gift }
  claim if gift_from(box) is some(gift) { read_gift(gift.id) == gift }

  any_order_opens_the_gift(box, in_order(box.holes))
}

// So does a link of either form that has the holes in any order. What was saved under it is kept
// under the puzzle's one id.
pub proof fn any_order_opens_the_gift(box: MusicBox, order: List<Hole>) {
  require box.kit == kit and is_permutation(order, box.holes)

  spec sent = id_listing(order, box.pegs)
  claim read_gift(address_of(sent)) == gift_from(box) and read_gift(sent) == gift_from(box)
  claim current_id(sent) == gift_id(box)

  both_forms_give_the_id(order, box.pegs)
  an_id_opens_its_gift(box, order)
  one_order(order, box.holes)
}

// Chat and Markdown programs leave letters, digits and inner hyphens alone.
pub proof fn a_link_survives_chat(box: MusicBox) {
  require box.kit == kit

  spec link = address_of(gift_id(box)).bytes
  claim every byte in link { is_letter_or_digit(byte) or byte == '-' }
  claim link.last() is some(byte) and is_letter_or_digit(byte)
}

pub spec fn is_letter_or_digit(byte: u8) -> Bool { byte is 'a'..='z' | 'A'..='Z' | '0'..='9' }

// A link of either form that has lost its end opens no friend's duet at all, whatever its holes.
pub proof fn a_cut_link_opens_no_gift(holes: List<Hole>, pegs: Path, cut: Str) {
  spec whole = id_listing(holes, pegs)
  claim if is_cut_from(cut, address_of(whole)) { read_gift(cut) is none }
  claim if is_cut_from(cut, whole) { read_gift(cut) is none }

  both_forms_give_the_id(holes, pegs)

  // A cut link in the newer form comes down to a cut one in the older.
  if is_cut_from(cut, address_of(whole)) { a_cut_address_gives_a_cut_id(cut, address_of(whole)) }
  a_cut_id_opens_no_gift(holes, pegs, gift_id_at(cut))
}

pub spec fn is_cut_from(cut: Str, whole: Str) -> Bool {
  cut.size < whole.size and whole.starts_with(cut)
}

// The maker's star is a fair one. The friend has no more combs, so they can't pass with fewer
// holes.
pub proof fn the_maker_used_the_fewest_holes(made: MusicBox, answer: MusicBox) {
  require made.kit == kit
  claim if gift_from(made) is some(gift)
      and answer.kit == gift.kit
      and judge(gift.duet.notes(), answer.strikes()).passes() {
    answer.holes.size >= gift.fewest_holes
  }

  if gift_from(made) is some(gift)
      and answer.kit == gift.kit
      and judge(gift.duet.notes(), answer.strikes()).passes() {
    prove count_of(:comb, kit.bolted) == 0
    prove count_of(:comb, answer.pegs) <= count_of(:comb, made.pegs)
    prove answer.holes.size * count_of(:comb, answer.pegs)
      == made.holes.size * count_of(:comb, made.pegs)
  }
}
