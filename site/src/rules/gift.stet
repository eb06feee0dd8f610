// A gift is the puzzle that a workshop box makes for a friend. Its id spells the box, as in
// "gift-0g2i5e-c_c__________", and the friend's draft and record are saved under that.
import ./box { Kit, MusicBox }
import ./duet { Duet, fits_two_voices }
import ./mechanism { Hole, any_order_plays_the_same, in_order, strikes }
import ./notation { Design, read_box, read_design }
import ./path { Part, count_of }
import ./puzzle { Puzzle }
import ./verdict { judge }
import ./wording
import ./workshop

part proofs/gift

const gift_prefix = "gift-"

// The id of the puzzle that this box is the answer to.
pub fn id_from_box(box: MusicBox) -> Text {
  id_from_design(Design { holes: in_order(box.holes), pegs: box.pegs })
}

// This leaves the holes as they come. Earlier releases listed them as they were punched, so a link
// or a save may have them out of order.
pub fn id_from_design(design: Design) -> Text { "{gift_prefix}{design.code()}" }

// The same id with its holes in order, or just as it is if it isn't a gift's.
pub fn ordered_id(saved_id: Str) -> Text {
  claim never panics
  claim if not saved_id.starts_with(gift_prefix) { result == saved_id }

  code = saved_id.strip_prefix(gift_prefix) else return saved_id
  design = read_design(code) else return saved_id
  id_from_design(Design { holes: in_order(design.holes), pegs: design.pegs })
}

// The friend gets just the holes and parts that the maker used. There's no puzzle unless the box
// plays a clean duet, with more notes than holes.
pub fn gift_from_box(box: MusicBox) -> Puzzle? {
  spec is_clean = fits_two_voices(box.strikes().map(strike => strike.note))
  claim (result is not none) == (is_clean and box.holes.size > 0 and count_of(:comb, box.pegs) >= 2)
  claim if result is some(gift) { judge(gift.duet.notes(), box.strikes()).passes() }
  claim if result is some(gift) {
    gift.kit.holes == box.holes.size
      and gift.kit.bolted == box.kit.bolted
      and every part: Part { gift.kit.loose(part) == count_of(part, box.pegs) }
  }

  // A friend is never sent a puzzle that they can't solve, or whose star they can't earn.
  claim if result is some(gift) {
    MusicBox.assemble(gift.kit, box.holes, box.pegs) is some(rebuilt)
      and judge(gift.duet.notes(), rebuilt.strikes()).passes()
      and rebuilt.holes.size == gift.fewest_holes
  }

  duet = Duet.played_by(box)
  proof the_duet_has_the_notes(box)
  if not judge(duet.notes(), box.strikes()).passes() { return none }
  holes = box.holes.size
  if not (0 < holes < duet.first.size + duet.second.size) { return none }

  Puzzle {
    id: id_from_box(box),
    title: "A Friend's Duet",
    story: "Someone made this in the workshop. You have the same holes and parts that they used.",
    hints: ["The maker put combs on {wording.pegs_holding(:comb, box.pegs)}."],
    duet,
    kit: Kit {
      holes,
      bolted: box.kit.bolted,
      combs: u8(count_of(:comb, box.pegs)),
      twists: u8(count_of(:twist, box.pegs)),
      reversals: u8(count_of(:reversal, box.pegs)),
    },
    fewest_holes: holes,
  }
}

pub fn gift_from_id(duet_id: Str) -> Puzzle? {
  gift_from_box(try read_box(try duet_id.strip_prefix(gift_prefix), workshop.kit))
}

// The same holes and parts are one puzzle, however they were punched. Any others have another id.
pub proof fn one_box_makes_one_puzzle(box: MusicBox, other: MusicBox) {
  require box.kit == workshop.kit and other.kit == workshop.kit

  spec is_same = is_permutation(box.holes, other.holes) and box.pegs == other.pegs
  claim if is_same { gift_from_box(box) == gift_from_box(other) }
  claim (id_from_box(box) == id_from_box(other)) == is_same

  one_order(box.holes, other.holes)
  if is_same { one_gift(box, other) }

  // This id reads back as its own holes and parts.
  an_id_gives_its_design(Design { holes: in_order(box.holes), pegs: box.pegs })

  // So does the other, so equal ids have the same ones.
  an_id_gives_its_design(Design { holes: in_order(other.holes), pegs: other.pegs })
}

// An id opens its gift, in whatever order it has the holes. What was saved under it is kept under
// the gift's one id.
pub proof fn an_id_opens_its_gift(box: MusicBox, order: List<Hole>) {
  require box.kit == workshop.kit and is_permutation(order, box.holes)

  spec id = id_from_design(Design { holes: order, pegs: box.pegs })
  claim gift_from_id(id) == gift_from_box(box)
  claim ordered_id(id) == id_from_box(box)

  one_order(order, box.holes)
  an_id_gives_its_design(Design { holes: order, pegs: box.pegs })
  prove workshop.kit.allows(order, box.pegs)
  if MusicBox.assemble(workshop.kit, order, box.pegs) is some(rebuilt) { one_gift(rebuilt, box) }
}

pub proof fn a_cut_id_opens_no_gift(design: Design, cut: Str) {
  claim if is_cut_from(cut, id_from_design(design)) { gift_from_id(cut) is none }

  if is_cut_from(cut, id_from_design(design)) and cut.strip_prefix(gift_prefix) is some(rest) {
    a_cut_code_has_fewer_pegs(design, rest)
  }
}

pub spec fn is_cut_from(cut: Str, whole: Str) -> Bool {
  cut.size < whole.size and whole.starts_with(cut)
}

// The maker's star is a fair one. The friend has no more combs, so they can't pass with fewer
// holes.
pub proof fn the_maker_used_the_fewest_holes(made: MusicBox, answer: MusicBox) {
  require made.kit == workshop.kit
  claim if gift_from_box(made) is some(gift)
      and answer.kit == gift.kit
      and judge(gift.duet.notes(), answer.strikes()).passes() {
    answer.holes.size >= gift.fewest_holes
  }

  if gift_from_box(made) is some(gift)
      and answer.kit == gift.kit
      and judge(gift.duet.notes(), answer.strikes()).passes() {
    prove count_of(:comb, workshop.kit.bolted) == 0
    prove count_of(:comb, answer.pegs) <= count_of(:comb, made.pegs)
    prove answer.holes.size * count_of(:comb, answer.pegs)
      == made.holes.size * count_of(:comb, made.pegs)
  }
}
