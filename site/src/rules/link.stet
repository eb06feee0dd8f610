// The links that lead to gifts. An address is what follows a link's "#".
import ./box { MusicBox }
import ./gift {
  a_cut_id_opens_no_gift, an_id_opens_its_gift, gift_from_box, gift_from_id, id_from_box,
  id_from_design, is_cut_from,
}
import ./mechanism { Hole, in_order }
import ./notation { Design }
import ./puzzle { Puzzle }
import ./workshop

part proofs/link

// What follows the "#" in a link to a duet. A chat program may drop an underscore, so an empty peg
// is an "o" there.
pub fn unnamed_address_from_id(duet_id: Str) -> Text { duet_id.replace("_", "o") }

// The first links spelled an empty peg with an underscore, as an id does. Either spelling is read.
fn id_from_address(address: Str) -> Text { address.replace("o", "_") }

pub fn gift_from_unnamed_address(address: Str) -> Puzzle? {
  // Anyone can write a link.
  claim never panics

  gift_from_id(id_from_address(address))
}

// The link that the maker copies opens that very puzzle, and so does one with underscores.
pub proof fn a_link_opens_its_gift(box: MusicBox) {
  require box.kit == workshop.kit
  claim if gift_from_box(box) is some(gift) {
    gift_from_unnamed_address(unnamed_address_from_id(gift.id)) == gift
  }

  claim if gift_from_box(box) is some(gift) { gift_from_unnamed_address(gift.id) == gift }

  any_order_opens_the_gift(box, in_order(box.holes))
}

// So does a link in either spelling that has the holes in any order.
pub proof fn any_order_opens_the_gift(box: MusicBox, order: List<Hole>) {
  require box.kit == workshop.kit and is_permutation(order, box.holes)

  spec sent = id_from_design(Design { holes: order, pegs: box.pegs })
  claim gift_from_unnamed_address(unnamed_address_from_id(sent)) == gift_from_box(box)
    and gift_from_unnamed_address(sent) == gift_from_box(box)

  both_spellings_give_the_id(Design { holes: order, pegs: box.pegs })
  an_id_opens_its_gift(box, order)
}

// Chat and Markdown programs leave letters, digits and inner hyphens alone.
pub proof fn a_link_survives_chat(box: MusicBox) {
  require box.kit == workshop.kit

  spec link = unnamed_address_from_id(id_from_box(box)).bytes
  claim every byte in link { is_letter_or_digit(byte) or byte == '-' }
  claim link.last() is some(byte) and is_letter_or_digit(byte)
}

pub spec fn is_letter_or_digit(byte: u8) -> Bool { byte is 'a'..='z' | 'A'..='Z' | '0'..='9' }

// A link in either spelling that has lost its end opens no friend's duet at all, whatever its
// holes.
pub proof fn a_cut_link_opens_no_gift(design: Design, cut: Str) {
  spec whole = id_from_design(design)
  claim if is_cut_from(cut, unnamed_address_from_id(whole)) {
    gift_from_unnamed_address(cut) is none
  }

  claim if is_cut_from(cut, whole) { gift_from_unnamed_address(cut) is none }

  both_spellings_give_the_id(design)

  // A cut link with letters for its empty pegs comes down to a cut id.
  if is_cut_from(cut, unnamed_address_from_id(whole)) {
    a_cut_address_gives_a_cut_id(cut, unnamed_address_from_id(whole))
  }

  a_cut_id_opens_no_gift(design, id_from_address(cut))
}
