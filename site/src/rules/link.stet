// The links that lead to gifts. An address is what follows a link's "#", as in
// "named-Moonlight-gift-0g2i5e-cocoooooooooo".
import ./box { MusicBox }
import ./gift {
  a_cut_id_opens_no_gift, an_id_opens_its_gift, gift_from_box, gift_from_id, id_from_box,
  id_from_design, is_cut_from,
}
import ./mechanism { Hole, in_order }
import ./naming { Name, a_label_gives_its_name, label_for, name_in }
import ./notation { Design }
import ./puzzle { Puzzle }
import ./repertoire { puzzle_at, repertoire }
import ./workshop

part proofs/link

pub fn address_from_id(id: Str, name: Name?) -> Text {
  claim if name is none { result == without_underscores(id) }

  unnamed = without_underscores(id)
  if name is some(given) { label_for(given) + unnamed } else { unnamed }
}

// A chat program may drop an underscore, so an empty peg is an "o" in an address.
fn without_underscores(id: Str) -> Text { id.replace("_", "o") }

// Links were once sent with the id just as it is, so either spelling is read.
fn with_underscores(address: Str) -> Text { address.replace("o", "_") }

pub fn gift_from_unnamed_address(address: Str) -> Puzzle? {
  // Anyone can write a link.
  claim never panics

  gift_from_id(with_underscores(address))
}

// The gift has the name for its title.
pub fn gift_from_named_address(address: Str) -> Puzzle? {
  claim never panics

  name = try name_in(address)
  unnamed = try address.strip_prefix(label_for(name))

  // The address bar keeps a named address as it is, so it has to be one that's safe to pass on.
  if unnamed.has('_') { return none }
  gift = try gift_from_unnamed_address(unnamed)
  Puzzle { ..gift, title: name }
}

// The link that the page copies, which has the gift's own id, opens the maker's very puzzle. So
// does one that has the holes in any other order.
pub proof fn a_link_opens_its_gift(box: MusicBox, order: List<Hole>, id: Str, name: Name) {
  require box.kit == workshop.kit and is_permutation(order, box.holes)
  require (gift_from_box(box) is some(made) and id == made.id)
    or id == id_from_design(Design { holes: order, pegs: box.pegs })

  claim gift_from_unnamed_address(address_from_id(id, none)) == gift_from_box(box)

  // The id may have its underscores.
  claim gift_from_unnamed_address(id) == gift_from_box(box)

  // A name changes only the title, so the friend's work is saved under the same id.
  claim if gift_from_box(box) is some(gift) {
    gift_from_named_address(address_from_id(id, name)) == Puzzle { ..gift, title: name }
  }

  spec listed = if id == id_from_box(box) { in_order(box.holes) } else { order }
  both_spellings_give_the_id(Design { holes: listed, pegs: box.pegs })
  an_id_opens_its_gift(box, listed)
  a_label_gives_its_name(name, address_from_id(id, name))
}

// Chat and Markdown programs leave letters, digits and inner hyphens alone.
pub proof fn a_link_survives_chat(box: MusicBox, name: Name?) {
  require box.kit == workshop.kit

  spec link = address_from_id(id_from_box(box), name).bytes
  claim every byte in link { is_letter_or_digit(byte) or byte == '-' }
  claim link.last() is some(byte) and is_letter_or_digit(byte)
}

// A name that a chat program would leave alone is in the link just as it was typed.
pub proof fn a_plain_name_can_be_read(id: Str, name: Name) {
  require every byte in name.bytes { is_letter_or_digit(byte) or byte == '-' }
  claim address_from_id(id, name).contains(name)
}

pub spec fn is_letter_or_digit(byte: u8) -> Bool { byte is 'a'..='z' | 'A'..='Z' | '0'..='9' }

// A link in either spelling that has lost its end opens no gift, whatever its holes.
pub proof fn a_cut_link_opens_no_gift(design: Design, cut: Str) {
  spec id = id_from_design(design)
  spec whole = address_from_id(id, none)
  claim if is_cut_from(cut, whole) { gift_from_unnamed_address(cut) is none }
  claim if is_cut_from(cut, id) { gift_from_unnamed_address(cut) is none }

  both_spellings_give_the_id(design)

  // A cut address comes down to a cut id.
  if is_cut_from(cut, whole) { a_cut_address_gives_a_cut_id(cut, whole) }
  a_cut_id_opens_no_gift(design, with_underscores(cut))
}

// Nor does a named one, whatever its name.
pub proof fn a_cut_named_link_opens_no_gift(design: Design, name: Name, cut: Str) {
  spec whole = address_from_id(id_from_design(design), name)
  claim if is_cut_from(cut, whole) { gift_from_named_address(cut) is none }

  // If what's left has a label at all, it's the whole link's, so it was the box that was cut.
  a_label_gives_its_name(name, whole)
  if name_in(cut) is some(other) { a_label_gives_its_name(other, whole) }
  if cut.strip_prefix(label_for(name)) is some(rest) { a_cut_link_opens_no_gift(design, rest) }
}

// Whole or cut short, a named link is never taken for an address of another kind.
pub proof fn a_named_link_is_no_other_address(id: Str, name: Name, start: Str) {
  require address_from_id(id, name).starts_with(start)
  claim start != workshop.id
    and puzzle_at(start) is none
    and gift_from_unnamed_address(start) is none

  no_id_begins_like_a_label(start)
}

// A link that was sent with no name is never taken for a named one.
pub proof fn an_unnamed_link_has_no_name(address: Str) {
  claim if gift_from_unnamed_address(address) is not none {
    gift_from_named_address(address) is none
  }
}
