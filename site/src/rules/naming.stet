// The name that a maker gives a puzzle, and how a link carries it.
import codec
import unicode
import ./box { MusicBox }
import ./gift { gift_from_box, id_from_box, id_from_design, is_cut_from }
import ./link
import ./mechanism { Hole }
import ./notation { Design }
import ./puzzle { Puzzle }
import ./repertoire { puzzle_at, repertoire }
import ./workshop

part proofs/naming

// An emoji, or a letter with its marks, counts as one.
const max_characters = 30

pub type Name = Text
  where not it.is_empty()
    and unicode.trim(it) == it
    and unicode.grapheme_count(it) <= max_characters

// What the Name field holds once an edit has taken it from `before` to `typed`. A browser's own
// `maxlength` would count an emoji as two characters or more.
pub fn kept_in_field(before: Str, typed: Str) -> Text {
  if unicode.grapheme_count(typed) <= max_characters { return typed }

  // A key that's pressed in the middle of a full field mustn't push its end off.
  is_insertion = typed.ends_with(before.trim_prefix(before.common_prefix(typed)))
  if is_insertion and unicode.grapheme_count(before) == max_characters { return before }
  unicode.first_graphemes(typed, max_characters)
}

// A field that's blank gives no name.
pub fn name_from(field: Str) -> Name? { Name.of(unicode.trim(field)) }

// No other address begins this way, so a named one that's cut short can't be taken for another.
const named_prefix = "named"

// A chat program may drop any other byte from a link, or end the link at it.
fn is_plain(byte: u8) -> Bool { byte is 'a'..='z' | 'A'..='Z' | '0'..='9' }

fn shown_as(byte: u8) -> u8 {
  if is_plain(byte) { byte } else { '-' }
}

fn hidden_in(name: [u8]) -> List<u8> { name.filter(byte => not is_plain(byte)) }

// How a named address begins. The name has a hyphen for each byte that isn't plain, and those bytes
// come first, in hex. So they also tell where the name ends.
fn label_for(name: Name) -> Text {
  shown = name.bytes.map(shown_as).utf8() else panic("a shown name is ASCII")
  "{named_prefix}{codec.hex(hidden_in(name.bytes))}-{shown}-"
}

// What follows the "#" in a link to a friend's duet.
pub fn address_from_id(gift_id: Str, name: Name?) -> Text {
  claim if name is none { result == link.unnamed_address_from_id(gift_id) }

  unnamed = link.unnamed_address_from_id(gift_id)
  if name is some(given) { label_for(given) + unnamed } else { unnamed }
}

// The friend's duet at a named address, with the name for its title.
pub fn gift_from_named_address(address: Str) -> Puzzle? {
  // Anyone can write a link.
  claim never panics

  name = try name_in(address)
  unnamed = try address.strip_prefix(label_for(name))
  gift = try link.gift_from_unnamed_address(unnamed)

  // The address bar keeps a named address as it is, so it has to be one that's safe to pass on.
  if unnamed.has('_') { return none }
  Puzzle { ..gift, title: name }
}

fn name_in(address: Str) -> Name? {
  (hidden, some(rest)) = (try address.strip_prefix(named_prefix)).cut('-') else return none
  bytes = try restore_name(rest.bytes, try codec.from_hex(hidden))
  Name.of(try bytes.utf8())
}

// Puts the hidden bytes back in place of hyphens. The hyphen after the last of those ends the name.
fn restore_name(text: [u8], hidden: [u8]) -> List<u8>? {
  claim every whole: List<u8> {
    if spells(text, hidden, whole) { result == whole }
  }

  var name = List<u8>(), used = 0
  for at, byte in text {
    invariant every whole: List<u8> {
      if spells(text, hidden, whole) {
        at <= whole.size and name == whole[..at] and used == hidden_in(whole[..at]).size
      }
    }

    if byte != '-' {
      name.push(byte)
    } else if used < hidden.size {
      name.push(hidden[used])
      used += 1
    } else {
      return name
    }
  }

  none
}

// The friend gets the maker's very puzzle under the maker's very name. Only the title differs from
// the unnamed one, so its draft, cleared box and award are saved under the same id.
pub proof fn a_named_link_opens_its_gift(box: MusicBox, name: Name) {
  require box.kit == workshop.kit
  claim if gift_from_box(box) is some(gift) {
    gift_from_named_address(address_from_id(gift.id, name)) == Puzzle { ..gift, title: name }
  }

  link.a_link_opens_its_gift(box)
  a_label_gives_its_name(name, address_from_id(id_from_box(box), name))
}

// So does a link that was sent with its holes in another order.
pub proof fn any_order_opens_the_named_gift(box: MusicBox, order: List<Hole>, name: Name) {
  require box.kit == workshop.kit and is_permutation(order, box.holes)

  spec sent = address_from_id(id_from_design(Design { holes: order, pegs: box.pegs }), name)
  claim if gift_from_box(box) is some(gift) {
    gift_from_named_address(sent) == Puzzle { ..gift, title: name }
  }

  link.any_order_opens_the_gift(box, order)
  a_label_gives_its_name(name, sent)
}

// Whatever the name and the holes, a link that has lost its end opens no duet under a name.
pub proof fn a_cut_named_link_opens_no_gift(design: Design, name: Name, cut: Str) {
  spec whole = address_from_id(id_from_design(design), name)
  claim if is_cut_from(cut, whole) { gift_from_named_address(cut) is none }

  // If what's left has a label at all, it's the whole link's, so it was the box that was cut.
  a_label_gives_its_name(name, whole)
  if name_in(cut) is some(other) { a_label_gives_its_name(other, whole) }
  if cut.strip_prefix(label_for(name)) is some(rest) { link.a_cut_link_opens_no_gift(design, rest) }
}

// Whole or cut short, a named link is never taken for an address of another kind.
pub proof fn a_named_link_is_no_other_address(gift_id: Str, name: Name, start: Str) {
  require address_from_id(gift_id, name).starts_with(start)
  claim start != workshop.id
    and puzzle_at(start) is none
    and link.gift_from_unnamed_address(start) is none

  no_id_begins_like_a_label(start)
}

// A link that was sent with no name is never taken for a named one.
pub proof fn an_unnamed_link_has_no_name(address: Str) {
  claim if link.gift_from_unnamed_address(address) is not none {
    gift_from_named_address(address) is none
  }
}

pub proof fn a_named_link_survives_chat(box: MusicBox, name: Name) {
  require box.kit == workshop.kit

  spec bytes = address_from_id(id_from_box(box), name).bytes
  claim every byte in bytes { link.is_letter_or_digit(byte) or byte == '-' }
  claim bytes.last() is some(byte) and link.is_letter_or_digit(byte)
}

// A name that a chat program would leave alone is in the link just as it was typed.
pub proof fn a_plain_name_can_be_read(gift_id: Str, name: Name) {
  require every byte in name.bytes { link.is_letter_or_digit(byte) or byte == '-' }
  claim address_from_id(gift_id, name).contains(name)
}
