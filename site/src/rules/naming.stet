// The name that a maker gives a puzzle, and how a link carries it.
import codec
import unicode
import ./puzzle { Puzzle }
import ./workshop

// An emoji, or a letter with its marks, counts as one.
const max_characters = 30

pub type Name = Text
  where not it.is_empty()
    and unicode.trim(it) == it
    and unicode.grapheme_count(it) <= max_characters

// What the Name field holds once an edit has taken it from `before` to `typed`. A browser's own
// `maxlength` would count an emoji as two characters or more.
pub fn kept_in_field(before: Str, typed: Str) -> Text {
  if unicode.grapheme_count(typed) <= max_characters { return typed }

  // A key that's pressed in the middle of a full field mustn't push its end off.
  is_insertion = typed.ends_with(before.trim_prefix(before.common_prefix(typed)))
  if is_insertion and unicode.grapheme_count(before) == max_characters { return before }
  unicode.first_graphemes(typed, max_characters)
}

// A field that's blank gives no name.
pub fn name_from(field: Str) -> Name? { Name.of(unicode.trim(field)) }

// No other address begins this way, so a named one that's cut short can't be taken for another.
const named_prefix = "named"

// A chat program may drop any other byte from a link, or end the link at it.
fn is_plain(byte: u8) -> Bool { byte is 'a'..='z' | 'A'..='Z' | '0'..='9' }

fn shown_as(byte: u8) -> u8 {
  if is_plain(byte) { byte } else { '-' }
}

// What follows the "#" in a link to a friend's duet. The name has a hyphen for each byte that isn't
// plain, and those bytes come first, in hex. So they also tell where the name ends.
pub fn address_of(gift_id: Str, name: Name?) -> Text {
  unnamed = workshop.address_of(gift_id)
  given = name else return unnamed
  hidden = codec.hex(given.bytes.filter(byte => not is_plain(byte)))
  shown = given.bytes.map(shown_as).utf8() else panic("a shown name is ASCII")
  "{named_prefix}{hidden}-{shown}-{unnamed}"
}

// The friend's duet at a named address, with the name for its title.
pub fn read_named_gift(address: Str) -> Puzzle? {
  (hidden, some(rest)) = (try address.strip_prefix(named_prefix)).cut('-') else return none
  bytes = try restore_name(rest.bytes, try codec.from_hex(hidden))
  name = try Name.of(try bytes.utf8())
  gift = try workshop.read_gift(try rest.slice(bytes.size + 1, rest.size))

  // The address bar keeps a named address as it is, so it has to be one that's safe to pass on.
  if address != address_of(gift.id, name) { return none }
  Puzzle { ..gift, title: name }
}

// Puts the hidden bytes back in place of hyphens. The hyphen after the last of those ends the name.
fn restore_name(text: [u8], hidden: [u8]) -> List<u8>? {
  var name = List<u8>(), used = 0
  for byte in text {
    if byte != '-' {
      name.push(byte)
    } else if used < hidden.size {
      name.push(hidden[used])
      used += 1
    } else {
      return name
    }
  }

  none
}
