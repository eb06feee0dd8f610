// The name that a maker gives a puzzle, and the label that carries it in a link.
import codec
import unicode

// An emoji, or a letter with its marks, counts as one.
const max_characters = 30

pub type Name = Text
  where not it.is_empty()
    and unicode.trim(it) == it
    and unicode.grapheme_count(it) <= max_characters

// What the Name field holds once an edit has taken it from `before` to `typed`. A browser's own
// `maxlength` would count an emoji as two characters or more.
pub fn kept_in_field(before: Str, typed: Str) -> Text {
  if unicode.grapheme_count(typed) <= max_characters { return typed }

  // A key that's pressed in the middle of a full field mustn't push its end off.
  is_insertion = typed.ends_with(before.trim_prefix(before.common_prefix(typed)))
  if is_insertion and unicode.grapheme_count(before) == max_characters { return before }
  unicode.first_graphemes(typed, max_characters)
}

// A field that's blank gives no name.
pub fn name_from(field: Str) -> Name? { Name.of(unicode.trim(field)) }

// No other address begins this way, so a named one that's cut short can't be taken for another.
const named_prefix = "named"

// A chat program may drop any other byte from a link, or end the link at it.
fn is_plain(byte: u8) -> Bool { byte is 'a'..='z' | 'A'..='Z' | '0'..='9' }

fn shown_as(byte: u8) -> u8 {
  if is_plain(byte) { byte } else { '-' }
}

fn hidden_in(name: [u8]) -> List<u8> { name.filter(byte => not is_plain(byte)) }

// How a named address begins. The name has a hyphen for each byte that isn't plain, and those bytes
// come first, in hex. So they also tell where the name ends.
pub fn label_for(name: Name) -> Text {
  shown = name.bytes.map(shown_as).utf8() else panic("a shown name is ASCII")
  "{named_prefix}{codec.hex(hidden_in(name.bytes))}-{shown}-"
}

// The name in the label that an address begins with.
pub fn name_in(address: Str) -> Name? {
  (hidden, some(rest)) = (try address.strip_prefix(named_prefix)).cut('-') else return none
  bytes = try restore_name(rest.bytes, try codec.from_hex(hidden))
  Name.of(try bytes.utf8())
}

// Puts the hidden bytes back in place of hyphens. The hyphen after the last of those ends the name.
fn restore_name(text: [u8], hidden: [u8]) -> List<u8>? {
  claim every whole: List<u8> {
    if spells(text, hidden, whole) { result == whole }
  }

  var name = List<u8>(), used = 0
  for at, byte in text {
    invariant every whole: List<u8> {
      if spells(text, hidden, whole) {
        at <= whole.size and name == whole[..at] and used == hidden_in(whole[..at]).size
      }
    }

    if byte != '-' {
      name.push(byte)
    } else if used < hidden.size {
      name.push(hidden[used])
      used += 1
    } else {
      return name
    }
  }

  none
}

spec fn spells(text: [u8], hidden: [u8], name: [u8]) -> Bool {
  hidden == hidden_in(name)
    and name.size < text.size
    and text[name.size] == '-'
    and every at, byte in name { text[at] == shown_as(byte) }
}

// A label reads back as its name, whatever follows it.
pub proof fn a_label_gives_its_name(name: Name, address: Str) {
  claim if address.starts_with(label_for(name)) { name_in(address) == name }

  if address.starts_with(label_for(name)) {
    spec hex = codec.hex(hidden_in(name.bytes)).bytes
    spec rest = address.bytes[named_prefix.size + hex.size + 1..]

    // The first hyphen is the one after the hex.
    prove not hex.has('-')
    cut_join(hex, '-', rest)
  }
}
