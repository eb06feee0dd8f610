// Why a label reads back as its name, whatever follows it, and is the start of no other address.
part of naming

spec fn spells(text: [u8], hidden: [u8], name: [u8]) -> Bool {
  hidden == hidden_in(name)
    and name.size < text.size
    and text[name.size] == '-'
    and every at, byte in name { text[at] == shown_as(byte) }
}

proof fn a_label_gives_its_name(name: Name, address: Str) {
  claim if address.starts_with(label_for(name)) { name_in(address) == name }

  if address.starts_with(label_for(name)) {
    spec hex = codec.hex(hidden_in(name.bytes)).bytes
    spec rest = address.bytes[named_prefix.size + hex.size + 1..]

    // The first hyphen is the one after the hex.
    prove not hex.has('-')
    cut_join(hex, '-', rest)
  }
}

proof fn no_id_begins_like_a_label(start: Str) {
  require start.size == 0 or start[0] == 'n'
  claim puzzle_at(start) is none

  prove every puzzle in repertoire { puzzle.id.size > 0 and puzzle.id[0] != 'n' }
}
