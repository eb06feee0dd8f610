// Why an address in either spelling comes down to its id, and why no duet's id begins like a label.
part of link

proof fn both_spellings_give_the_id(design: Design) {
  spec listed = id_from_design(design)
  claim with_underscores(without_underscores(listed)) == listed
  claim with_underscores(listed) == listed

  // No line or part has that letter, so each one in an address is an empty peg.
  prove not listed.bytes.has('o')
}

proof fn a_cut_address_gives_a_cut_id(cut: Str, whole: Str) {
  claim if is_cut_from(cut, whole) { is_cut_from(with_underscores(cut), with_underscores(whole)) }
}

proof fn no_id_begins_like_a_label(start: Str) {
  require start.size == 0 or start[0] == 'n'
  claim puzzle_at(start) is none

  prove every puzzle in repertoire { puzzle.id.size > 0 and puzzle.id[0] != 'n' }
}
