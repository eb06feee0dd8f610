// Why an address in either spelling comes down to its id.
part of link

proof fn both_spellings_give_the_id(design: Design) {
  spec listed = id_from_design(design)
  claim id_from_address(unnamed_address_from_id(listed)) == listed
  claim id_from_address(listed) == listed

  // No line or part has that letter, so each one in an address is an empty peg.
  prove not listed.bytes.has('o')
}

proof fn a_cut_address_gives_a_cut_id(cut: Str, whole: Str) {
  claim if is_cut_from(cut, whole) { is_cut_from(id_from_address(cut), id_from_address(whole)) }
}
