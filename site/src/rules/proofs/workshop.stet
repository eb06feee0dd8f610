// Why a link of either form opens its gift just when it's whole: both come down to the gift's id.
part of workshop

proof fn an_id_opens_its_gift(box: MusicBox) {
  require box.kit == kit
  claim gift_with(gift_id(box)) == gift_from(box)
}

proof fn both_forms_give_the_id(box: MusicBox) {
  claim gift_id_at(address_of(gift_id(box))) == gift_id(box)
  claim gift_id_at(gift_id(box)) == gift_id(box)

  // No line or part has that letter, so each one in an address is an empty peg.
  prove not gift_id(box).bytes.has('o')
}

proof fn a_cut_address_gives_a_cut_id(cut: Str, whole: Str) {
  claim if is_cut_from(cut, whole) { is_cut_from(gift_id_at(cut), gift_id_at(whole)) }
}

proof fn a_cut_id_opens_no_gift(box: MusicBox, cut: Str) {
  require box.kit == kit
  claim if is_cut_from(cut, gift_id(box)) { gift_with(cut) is none }

  if is_cut_from(cut, gift_id(box)) and cut.strip_prefix(gift_prefix) is some(rest) {
    a_cut_code_has_fewer_pegs(Design { holes: box.holes, pegs: box.pegs }, rest)
  }
}

// Without this step, the search finds the proof above only some of the time.
proof fn a_cut_code_has_fewer_pegs(whole: Design, cut: Str) {
  require is_cut_from(cut, whole.code())
  claim if read_design(cut) is some(design) { design.pegs.size < whole.pegs.size }
}
