// Why the order of punching makes no difference to a gift, and why a link in either spelling opens
// its gift just when it's whole: both come down to one listing of its holes and parts.
part of workshop

proof fn one_order(holes: [Hole], others: [Hole]) {
  claim (in_order(holes) == in_order(others)) == is_permutation(holes, others)

  if is_permutation(holes, others) {
    permutation_sorted(
      in_order(holes),
      in_order(others),
      (a, b) => a.step < b.step or (a.step == b.step and a.pitch < b.pitch),
    )
  }
}

proof fn the_duet_has_the_notes(box: MusicBox) {
  spec notes = box.strikes().map(strike => strike.note)
  claim is_permutation(notes, Duet.played_by(box).notes()) == fits_two_voices(notes)

  any_order_plays_the_same(in_order(box.holes), box.holes, box.pegs)
  permutation_map(strikes(in_order(box.holes), box.pegs), box.strikes(), strike => strike.note)
}

proof fn one_gift(box: MusicBox, other: MusicBox) {
  require box.kit == other.kit and box.pegs == other.pegs and is_permutation(box.holes, other.holes)
  claim gift_from_box(box) == gift_from_box(other)

  one_order(box.holes, other.holes)
  any_order_plays_the_same(box.holes, other.holes, box.pegs)
  permutation_map(box.strikes(), other.strikes(), strike => strike.note)
  prove Duet.played_by(box) == Duet.played_by(other) and id_from_box(box) == id_from_box(other)
  prove judge(Duet.played_by(box).notes(), box.strikes()).passes()
    == judge(Duet.played_by(other).notes(), other.strikes()).passes()
}

proof fn an_id_gives_its_design(design: Design) {
  claim id_from_design(design).strip_prefix(gift_prefix) is some(code)
    and read_design(code) == design
}

proof fn an_id_opens_its_gift(box: MusicBox, order: List<Hole>) {
  require box.kit == kit and is_permutation(order, box.holes)
  claim gift_from_id(id_from_design(Design { holes: order, pegs: box.pegs })) == gift_from_box(box)

  an_id_gives_its_design(Design { holes: order, pegs: box.pegs })
  prove kit.allows(order, box.pegs)
  if MusicBox.assemble(kit, order, box.pegs) is some(rebuilt) { one_gift(rebuilt, box) }
}

proof fn both_spellings_give_the_id(design: Design) {
  spec listed = id_from_design(design)
  claim id_from_address(unnamed_address_from_id(listed)) == listed
  claim id_from_address(listed) == listed

  // No line or part has that letter, so each one in an address is an empty peg.
  prove not listed.bytes.has('o')
}

proof fn a_cut_address_gives_a_cut_id(cut: Str, whole: Str) {
  claim if is_cut_from(cut, whole) { is_cut_from(id_from_address(cut), id_from_address(whole)) }
}

proof fn a_cut_id_opens_no_gift(design: Design, cut: Str) {
  claim if is_cut_from(cut, id_from_design(design)) { gift_from_id(cut) is none }

  if is_cut_from(cut, id_from_design(design)) and cut.strip_prefix(gift_prefix) is some(rest) {
    a_cut_code_has_fewer_pegs(design, rest)
  }
}

// Without this step, the search finds the proof above only some of the time.
proof fn a_cut_code_has_fewer_pegs(whole: Design, cut: Str) {
  require is_cut_from(cut, whole.code())
  claim if read_design(cut) is some(design) { design.pegs.size < whole.pegs.size }
}
