// Why the order of punching makes no difference to a gift, and why an id opens its gift just when
// it's whole.
part of gift

proof fn one_order(holes: [Hole], others: [Hole]) {
  claim (in_order(holes) == in_order(others)) == is_permutation(holes, others)

  if is_permutation(holes, others) {
    permutation_sorted(
      in_order(holes),
      in_order(others),
      (a, b) => a.step < b.step or (a.step == b.step and a.pitch < b.pitch),
    )
  }
}

proof fn the_duet_has_the_notes(box: MusicBox) {
  spec notes = box.strikes().map(strike => strike.note)
  claim is_permutation(notes, Duet.played_by(box).notes()) == fits_two_voices(notes)

  any_order_plays_the_same(in_order(box.holes), box.holes, box.pegs)
  permutation_map(strikes(in_order(box.holes), box.pegs), box.strikes(), strike => strike.note)
}

proof fn one_gift(box: MusicBox, other: MusicBox) {
  require box.kit == other.kit and box.pegs == other.pegs and is_permutation(box.holes, other.holes)
  claim gift_from_box(box) == gift_from_box(other)

  one_order(box.holes, other.holes)
  any_order_plays_the_same(box.holes, other.holes, box.pegs)
  permutation_map(box.strikes(), other.strikes(), strike => strike.note)
  prove Duet.played_by(box) == Duet.played_by(other) and id_from_box(box) == id_from_box(other)
  prove judge(Duet.played_by(box).notes(), box.strikes()).passes()
    == judge(Duet.played_by(other).notes(), other.strikes()).passes()
}

proof fn an_id_gives_its_design(design: Design) {
  claim id_from_design(design).strip_prefix(gift_prefix) is some(code)
    and read_design(code) == design
}

// Without this step, the search finds `a_cut_id_opens_no_gift` only some of the time.
proof fn a_cut_code_has_fewer_pegs(whole: Design, cut: Str) {
  require is_cut_from(cut, whole.code())
  claim if read_design(cut) is some(design) { design.pegs.size < whole.pegs.size }
}
