import ./link { address_from_id, gift_from_unnamed_address }
import ./mechanism { Hole }
import ./path { Peg }

test "a gift gives the maker's holes and parts, and hints at their combs" {
  gift = gift_from_unnamed_address("gift-{workshop.sample}")
    else panic("the sample should make a puzzle")
  expect gift.kit
    == Kit { holes: 5, bolted: workshop.kit.bolted, combs: 4, twists: 2, reversals: 1 }
  expect gift.duet.notes().size == 20
  expect gift.hints == ["The maker put combs on pegs 1, 5, 10 and 13."]
}

test "silence, a lone comb, a doubled note, three notes at once and a fifth comb make no gift" {
  code = each("-cc", "0a1b-c_", "0a1a-cc", "0a0b1c-cc", "0a-ccccc")
  (_, pegs) = code.cut('-')
  expect gift_from_unnamed_address("gift-{code}{"_".repeat(13 - (pegs else "").size)}") is none
}

test "a gift reads back from its link, and its maker's box solves it" (
  holes: List<Hole>,
  parts: List<(Part, Peg)>,
) {
  var box = MusicBox(workshop.kit)
  for hole in holes.first_items(5) { box.toggle(hole) }
  for (part, peg) in parts {
    box.place(part, peg) catch _ { continue }
  }

  gift = gift_from_box(box) else return

  expect gift_from_unnamed_address(gift.id) == gift
    and gift_from_unnamed_address(address_from_id(gift.id, none)) == gift
  rebuilt = MusicBox.assemble(gift.kit, box.holes, box.pegs) else panic("the kit is too small")
  expect judge(gift.duet.notes(), rebuilt.strikes()).passes()
}
