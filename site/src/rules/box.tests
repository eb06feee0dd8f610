const kit = Kit { holes: 2, bolted: [:comb, none, none, none], combs: 1, twists: 1 }

fn hole(step: Int) -> Hole { Hole { step, pitch: 0 } }

test "a hole past the limit is refused, until another is patched" {
  var box = MusicBox(kit)
  box.toggle(hole(0))
  box.toggle(hole(1))
  expect box.toggle(hole(2)) fails :out_of_holes
  box.toggle(hole(0))
  box.toggle(hole(2))
  expect box.holes == [hole(1), hole(2)]
}

test "a part leaves the tray when it's placed, and comes back when it's lifted" {
  var box = MusicBox(kit)
  box.place(:comb, 2)
  expect box.spare(:comb) == 0
  expect box.place(:comb, 3) fails :out_of(:comb)
  expect box.place(:twist, 2) fails :peg_taken
  expect box.lift(2) == :comb
  expect box.spare(:comb) == 1
}

test "a bolted part can't be lifted or slid" {
  var box = MusicBox(kit)
  expect box.lift(0) fails :bolted(:comb)
  expect box.slide(0, 1) fails :bolted(:comb)
}

test "a part slides to a free peg only" {
  var box = MusicBox(kit)
  box.place(:twist, 1)
  expect box.slide(1, 0) fails :peg_taken
  box.slide(1, 1)
  box.slide(1, 3)
  expect box.pegs == [:comb, none, none, :twist]
}

test "a box is assembled only if a player could have built it" {
  expect MusicBox.assemble(kit, [hole(3)], [:comb, :twist, :comb, none]) is not none
  expect MusicBox.assemble(kit, [hole(1), hole(2), hole(3)], kit.bolted) is none
  expect MusicBox.assemble(kit, [hole(1), hole(1)], kit.bolted) is none
  expect MusicBox.assemble(kit, [], [:comb, :reversal, none, none]) is none
  expect MusicBox.assemble(kit, [], [none, :comb, none, none]) is none
  expect MusicBox.assemble(kit, [], [:comb]) is none
}
