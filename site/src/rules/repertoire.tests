test "each address opens its own duet, and none at all once it's cut short" {
  for it in repertoire {
    expect puzzle_at(it.id) == it
    for size in 0..it.id.size { expect puzzle_at(it.id[..size]) is none }
  }
}
