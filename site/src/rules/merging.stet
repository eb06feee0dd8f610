// Earlier releases listed a friend's holes as they were punched, so one duet may have been saved
// under several ids. This merges those as they're read.
part of progress

// Puts each duet under its one id, with its best record, and with the draft and the cleared box of
// its fullest order.
fn Progress.merged(self) -> Progress {
  claim never panics

  // No award is lost or made worse, and none is made up or given to another duet.
  claim keeps_best_records(@fewest_holes, result.fewest_holes)

  // A duet's draft and cleared box were saved together, for that duet, so Undo never brings one
  // order's box back over another's work. No order that's dropped had more.
  claim every id: Text {
    not result.has_box(id) or any source in @drafts.keys() + @cleared.keys() {
      ordered_id(source) == id
        and result.drafts.get(id) == @drafts.get(source)
        and result.cleared.get(id) == @cleared.get(source)
    }
  }

  claim every saved_id: Text {
    not @has_box(saved_id)
      or (result.has_box(ordered_id(saved_id))
        and result.fullness(ordered_id(saved_id)) >= @fullness(saved_id))
  }

  sources = @fullest_ids()
  Progress {
    drafts: boxes_taken_from(sources, @drafts),
    fewest_holes: best_records(@fewest_holes),
    cleared: boxes_taken_from(sources, @cleared),
  }
}

spec fn Progress.has_box(self, id: Str) -> Bool { @drafts.has(id) or @cleared.has(id) }

spec fn keeps_best_records(saved: Map<Text, Int>, kept: Map<Text, Int>) -> Bool {
  (every id, holes in saved { kept.get(ordered_id(id)) is some(best) and best <= holes })
    and every id, best in kept {
      any saved_id, holes in saved { ordered_id(saved_id) == id and holes == best }
    }
}

fn best_records(saved: Map<Text, Int>) -> Map<Text, Int> {
  claim keeps_best_records(saved, result)

  var best = Map<Text, Int>()
  for saved_id, holes in saved {
    id = ordered_id(saved_id)
    best[id] = min(holes, best.get(id) else holes)
  }

  best
}

// For each duet that has a box, the saved id that's fullest. A tie goes to the first.
fn Progress.fullest_ids(self) -> Map<Text, Text> {
  claim every id, source in result { ordered_id(source) == id and @has_box(source) }
  claim every saved_id: Text {
    not @has_box(saved_id)
      or (result.get(ordered_id(saved_id)) is some(source)
        and @fullness(source) >= @fullness(saved_id))
  }

  var fullest = Map<Text, Text>()
  saved_ids = @drafts.keys() + @cleared.keys()
  for at, saved_id in saved_ids {
    invariant every seen in saved_ids[..at] {
      fullest.get(ordered_id(seen)) is some(source) and @fullness(source) >= @fullness(seen)
    }

    id = ordered_id(saved_id)
    if fullest.get(id) is some(rival) and @fullness(rival) >= @fullness(saved_id) { continue }
    fullest[id] = saved_id
  }

  fullest
}

// The holes and parts in a draft count first, and then those in a cleared box.
fn Progress.fullness(self, id: Str) -> (Int, Int) {
  (pieces_in(@drafts.get(id) else ""), pieces_in(@cleared.get(id) else ""))
}

fn pieces_in(code: Str) -> Int {
  design = read_design(code) else return 0
  design.holes.size + design.pegs.count(held => held is not none)
}

// Gives each duet the box that was saved under its source, if there is one.
fn boxes_taken_from(sources: Map<Text, Text>, boxes: Map<Text, Text>) -> Map<Text, Text> {
  claim every id: Text {
    result.get(id) == if sources.get(id) is some(source) { boxes.get(source) } else { none }
  }

  var kept = Map<Text, Text>()
  for id, saved_id in sources {
    if boxes.get(saved_id) is some(code) { kept[id] = code }
  }

  kept
}

// Merging changes nothing, unless some id has its holes out of order.
pub proof fn only_ids_out_of_order_are_merged(progress: Progress) {
  require every id: Text {
    ordered_id(id) == id or not (progress.has_box(id) or progress.fewest_holes.has(id))
  }

  claim progress.merged() == progress

  spec merged = progress.merged()
  prove every id: Text { merged.fewest_holes.get(id) == progress.fewest_holes.get(id) }
  prove every id: Text { merged.drafts.get(id) == progress.drafts.get(id) }
  prove every id: Text { merged.cleared.get(id) == progress.cleared.get(id) }
}
