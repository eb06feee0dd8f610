// Why `Duet.arranged` keeps every note just when the notes fit two voices.
part of duet

spec fn is_in_order(notes: [Note]) -> Bool {
  every later in 0..notes.size {
    every earlier in 0..later {
      notes[earlier].beat <= notes[later].beat
        and (notes[earlier].beat < notes[later].beat or notes[earlier].pitch <= notes[later].pitch)
    }
  }
}

// What's kept of one chord.
spec fn outer_notes(chord: [Note]) -> [Note] {
  if chord.size == 0 { return [] }
  (lowest, highest) = (chord[0], chord[chord.size - 1])
  if lowest == highest { [lowest] } else { [lowest, highest] }
}

spec fn kept_notes(notes: [Note]) -> [Note] {
  notes.chunks_by(note => note.beat).flat_map(outer_notes)
}

// This goes a chord at a time. The first chord shares no beat with the rest.
proof fn keeps_what_fits(notes: [Note]) {
  require is_in_order(notes)
  decreases notes.size
  claim every note in kept_notes(notes) { notes.has(note) }
  claim fits_two_voices(kept_notes(notes))
  claim if fits_two_voices(notes) { kept_notes(notes) == notes }

  if notes.size > 0 {
    end = notes.chunks_by(note => note.beat)[0].size
    (chord, rest) = (notes[..end], notes[end..])
    prove notes == chord + rest
    prove every note in rest { note.beat > notes[0].beat }
    prove kept_notes(notes) == outer_notes(chord) + kept_notes(rest)
    keeps_what_fits(rest)
    fit_apart(outer_notes(chord), kept_notes(rest), notes[0].beat)
    if fits_two_voices(chord) { keeps_a_small_chord(chord, notes[0].beat) }
  }
}

proof fn keeps_a_small_chord(chord: [Note], beat: Int) {
  require fits_two_voices(chord)
  require every note in chord { note.beat == beat }
  claim outer_notes(chord) == chord

  prove chord.count(note => note.beat == beat) == chord.size
}

proof fn fit_apart(chord: [Note], rest: [Note], beat: Int) {
  require every note in chord { note.beat == beat }
  require every note in rest { note.beat > beat }
  claim fits_two_voices(chord + rest) == (fits_two_voices(chord) and fits_two_voices(rest))
}

proof fn fit_in_any_order(some_notes: [Note], others: [Note]) {
  claim if is_permutation(some_notes, others) {
    fits_two_voices(some_notes) == fits_two_voices(others)
  }
}
