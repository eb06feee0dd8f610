// Plays The Masterpiece at random, and compares all that the page shows and sounds with a paper
// model that shares no code with it.
import random
import test_tabs { BrowserTab, css, open_tab }
import ./helpers { Silence, peg, place, punch, store_draft }
import ./state/speaker { Speaker }

with test_tabs, Speaker = Silence {}

const lines = ["B5", "A5", "G5", "F5", "E5", "D5", "C5", "B4", "A4", "G4", "F4"]

const voices = [
  "C5 D5 F5 A5 .. B5 G5 .. .. A4 F4 .. G4 B4 D5 E5",
  ".. .. .. .. .. G5 B5 .. A5 F5 D5 C5 E5 D5 B4 G4 .. F4 A4",
]

// Steps, pegs and beats count from 1, as on the page, and lines from 0 at the top.
type StepNumber = Int where 1 <= it <= 8
type PegNumber = Int where 1 <= it <= 13
type Line = Int where 0 <= it <= 10

table Piece | supply: Int {
  comb      | 4
  twist     | 2
  reversal  | 2
}

data Spot { step: StepNumber, line: Line }
data Paper { spots: List<Spot> = [], pieces: List<Piece?> = List.filled(13, none) }
data Sound { beat: Int, line: Int, spot: Spot, peg: Int }

type Move = punch(Spot) | patch(Int) | click(Piece, PegNumber) | undo | redo | reload

fn answer() -> Paper {
  var paper = Paper {}
  for (step, line) in [(1, 6), (2, 5), (3, 3), (4, 1), (6, 0), (7, 2)] {
    paper.spots.push(Spot { step, line })
  }

  for at, piece in [Piece.comb, :reversal, :comb, :twist, :comb, :reversal, :comb] {
    paper.pieces[2 * at] = piece
  }

  paper
}

fn wanted() -> List<(Int, Int)> {
  var notes = List<(Int, Int)>()
  for voice in voices {
    for at, name in voice.words().list() {
      if lines.find(name) is some(line) { notes.push((at + 1, line)) }
    }
  }

  notes
}

// Carries each hole along the path, turning it over or around on the way.
fn Paper.sounds(self) -> List<Sound> {
  var sounds = List<Sound>()
  for spot in @spots {
    var step: Int = spot.step, line: Int = spot.line
    for at, piece in @pieces {
      if piece == Piece.twist { line = 10 - line }
      if piece == Piece.reversal { step = 9 - step }
      if piece == Piece.comb {
        sounds.push(Sound { beat: at + step, line, spot, peg: at + 1 })
      }
    }
  }

  sounds
}

fn Paper.is_wrong(self, sound: Sound) -> Bool {
  not wanted().has((sound.beat, sound.line))
    or @sounds().count(other => other.beat == sound.beat and other.line == sound.line) > 1
}

fn Spot.name(self) -> Text { "{lines[@line]} at step {@step}" }

fn click_spot(tab: BrowserTab, edit paper: Paper, spot: Spot) {
  tab.click(spot.name())
  if paper.spots.find(spot) is some(at) {
    paper.spots.remove(at)
  } else if paper.spots.size < 6 {
    paper.spots.push(spot)
  }
}

fn click_peg(tab: BrowserTab, edit paper: Paper, piece: Piece, number: Int) {
  if paper.pieces[number - 1] is not none {
    tab.click(peg(number))
    paper.pieces[number - 1] = none
  } else if paper.pieces.count(held => held == piece) < piece.supply {
    place(tab, piece.name, number)
    paper.pieces[number - 1] = piece
  }
}

// Takes the moves on the page, and returns the paper that they should leave.
fn play(tab: BrowserTab, start: Paper, moves: [Move]) -> Paper {
  var paper = copy start, past = List<Paper>(), future = List<Paper>()
  for move in moves {
    before = copy paper
    match move {
      :punch(spot) => click_spot(tab, edit paper, spot)
      :patch(at) => if before.spots.get(at) is some(spot) { click_spot(tab, edit paper, spot) }
      :click(piece, number) => click_peg(tab, edit paper, piece, number)
      :undo => if past.pop() is some(earlier) {
        tab.click("Undo")
        future.push(replace(edit paper, earlier))
      }
      :redo => if future.pop() is some(later) {
        tab.click("Redo")
        past.push(replace(edit paper, later))
      }
      :reload => {
        tab.reload()
        past.clear()
        future.clear()
      }
    }

    if move is not (:undo | :redo) and paper != before {
      past.push(before)
      future.clear()
    }

    expect tab.is_enabled("Undo") == (past.size > 0) and tab.is_enabled("Redo") == (future.size > 0)
    expect_shown(tab, paper)
  }

  paper
}

// The selector matches these elements, and no others.
fn expect_just(tab: BrowserTab, selector: Str, elements: [Text]) {
  count = Set.of(elements).size
  expect tab.count(css(selector)) == count
  if count > 0 {
    expect tab.count(css("{selector}:is({elements.join(", ")})")) == count
  }
}

fn labeled(label: Str) -> Text { "[aria-label='{label}']" }

fn Paper.note_label(self, sound: Sound) -> Text {
  labeled(
    "{if @is_wrong(sound) { "Wrong" } else { "Played" }}: {lines[sound.line]} on beat {sound.beat}, "
      + "from the hole {sound.spot.name()} and the comb on peg {sound.peg}"
  )
}

// These notes have a class, as do the holes and combs that made them, and nothing else has.
fn expect_marked(tab: BrowserTab, paper: Paper, class: Str, sounds: [Sound]) {
  expect_just(tab, ".played.{class}", sounds.map(sound => paper.note_label(sound)))
  expect_just(tab, ".spot.{class}", sounds.map(sound => labeled(sound.spot.name())))
  expect_just(tab, ".peg.{class}", sounds.map(sound => "#peg-{sound.peg}"))
}

fn expect_shown(tab: BrowserTab, paper: Paper) {
  sounds = paper.sounds()
  missing = wanted().filter(note => not sounds.any(sound => (sound.beat, sound.line) == note))
  expect_just(tab, ".spot[aria-pressed=true]", paper.spots.map(spot => labeled(spot.name())))
  expect_just(tab, ".played", sounds.map(sound => paper.note_label(sound)))
  expect_marked(tab, paper, "wrong", sounds.filter(sound => paper.is_wrong(sound)))
  expect_just(
    tab,
    ".wanted.missing",
    missing.map(((beat, line)) => labeled("Wanted: {lines[line]} on beat {beat}")),
  )
}

// Each note is drawn on its beat and its line, under its own letter.
fn expect_placed(tab: BrowserTab, paper: Paper) {
  for sound in paper.sounds() {
    note = css(paper.note_label(sound))
    (left, top) = ((F64(sound.beat) - 0.5) * 5.0, (F64(sound.line) + 0.5) * 100.0 / 11.0)
    style = tab.attribute(note, "style") else ""
    expect style.starts_with("left: {left.round_to(2)}%; top: {top.round_to(2)}%;")
    expect tab.texts(note) == [lines[sound.line].first_bytes(1)]
  }
}

// Cranks by hand. The first and third combs are heard on the left.
fn expect_heard(tab: BrowserTab, paper: Paper) {
  for beat in 1..=20 {
    before = Speaker.pluck.calls.size
    tab.press("b")
    sounds = paper.sounds().filter(sound => sound.beat == beat)
    heard = Speaker.pluck.calls[before..].map(
      call => (5 - call.args.pitch, call.args.pan < 0.0, call.args.is_wrong)
    )
    due = sounds.map(sound => {
      combs = paper.pieces[..sound.peg].count(held => held == Piece.comb)
      (sound.line, combs % 2 == 1, paper.is_wrong(sound))
    })

    expect heard.sorted() == due.sorted()
    expect_marked(tab, paper, "ringing", sounds)
    expect tab.count(css(".wanted.ringing")) == 0
  }

  tab.press("b")
  passes = paper.sounds().map(sound => (sound.beat, sound.line)).sorted() == wanted().sorted()
  expect tab.is_visible("The box passes!") == passes
  expect tab.texts(css("nav a:not([data-award=not_yet]):not(.workshop)")).join(" ")
    == if passes { "12" } else { "" }
}

// The moves start from the answer, so that right, wrong and doubled notes all come up.
fn expect_agreement(moves: [Move]) -> ignorable (BrowserTab, Paper) {
  tab = open_tab("/#masterpiece")
  store_draft(tab, "masterpiece", "0e1f2h3j5k6i-c_r_c_t_c_r_c")
  tab.reload()
  paper = play(tab, answer(), moves)

  tab.reload()
  expect_shown(tab, paper)
  expect_heard(tab, paper)
  (tab, paper)
}

// A game takes a few seconds, so these are twelve fixed ones of growing length. Generated
// parameters would make two hundred.
test "the page agrees with a paper model, over random moves" {
  set_time_limit(120s)
  game = each(1..=12)
  var dice = random.new(game), moves = List<Move>()
  for _ in 0..3 * game {
    moves.push(match dice.below(12) {
      0..=2 => :punch(Spot { step: 1 + dice.below(8), line: dice.below(11) })
      3 | 4 => :patch(dice.below(6))
      5..=7 => :click(Piece.all[dice.below(3)], 1 + dice.below(13))
      8 | 9 => :undo
      10 => :redo
      else => :reload
    })
  }

  expect_agreement(moves)
}

test "the page agrees with the model on the answer, a doubled note and an undone move" {
  set_time_limit(120s)
  stories: List<List<Move>> = [
    [],
    [:patch(0), :punch(Spot { step: 8, line: 0 }), :click(:comb, 9), :click(:comb, 10)],
    [:click(:twist, 7), :click(:comb, 1), :undo, :undo, :redo, :punch(Spot { step: 5, line: 5 })],
    [:click(:twist, 7), :patch(2), :undo],
  ]

  (tab, paper) = expect_agreement(stories[each(0..stories.size)])

  // Reading a note's position takes Chromium, which is too slow for every game.
  expect_placed(tab, paper)
}
