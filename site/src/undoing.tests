// Two tabs work on a few duets at random. Their boxes, and their Undo and Redo, are compared with a
// model that shares no code with the page.
import random
import test_tabs { BrowserTab, css, open_tab }
import ./helpers { Silence, peg, shown_box, store_text }
import ./state/speaker { Speaker }

with test_tabs, Speaker = Silence {}

// The two gifts have the same kit, so either one's box would fit the other. So do the two masters.
table Duet   | address: Str              | holes: Int {
  echo       | "/#echo"                  | 7
  workshop   | "/#workshop"              | 12
  high       | "/#gift-0i-c________c___" | 1
  low        | "/#gift-0a-c________c___" | 1
  apprentice | "/#apprentice-01"         | 6
  master_1   | "/#master-01"             | 10
  master_10  | "/#master-10"             | 10
}

table Thing   | label: Str     | peg: Int? {
  first_hole  | "G5 at step 1" | none
  second_hole | "F4 at step 8" | none
  first_comb  | "Peg 1: comb"  | 1
  second_comb | "Peg 4: comb"  | 4
}

type Move = toggle(Thing) | start_over | undo | redo | reload | visit(Duet) | switch_tabs

data Change { before: List<Thing>, after: List<Thing>, is_start_over: Bool = false }
data Sitting { duet: Duet, past: List<Change> = [], future: List<Change> = [] }
data Model { tabs: List<Sitting>, front: Int = 0, latest: Map<Duet, Change> = Map() }

fn Model.box(self, duet: Duet) -> List<Thing> { @latest.get(duet)?.after else [] }

// A tab that comes to a box afresh can undo its latest change, just if that was Start over.
fn Model.sit_down(edit self, tab: Int, duet: Duet) {
  @tabs[tab] = Sitting { duet }
  if @latest.get(duet) is some(change) and change.is_start_over { @tabs[tab].past.push(change) }
}

fn Model.make(edit self, change: Change) {
  (duet, behind) = (@tabs[@front].duet, 1 - @front)
  @latest[duet] = change
  if @tabs[behind].duet == duet { @sit_down(behind, duet) }
}

fn Model.make_anew(edit self, change: Change) {
  @make(change)
  @tabs[@front].past.push(change)
  @tabs[@front].future.clear()
}

fn Model.follow(edit self, move: Move) {
  duet = @tabs[@front].duet
  before = @box(duet)
  match move {
    :toggle(thing) => {
      after = Thing.all.filter(other => before.has(other) != (other == thing))
      is_bolted = duet == :echo and thing == :first_comb
      if is_bolted or after.count(other => other.peg is none) > duet.holes { return }
      @make_anew(Change { before, after })
    }
    :start_over => if before.size > 0 {
      @make_anew(Change { before, after: [], is_start_over: true })
    }
    :undo => if @tabs[@front].past.pop() is some(change) {
      @make(Change { before, after: change.before })
      @tabs[@front].future.push(change)
    }
    :redo => if @tabs[@front].future.pop() is some(change) {
      @make(change)
      @tabs[@front].past.push(change)
    }
    :reload => @sit_down(@front, duet)
    :visit(next) => if next != duet { @sit_down(@front, next) }
    :switch_tabs => @front = 1 - @front
  }
}

fn act(tab: BrowserTab, move: Move) {
  match move {
    :toggle(thing) => tab.click(thing.peg.map(peg) else thing.label)
    :start_over => if tab.is_enabled("Start over") { tab.click("Start over") }
    :undo => tab.press("ctrl+z")
    :redo => tab.press("ctrl+shift+z")
    :reload => tab.reload()
    :visit(duet) => tab.visit(duet.address)
    :switch_tabs => {}
  }
}

fn expect_agreement(start: Duet, moves: [Move]) {
  tabs = [open_tab(start.address), open_tab(start.address)]
  for tab in tabs {
    // With this saved, the workshop starts bare like the others.
    store_text(tab, `{}`)
    tab.reload()
  }

  var model = Model { tabs: List.filled(2, Sitting { duet: start }) }
  for move in moves {
    act(tabs[model.front], move)
    model.follow(move)
    for at, sitting in model.tabs {
      box = model.box(sitting.duet)
      things =
        Thing.all.filter(thing => box.has(thing) or (sitting.duet, thing) == (:echo, :first_comb))
      expect shown_box(tabs[at]).replace("bolted ", "")
        == things.map(thing => thing.label).join(", ")
      expect tabs[at].is_enabled("Undo") == (sitting.past.size > 0)
      expect tabs[at].is_enabled("Redo") == (sitting.future.size > 0)
    }
  }
}

// As in model.tests, these are fixed games, since generated parameters would make two hundred.
test "Undo and Redo agree with a model, over random moves in two tabs" {
  set_time_limit(120s)
  game = each(0..16)
  duets: [Duet] = if game < 12 {
    [:echo, :workshop, :high, :low]
  } else {
    [:echo, :apprentice, :master_1, :master_10]
  }

  start = duets[game % 4]
  var dice = random.new(game), moves = List<Move>()
  for _ in 0..40 {
    moves.push(match dice.below(18) {
      0..=4 => :toggle(Thing.all[dice.below(4)])
      5..=7 => :start_over
      8..=10 => :undo
      11 | 12 => :redo
      13 => :reload
      14 => :visit(start)
      15 => :visit(duets[dice.below(4)])
      else => :switch_tabs
    })
  }

  expect_agreement(start, moves)
}

test "only Start over, or its Redo, leaves a bare box that can be undone after a reload" {
  set_time_limit(120s)
  hole = Move.toggle(:first_hole)
  stories: List<List<Move>> = [
    [hole, hole],
    [hole, hole, :undo, :redo],
    [hole, :start_over, hole, :undo],
    [hole, :start_over, hole, :undo, :undo, :redo],
    [hole, :start_over, :undo, :undo],
    [hole, :start_over, :toggle(:first_comb)],
    [hole, :start_over, :switch_tabs, :undo, :redo, :switch_tabs],
  ]

  expect_agreement(:echo, stories[each(0..stories.size)] + [:reload, :undo])
}

test "Undo goes back a thousand steps, and no further" {
  set_time_limit(120s)
  tab = open_tab("/#brother-john")
  tab.click("C5 at step 1")
  for _ in 0..1000 { tab.click(css("#spot-1-D5")) }
  for _ in 0..1000 { tab.click(css("[aria-label=Undo]:enabled")) }
  expect tab.is_disabled("Undo")
  expect shown_box(tab) == "C5 at step 1, Peg 1: bolted comb, Peg 5: bolted comb"
}
