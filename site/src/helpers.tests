// Steps and questions that the page tests share.
import json { Json }
import test_tabs { BrowserTab, css, open_blank_tab, wait }
import ./rules/music { Pitch, pitch_name, pitches }
import ./rules/notation { read_path }
import ./rules/puzzle { Puzzle }
import ./state/speaker { Speaker }

// The window has a test tab's usual size, unless another is given.
pub fn open_touch_tab(address: Str, width: Int = 1280, height: Int = 800) -> BrowserTab {
  tab = open_blank_tab()
  tab.add_touch_screen()
  tab.resize(width, height)
  tab.visit(address)
  tab
}

// Clicks the strip at each of these places, which are written like "C5 .. E5".
pub fn punch(tab: BrowserTab, tune: Str) {
  for at, name in tune.words().list() {
    if name != ".." { tab.click("{name} at step {at + 1}") }
  }
}

// The labels of everything that matches a selector, in the page's order.
pub fn labels(tab: BrowserTab, selector: Str) -> List<Text> {
  List.filled_by(tab.count(css(selector)), at => {
    tab.attribute(css(":nth-child({at + 1} of {selector})"), "aria-label") else ""
  })
}

// The button of a peg, counting from 1.
pub fn peg(number: Int) -> Text { css("#peg-{number}") }

pub fn place(tab: BrowserTab, part: Str, number: Int) {
  tab.click(css("#tray-{part}"))
  tab.click(peg(number))
}

// Punches holes that are written like "G4 1, A4 3", and places parts that are written like "c_tc".
pub fn build(tab: BrowserTab, holes: Str, path: Str) {
  for hole in holes.split_text(", ") { tab.click(hole.replace(" ", " at step ")) }
  for at, held in read_path(path) else panic("a path can't be read") {
    if held is some(part) { place(tab, part.name, at + 1) }
  }
}

// Cranks for long enough to finish the longest path.
pub fn crank_to_the_end(tab: BrowserTab) {
  tab.set_frame_rate(12)
  tab.click("Crank the box")
  wait(8s)
}

// Builds E5, G5 and C5 at steps 1, 3 and 6, with combs on pegs 1 and 3, in a workshop that's new.
pub fn build_small_box(tab: BrowserTab) {
  tab.click("Start over")
  punch(tab, "E5 .. G5 .. .. C5")
  for number in [1, 3] { place(tab, "comb", number) }
}

pub const small_box = "G5 at step 3, E5 at step 1, C5 at step 6, Peg 1: comb, Peg 3: comb"

// The holes that the page shows, from the top line down, and then the parts.
pub fn shown_box(tab: BrowserTab) -> Text {
  holes = pitches.flat_map(pitch => labels(tab, "[id$={pitch_name(pitch)}][aria-pressed=true]"))
  parts = labels(tab, ".peg:not([aria-label$=empty])").map(label => Text(label.cut(',').0))
  (holes + parts).join(", ")
}

// The open duet's title.
pub fn heading(tab: BrowserTab) -> Text {
  [only] = tab.texts(css("h2")) else panic("the page should have one heading")
  only
}

pub fn status(tab: BrowserTab) -> Text { tab.texts(css(".report p")).join("") }

// Copies the box as a puzzle, and returns what follows the link's "#".
pub fn copy_address(tab: BrowserTab) -> Text {
  tab.click("Copy as a puzzle")
  link = tab.copied() else panic("nothing was copied")
  link.cut('#').1 else panic("the link names no duet")
}

pub fn survives_chat(address: Str) -> Bool {
  address.bytes.all(byte => byte is 'a'..='z' | 'A'..='Z' | '0'..='9' | '-')
    and not address.ends_with("-")
}

// Players' work is under this key, so the tests spell it for themselves.
const storage_key = "music-box"

pub fn saved_text(tab: BrowserTab) -> Text {
  tab.stored(:local, storage_key) else panic("nothing has been saved")
}

// The page takes this for another tab's save. Use it for one that stands for an earlier release's,
// which has to stay as it is whatever becomes of `Save`.
pub fn store_text(tab: BrowserTab, text: Str, is_heard: Bool = true) {
  tab.store(:local, storage_key, text, is_heard: is_heard)
}

// What today's release saves.
pub data Save {
  drafts: Map<Text, Text> = Map(),
  fewest_holes: Map<Text, Int> = Map(),
  cleared: Map<Text, Text> = Map(),
}

pub Save is Json

pub fn stored_save(tab: BrowserTab) -> Save {
  json.try_decode<Save>(saved_text(tab)) else panic("what's saved can't be read")
}

pub fn store_save(tab: BrowserTab, save: Save) { store_text(tab, json.encode(save)) }

// Replaces all that's saved with one draft.
pub fn store_draft(tab: BrowserTab, id: Str, code: Str) {
  var save = Save {}
  save.drafts[id] = code
  store_save(tab, save)
}

// Replaces all that's saved with a pass of these duets, with every hole that each allows.
pub fn store_passes(tab: BrowserTab, puzzles: [Puzzle]) {
  store_save(tab, Save { fewest_holes: Map.of(puzzles, it => (it.id, Int(it.kit.holes))) })
}

pub data Silence {}

pub Silence is Speaker {
  fn warm_up(self) {}

  fn pluck(self, _pitch: Pitch, _pan: F64, _is_wrong: Bool) {}
}

// The notes that have sounded, leaving out the first few. A "!" marks one that buzzed.
pub fn heard(after: Int = 0) -> Text {
  Speaker.pluck.calls[after..]
    .map(call => "{pitch_name(call.args.pitch)}{if call.args.is_wrong { "!" } else { "" }}")
    .join(" ")
}
