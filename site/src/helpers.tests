// Steps and questions that the page tests share.
import test_tabs { BrowserTab, css }
import ./rules/music { Pitch, pitch_name }
import ./state/speaker { Speaker }

// Clicks the strip at each of these places, which are written like "C5 .. E5".
pub fn punch(tab: BrowserTab, tune: Str) {
  for at, name in tune.words().list() {
    if name != ".." { tab.click("{name} at step {at + 1}") }
  }
}

// The labels of everything that matches a selector, in the page's order.
pub fn labels(tab: BrowserTab, selector: Str) -> List<Text> {
  List.filled_by(tab.count(css(selector)), at => {
    tab.attribute(css(":nth-child({at + 1} of {selector})"), "aria-label") else ""
  })
}

// The button of a peg, counting from 1.
pub fn peg(number: Int) -> Text { css("#peg-{number}") }

pub fn place(tab: BrowserTab, part: Str, number: Int) {
  tab.click(css("#tray-{part}"))
  tab.click(peg(number))
}

pub fn status(tab: BrowserTab) -> Text { tab.texts(css(".report p")).join("") }

pub data Silence {}

pub Silence is Speaker {
  fn warm_up(self) {}

  fn pluck(self, _pitch: Pitch, _pan: F64, _is_wrong: Bool) {}
}

// The notes that have sounded, leaving out the first few. A "!" marks one that buzzed.
pub fn heard(after: Int = 0) -> Text {
  Speaker.pluck.calls[after..]
    .map(call => "{pitch_name(call.args.pitch)}{if call.args.is_wrong { "!" } else { "" }}")
    .join(" ")
}
