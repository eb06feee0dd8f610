// A line on how the player is doing, and what they might do next.
import browser
import icons { Icon }
import ../rules/gift { gift_from_box }
import ../rules/link { address_from_id }
import ../rules/mechanism { Strike }
import ../rules/puzzle { Puzzle }
import ../rules/repertoire { puzzle_after }
import ../rules/wording
import ../rules/workshop
import ../state/bench
import ../state/name_field
import ../state/player
import ../state/spotlight
import ./notices { say_link_is_copied, show_link_to_copy }

live gift = if bench.puzzle is none { gift_from_box(bench.box) } else { none }

const longest_report = wording.longest_trace()

// report.css keeps room for the longest report, and for the widest of these buttons. If you give
// one more words, see that its `--button-width` is still enough.
pub view Report() {
  <div class="slot" data-longest-report={longest_report}>
    <div class="report" class.passed={player.has_passed}>
      <p role="status">
        if spotlight.traced is some(strike) {
          <Trace strike={strike}/>
        } else if bench.puzzle is some(puzzle) {
          <Score puzzle={puzzle}/>
        } else {
          <WorkshopScore/>
        }
      </p>
      if player.has_passed {
        <Onward/>
      } else if @gift is some(gift) {
        <button on.click={await copy_link(gift.id)}>
          <Icon name={icons.gift}/>"Copy as a puzzle"
        </button>
      } else if not bench.verdict.wrong.is_empty() {
        <button class="ghost" on.click={spotlight.trace_next_wrong_note()}>
          <Icon name={icons.search}/>
          "Trace a wrong note"
        </button>
      }
    </div>
  </div>
}

view Trace(strike: Strike) {
  live standing = wording.standing(
    bench.verdict.wrong.has(strike),
    bench.duet.notes().has(strike.note),
    bench.puzzle is none,
  )
  live words = wording.trace(strike, @standing)

  <b>{@words.0}</b>
  {@words.1}
}

view Score(puzzle: Puzzle) {
  if player.has_passed {
    <b>"The box passes! "</b>
    "{wording.economy(bench.strikes.size, bench.box.holes.size)} "
    if bench.box.holes.size <= puzzle.fewest_holes {
      "That earns the star."
    } else {
      "The star is for doing it with {puzzle.fewest_holes}."
    }
  } else if bench.verdict.passes() {
    <b>"Every note matches. "</b>
    "Crank the box to the end to finish."
  } else {
    if player.has_finished { <b>"Not yet. "</b> }
    {wording.score(bench.verdict, puzzle.duet.notes().size)}
  }
}

view WorkshopScore() {
  "{wording.economy(bench.strikes.size, bench.box.holes.size)}"
  if not bench.verdict.passes() {
    " A duet can't double a note, or play three at once."
  } else if @gift is none {
    " A puzzle takes at least one hole and two combs."
  }
}

view Onward() {
  if puzzle_after(bench.id) is some(next) {
    <a class="button primary" href="#{next.id}">"Next duet" <Icon name={icons.arrow_right}/></a>
  } else {
    <a class="button primary" href="#{workshop.id}">
      "Make your own" <Icon name={icons.arrow_right}/>
    </a>
  }
}

fn copy_link(id: Str) {
  (site, _) = window.location.href.cut('#')
  link = "{site}#{address_from_id(id, name_field.name)}"
  if await Clipboard.write(link) { say_link_is_copied() } else { show_link_to_copy(link) }
}
