// The buttons that play the box and the duet, and a line on how the player is doing.
import icons { Icon }
import ../rules/songbook { puzzle_after }
import ../rules/wording
import ../state/bench
import ../state/player
import ../state/spotlight

pub view Controls() {
  live next = puzzle_after(bench.puzzle.id)

  <section class="controls" aria-label="Controls">
    <div class="buttons">
      <button
        class="primary"
        disabled={bench.strikes.is_empty()}
        on.click={player.start_or_stop(:box)}
      >
        if player.is_playing(:box) {
          <Icon name={icons.square}/>
          "Stop"
        } else {
          <Icon name={icons.rotate_cw}/>
          "Crank the box"
        }
      </button>
      <button on.click={player.start_or_stop(:duet)}>
        if player.is_playing(:duet) {
          <Icon name={icons.square}/>
          "Stop"
        } else {
          <Icon name={icons.ear}/>
          "Hear the duet"
        }
      </button>
    </div>
    <div class="report" class.passed={player.has_passed}>
      <p role="status"><Report/></p>
      if player.has_passed and @next is some(next) {
        <a class="button primary" href="#{next.id}">"Next duet" <Icon name={icons.arrow_right}/></a>
      }
      if not bench.verdict.wrong.is_empty() {
        <button class="ghost" on.click={spotlight.trace_next_wrong_note()}>
          <Icon name={icons.search}/>
          "Trace a wrong note"
        </button>
      }
    </div>
  </section>
}

view Report() {
  live wanted = bench.puzzle.duet.notes().size

  if player.has_passed {
    <b>"The box passes! "</b>
    "{@wanted} notes from {bench.box.holes.size.with_noun("hole", "holes")}. "
    if bench.box.holes.size <= bench.puzzle.fewest_holes {
      "That earns the star."
    } else {
      "The star is for doing it with {bench.puzzle.fewest_holes}."
    }
  } else if spotlight.traced is some(strike) {
    <b>"{wording.note(strike.note)} "</b>
    "{wording.standing(bench.verdict, bench.puzzle.duet.notes(), strike)}. "
    "It comes from {wording.origin(strike)}."
  } else if bench.verdict.passes() {
    <b>"Every note matches. "</b>
    "Crank the box to the end to finish."
  } else {
    if player.has_finished { <b>"Not yet. "</b> }
    {wording.score(bench.verdict, @wanted)}
  }
}
