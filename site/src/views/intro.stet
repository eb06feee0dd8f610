// The puzzle's title and story, and its hints, which are given one at a time.
import icons { Icon }
import ../state/bench

pub view Intro() {
  var hints_given = 0
  live hints = bench.puzzle.hints

  <section class="intro">
    <title>"{bench.puzzle.title} · The Twisted Music Box"</title>
    <h2>{bench.puzzle.title}</h2>
    <div class="words" aria-live="polite">
      <p>{bench.puzzle.story}</p>
      for hint in @hints.first_items(@hints_given) { <p class="hint">{hint}</p> }
    </div>
    <button class="ghost" disabled={@hints_given >= @hints.size} on.click={@hints_given += 1}>
      <Icon name={icons.lightbulb}/>
      if @hints_given == 0 { "Hint" } else { "Another hint" }
    </button>
  </section>
}
