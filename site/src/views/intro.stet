// The puzzle's title and story, and its hints, which are given one at a time. The workshop has no
// hints, and asks for the puzzle's name in their place.
import icons { Icon }
import ../state/bench
import ../state/name_field

const workshop_story = "There's no duet to match here. Punch and thread whatever you like, "
  + "and when it sounds good, send it to a friend as a puzzle."

// A longer name is set smaller, so that it doesn't push the strip off a phone's first screen.
const longest_built_in_title = 16

pub view Intro() {
  var hints_given = 0
  live title: Text = bench.puzzle?.title else "The Workshop"
  live is_long = @title.char_count() > longest_built_in_title
  live hints: List<Text> = bench.puzzle?.hints else []

  <section class="intro">
    <title>"{@title} · The Twisted Music Box"</title>
    <h2 dir="auto" class.long={@is_long}>{@title}</h2>
    <div class="words" aria-live="polite">
      <p>{bench.puzzle?.story else workshop_story}</p>
      for hint in @hints.first_items(@hints_given) { <p class="hint">{hint}</p> }
    </div>
    if name_field.is_shown { <NameField/> }
    if not @hints.is_empty() {
      <button class="ghost" disabled={@hints_given >= @hints.size} on.click={@hints_given += 1}>
        <Icon name={icons.lightbulb}/>
        if @hints_given == 0 { "Hint" } else { "Another hint" }
      </button>
    }
  </section>
}

view NameField() {
  <label>
    "Name"
    <input
      dir="auto"
      autocomplete="off"
      placeholder="optional"
      value={name_field.text}
      on.input={name_field.enter(value)}
    />
  </label>
}
