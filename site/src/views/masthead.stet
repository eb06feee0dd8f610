// The page's name, and the way to each duet.
import icons { Icon }
import ../rules/cabinet { cabinet }
import ../rules/songbook { songbook }
import ../rules/workshop
import ../state/bench
import ../state/commands
import ./drawer_list { DrawerList }
import ./duet_link { DuetLink }

pub view Masthead() {
  var is_cabinet_open = false

  <header>
    <h1>"The " <em>"Twisted"</em> " Music Box"</h1>
    <nav aria-label="Duets">
      for at, puzzle in songbook key at {
        <DuetLink puzzle={puzzle} number={at + 1} label="{at + 1}. {puzzle.title}" data-tip={puzzle.title}/>
      }
      <a
        class="entry workshop"
        href="#{workshop.id}"
        aria-current={if bench.id == workshop.id { "page" }}
      >
        "Workshop"
      </a>
      <button
        class="entry cabinet plain"
        aria-haspopup="dialog"
        aria-current={if cabinet.any(puzzle => puzzle.id == bench.id) { "true" }}
        on.click={@is_cabinet_open = true}
      >
        "Cabinet"
      </button>
    </nav>
    <button
      class="ghost icon"
      aria-label="How it works"
      data-tip="How it works"
      on.click={commands.show_help(true)}
    >
      <Icon name={icons.circle_help}/>
    </button>
  </header>
  if @is_cabinet_open { <DrawerList on.close={@is_cabinet_open = false}/> }
}
