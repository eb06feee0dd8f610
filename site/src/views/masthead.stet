// The page's name, and the way to each duet.
import icons { Icon }
import page
import ../rules/cabinet { cabinet }
import ../rules/songbook { songbook }
import ../rules/workshop
import ../state/bench
import ../state/commands
import ./drawer_list { DrawerList }
import ./duet_link { DuetLink }

// On a narrow screen the twelve scroll sideways. This moves only their row, and never the page.
fn center_open_entry() {
  if not Window.matches_media("(max-width: 62rem)") { return }
  open = page.rect("#twelve [aria-current]") else return
  first = page.rect("#twelve a") else return
  row = page.rect("#twelve") else return
  Window.scroll("twelve", (open.x - first.x - (row.width - open.width) / 2.0).to_int_clamped(), 0)
}

task keep_open_entry_in_sight {
  restart on bench.id

  loop {
    await next_draw()
    center_open_entry()

    // A phone's height changes whenever its address bar slides away, which is no reason to move.
    (width, _) = Window.size()
    while Window.size().0 == width { await Window.wait_for(["resize"]) }
  }
}

pub view Masthead() {
  var is_cabinet_open = false

  <header>
    <h1>"The " <em>"Twisted"</em> " Music Box"</h1>
    <nav aria-label="Duets">
      <div id="twelve" class="twelve">
        for at, puzzle in songbook key at {
          <DuetLink
            puzzle={puzzle}
            number={at + 1}
            label="{at + 1}. {puzzle.title}"
            data-tip={puzzle.title}
          />
        }
      </div>
      <a
        class="entry workshop"
        href="#{workshop.id}"
        aria-current={if bench.id == workshop.id { "page" }}
      >
        "Workshop"
      </a>
      <button
        class="entry cabinet plain"
        aria-haspopup="dialog"
        aria-current={if cabinet.any(puzzle => puzzle.id == bench.id) { "true" }}
        on.click={@is_cabinet_open = true}
      >
        "Cabinet"
      </button>
    </nav>
    <button
      class="ghost icon"
      aria-label="How it works"
      data-tip="How it works"
      on.click={commands.show_help(true)}
    >
      <Icon name={icons.circle_help}/>
    </button>
  </header>
  if @is_cabinet_open { <DrawerList on.close={@is_cabinet_open = false}/> }
}
