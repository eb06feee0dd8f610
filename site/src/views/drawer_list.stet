// The list of the cabinet's drawers.
import widgets/dialog
import ../rules/cabinet { Drawer }
import ../state/bench
import ./duet_link { DuetLink }

pub view DrawerList(on.close) {
  <dialog.Dialog class="drawers" aria-label="The Cabinet" on.close={on.close()}>
    <header>
      <h2>"The Cabinet"</h2>
      <button class="primary" on.click={on.close()}>"Back to the box"</button>
    </header>
    <p>"Take any duet. Silver is passed, and gold is starred."</p>
    for drawer in Drawer.all { <Contents drawer={drawer} on.pick={on.close()}/> }
  </dialog.Dialog>
}

view Contents(drawer: Drawer, on.pick) {
  live tally = bench.progress.tally(drawer.puzzles())

  <section class="drawer" aria-label={drawer.title}>
    <header>
      <h3>{drawer.title}</h3>
      <p class="counts">
        "{@tally.passed} of {drawer.puzzles().size} passed, {@tally.starred} starred"
      </p>
    </header>
    <div class="duets">
      for at, puzzle in drawer.puzzles() key at {
        // With one of these keys held the duet opens elsewhere, so the list stays.
        <DuetLink
          puzzle={puzzle}
          number={at + 1}
          label={puzzle.title}
          autofocus={puzzle.id == bench.id}
          on.click={if not (event.ctrl or event.meta or event.shift) { on.pick() }}
        />
      }
    </div>
  </section>
}
