// The page's name, and a link to each duet.
import ../rules/songbook { songbook }
import ../state/bench

pub view Masthead() {
  <header>
    <h1>"The " <em>"Twisted"</em> " Music Box"</h1>
    <nav aria-label="Duets">
      for at, puzzle in songbook key at {
        <a
          class="duet"
          href="#{puzzle.id}"
          aria-label="{at + 1}. {puzzle.title}"
          aria-current={if puzzle.id == bench.puzzle.id { "page" }}
          data-tip={puzzle.title}
        >
          "{at + 1}"
        </a>
      }
    </nav>
  </header>
}
