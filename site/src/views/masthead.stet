// The page's name, and a link to each duet.
import icons { Icon }
import ../rules/progress { Award }
import ../rules/songbook { songbook }
import ../rules/workshop
import ../state/bench
import ../state/commands

table remark(award: Award) -> Str {
  :not_yet => ""
  :passed  => ", passed"
  :star    => ", starred"
}

pub view Masthead() {
  <header>
    <h1>"The " <em>"Twisted"</em> " Music Box"</h1>
    <nav aria-label="Duets">
      for at, puzzle in songbook key at {
        award = bench.progress.award(puzzle)
        <a
          class="duet"
          data-award={award.name}
          href="#{puzzle.id}"
          aria-label="{at + 1}. {puzzle.title}{remark(award)}"
          aria-current={if puzzle.id == bench.id { "page" }}
          data-tip={puzzle.title}
        >
          "{at + 1}"
          if award == :star { <Icon name={icons.star}/> }
        </a>
      }
      <a
        class="duet workshop"
        href="#{workshop.id}"
        aria-current={if bench.id == workshop.id { "page" }}
      >
        "Workshop"
      </a>
    </nav>
    <button
      class="ghost icon"
      aria-label="How it works"
      data-tip="How it works"
      on.click={commands.show_help(true)}
    >
      <Icon name={icons.circle_help}/>
    </button>
  </header>
}
