// A duet's number, which leads to it and shows its award.
import icons { Icon }
import ../rules/progress { Award }
import ../rules/puzzle { Puzzle }
import ../state/bench

table remark(award: Award) -> Str {
  :not_yet => ""
  :passed  => ", passed"
  :star    => ", starred"
}

pub view DuetLink(puzzle: Puzzle, number: Int, label: Str, ...a) {
  live award = bench.progress.award(puzzle)

  <a
    class="entry"
    data-award={@award.name}
    href="#{puzzle.id}"
    aria-label="{label}{remark(@award)}"
    aria-current={if puzzle.id == bench.id { "page" }}
    ...
  >
    "{number}"
    if @award == :star { <Icon name={icons.star}/> }
  </a>
}
