// The Twisted Music Box. The game's rules are in rules/, what the page remembers is in state/, and
// what it shows is in views/.
import widgets/toasts
import ./state/bench
import ./views/roll { Roll }
import ./views/strip { Strip }

view Page() {
  <div class="page">
    <header><h1>"The Twisted Music Box"</h1></header>
    <main>
      <h2>{bench.puzzle.title}</h2>
      <p>{bench.puzzle.story}</p>
      <div class="case">
        <Strip/>
        <Roll/>
      </div>
    </main>
    <toasts.ToastList/>
  </div>
}
