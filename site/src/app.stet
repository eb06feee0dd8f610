// The Twisted Music Box. The game's rules are in rules/, what the page remembers is in state/, and
// what it shows is in views/.
import site
import widgets/tooltips
import ./state/bench
import ./state/commands
import ./state/speaker { Speaker, WebAudio }
import ./views/controls { Controls }
import ./views/help { Help }
import ./views/intro { Intro }
import ./views/masthead { Masthead }
import ./views/notices { Notices }
import ./views/roll { Roll }
import ./views/strip { Strip }
import ./views/track { Track }
import ./views/tray { Tray }

// The built site works from any folder.
const config = site.Config { base: "./" }

with Speaker = WebAudio {}

// Nothing is saved but a draft, a cleared box or a pass.
claim never uses Storage.set except [bench.save, bench.record_pass]

view Page() {
  <div class="page" on.keydown={commands.press(event)}>
    <Masthead/>
    <main>
      <Intro key={bench.id}/>
      <div class="case">
        <Tray/>
        <Track/>
        <Strip/>
        <Roll/>
        <Controls/>
      </div>
    </main>
    if commands.is_help_open { <Help/> }
    <Notices/>
    <tooltips.Tooltips/>
  </div>
}
