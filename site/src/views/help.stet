// How the box works.
import widgets/dialog
import widgets/shortcuts
import ../rules/path { Part }
import ../state/commands
import ./tray { Emblem }

table explanation(part: Part) -> Str {
  :comb     => "plays every hole that passes it. On peg 5, it starts to read at beat 5."
  :twist    => "turns the strip over, so high notes become low ones. A second one turns it back."
  :reversal => "sends the strip on tail first, so the tune is read from step 8 down to step 1."
}

pub view Help() {
  <dialog.Dialog class="help" aria-label="How it works" on.close={commands.show_help(false)}>
    <header>
      <h2>"How it works"</h2>
      <button class="primary" on.click={commands.show_help(false)}>"Back to the box"</button>
    </header>
    <p>
      "You never have enough holes to spell the duet out, so each hole has to sound more than once. "
      "Click the strip to punch a hole, and click again to patch it. "
      "Then thread the strip past these parts, from left to right."
    </p>
    <ul>
      for part in Part.all {
        <li><Emblem part={part}/><span>"A " <b>{part.label}</b> " {explanation(part)}"</span></li>
      }
    </ul>
    <p>
      "Click a part to put it back in the tray. Point at any note to see which hole and comb made it. "
      "The box passes when you crank it to the end and it plays the duet exactly. "
      "A note that sounds twice at once is one too many."
    </p>
    <h3>"Keys"</h3>
    <p>"On the strip, the arrow keys move and Space punches."</p>
    <div class="keys"><shortcuts.Sheet commands={commands.all}/></div>
  </dialog.Dialog>
}
