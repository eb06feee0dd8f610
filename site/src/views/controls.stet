// The buttons that play the box and the duet.
import icons { Icon }
import ../state/bench
import ../state/player
import ./report { Report }

pub view Controls() {
  <section class="controls" aria-label="Controls">
    <div class="buttons">
      <button
        class="primary"
        disabled={bench.strikes.is_empty() and not player.is_playing(:box)}
        on.click={player.start_or_stop(:box)}
      >
        if player.is_playing(:box) {
          <Icon name={icons.square}/>
          "Stop"
        } else {
          <Icon name={icons.rotate_cw}/>
          "Crank the box"
        }
      </button>
      <button
        disabled={bench.puzzle is none and not player.is_playing(:duet)}
        on.click={player.start_or_stop(:duet)}
      >
        if player.is_playing(:duet) {
          <Icon name={icons.square}/>
          "Stop"
        } else {
          <Icon name={icons.ear}/>
          "Hear the duet"
        }
      </button>
    </div>
    <Report/>
  </section>
}
