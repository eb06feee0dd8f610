// The keyboard's shortcuts. The keys and the help both come from this one list.
import widgets/shortcuts { Command }
import ./bench
import ./carry
import ./player
import ./spotlight

pub type Action = crank | one_beat | hear | trace | undo | redo | help | escape

pub const all: List<Command<Action>> = [
  Command { id: :crank, label: "Crank the box, or stop", keys: "c" },
  Command { id: :one_beat, label: "Crank one beat", keys: "b" },
  Command { id: :hear, label: "Hear the duet", keys: "h" },
  Command { id: :trace, label: "Trace a wrong note", keys: "t" },
  Command { id: :undo, label: "Undo", keys: "mod+z" },
  Command { id: :redo, label: "Redo", keys: "mod+shift+z" },
  Command { id: :escape, label: "Cancel a drag or a trace", keys: "escape" },
  Command { id: :help, label: "How it works", keys: "?" },
]

pub var is_help_open = false
var listener = shortcuts.Listener()

pub fn show_help(is_open: Bool) { @is_help_open = is_open }

pub fn press(event: KeyEvent) {
  // The listener would still take Escape there.
  if event.in_text_field { return }
  action = @listener.press(event, all) else return
  match action {
    :crank => player.start_or_stop(:box)
    :one_beat => {
      spotlight.clear()
      player.take_handle()
      player.turn_by_hand(1.0)
    }
    :hear => player.start_or_stop(:duet)
    :trace => spotlight.trace_next_wrong_note()
    :undo => bench.step_back()
    :redo => bench.step_forward()
    :help => show_help(true)
    :escape => {
      carry.cancel()
      spotlight.clear()
    }
  }
}
