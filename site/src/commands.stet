// The keyboard's shortcuts.
import widgets/shortcuts { Command }
import ./downloads
import ./ground { Pot, pot_count }
import ./hand { Tool }
import ./studio

pub type Action = tool(Tool) | pot(Pot) | resize(by: Int) | undo | redo | save | help

pub var shows_help = false

pub fn show_help(is_shown: Bool) { @shows_help = is_shown }

// The help sheet lists these, and sums up the keys for the pots in a sentence.
pub const listed: List<Command<Action>> = [
  Command { id: :tool(:brush), label: "Brush", keys: "b" },
  Command { id: :tool(:shape), label: "Shape", keys: "s" },
  Command { id: :tool(:eraser), label: "Eraser", keys: "e" },
  Command { id: :tool(:pop), label: "Pop", keys: "p" },
  Command { id: :tool(:recolor), label: "Recolor", keys: "r" },
  Command { id: :resize(-10), label: "Smaller brush", keys: "[" },
  Command { id: :resize(10), label: "Larger brush", keys: "]" },
  Command { id: :undo, label: "Undo", keys: "mod+z" },
  Command { id: :redo, label: "Redo", keys: "mod+shift+z" },
  Command { id: :save, label: "Save SVG", keys: "mod+s" },
  Command { id: :help, label: "Help", keys: "?" },
]

const for_pots: List<Command<Action>> = List.filled_by(pot_count, i => {
  Command { id: Action.pot(i + 1), label: "Paint {i + 1}", keys: "{i + 1}" }
})

var listener = shortcuts.Listener()

pub fn press(event: KeyEvent) {
  if event.key == "Escape" { return hand.cancel() }
  run(@listener.press(event, listed + for_pots) else return)
}

// The listener leaves plain keys to a select, where S would choose Square and not the shape tool.
pub fn press_in_select(event: KeyEvent) {
  if event.ctrl or event.meta { return }
  keys = shortcuts.keys_of(event) else return
  command = (listed + for_pots).first_where(it => it.keys == keys) else return
  event.prevent_default()
  run(command.id)
}

fn run(chosen: Action) {
  match chosen {
    :tool(tool) => hand.choose_tool(tool)
    :pot(pot) => hand.choose_pot(pot)
    :resize(by) => hand.set_width(hand.width + by)
    :undo => if hand.mark is none { studio.step(:back) } else { hand.cancel() }
    :redo => studio.step(:forward)
    :save => if downloads.has_bubbles { downloads.save_svg() }
    :help => @shows_help = true
  }
}
