// The keyboard's shortcuts.
import widgets/shortcuts { Command }
import ./brush { Tool }
import ./edits
import ./session
import ./spotlight

pub type Shortcut = pick(Tool) | deal | unpin | undo | redo

pub const all: List<Command<Shortcut>> = [
  Command { id: :pick(:raise), label: "Paint raises", keys: "r" },
  Command { id: :pick(:call), label: "Paint calls", keys: "c" },
  Command { id: :pick(:fold), label: "Paint folds", keys: "f" },
  Command { id: :pick(:erase), label: "Erase", keys: "e" },
  Command { id: :pick(:inspect), label: "Inspect", keys: "i" },
  Command { id: :deal, label: "Deal", keys: "d" },
  Command { id: :unpin, label: "Unpin a total", keys: "escape" },
  Command { id: :undo, label: "Undo", keys: "mod+z" },
  Command { id: :redo, label: "Redo", keys: "mod+shift+z" },
]

var listener = shortcuts.Listener()

pub fn press(event: KeyEvent) {
  shortcut = @listener.press(event, all) else return
  match shortcut {
    :pick(tool) => brush.pick(tool)
    :deal => edits.deal()
    :unpin => spotlight.turn_off()
    :undo => session.undo()
    :redo => session.redo()
  }
}
