// Keyboard shortcuts, for working through a long queue.
import widgets/dialog
import widgets/shortcuts { Command }
import ../desk

type Shortcut = accept | recount | next | previous | undo | redo | help

const queue_commands: List<Command<Shortcut>> = [
  Command { id: :accept, label: "Accept the repair", keys: "a" },
  Command { id: :recount, label: "Order a recount", keys: "r" },
  Command { id: :next, label: "Next trip", keys: "j" },
  Command { id: :previous, label: "Previous trip", keys: "k" },
]

const page_commands: List<Command<Shortcut>> = [
  Command { id: :undo, label: "Undo", keys: "mod+z" },
  Command { id: :redo, label: "Redo", keys: "mod+shift+z" },
  Command { id: :help, label: "Show these shortcuts", keys: "?" },
]

const all_commands = queue_commands + page_commands

var listener = shortcuts.Listener()
var shows_help = false

pub fn show_shortcuts() { @shows_help = true }

pub fn press(key: KeyEvent, shows_queue: Bool) {
  commands = if shows_queue { all_commands } else { page_commands }
  shortcut = @listener.press(key, commands) else return
  match shortcut {
    // A key that's held down would decide the whole queue unseen.
    :accept | :recount if key.repeat => {}
    :accept => desk.decide(:accept)
    :recount => desk.decide(:order_recount)
    :next => desk.move_by(1)
    :previous => desk.move_by(-1)
    :undo => desk.step_back()
    :redo => desk.step_forward()
    :help => show_shortcuts()
  }
}

pub view ShortcutHelp() {
  if @shows_help {
    <dialog.Dialog aria-label="Keyboard shortcuts" on.close={@shows_help = false}>
      <h2>"Keyboard shortcuts"</h2>
      <shortcuts.Sheet commands={all_commands}/>
      <footer><button on.click={@shows_help = false}>"Close"</button></footer>
    </dialog.Dialog>
  }
}
