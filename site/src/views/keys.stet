// The keyboard's shortcuts, and the help that lists them.
import widgets/dialog
import widgets/shortcuts { Command }
import ../sketching { Tool }
import ../workshop
import ./print_dialog

type Action = undo | redo | print | use(Tool) | next_node | previous_node | delete | finish | help

const commands: List<Command<Action>> = [
  Command { id: :use(:reshape), label: "Reshape", keys: "r" },
  Command { id: :use(:pen), label: "Pen", keys: "p" },
  Command { id: :use(:freehand), label: "Freehand", keys: "f" },
  Command { id: :next_node, label: "Select the next point", keys: "n" },
  Command { id: :previous_node, label: "Select the point before", keys: "b" },
  Command { id: :delete, label: "Delete what's selected", keys: "delete" },
  Command { id: :finish, label: "Call off a drag, or finish a stroke", keys: "escape" },
  Command { id: :undo, label: "Undo", keys: "mod+z" },
  Command { id: :redo, label: "Redo", keys: "mod+shift+z" },
  Command { id: :print, label: "Print", keys: "mod+p" },
  Command { id: :help, label: "Help", keys: "?" },
]

// These work too, but aren't worth a line each in the help.
const aliases: List<Command<Action>> = [
  Command { id: :delete, label: "Delete what's selected", keys: "backspace" },
  Command { id: :redo, label: "Redo", keys: "mod+y" },
]

var listener = shortcuts.Listener()
pub var shows_help = false

pub fn show_help() { @shows_help = true }

pub fn press(event: KeyEvent) {
  chosen = @listener.press(event, commands + aliases) else return
  match chosen {
    :undo => workshop.undo_step()
    :redo => workshop.redo_step()
    :print => print_dialog.open()
    :use(tool) => sketching.choose(tool)
    :next_node => step_through_nodes(1)
    :previous_node => step_through_nodes(-1)
    :delete => sketching.delete()
    :finish => if workshop.gesture is none { sketching.deselect() } else { workshop.call_off() }
    :help => show_help()
  }
}

// The drawing takes the focus, so that the arrow keys move the point.
fn step_through_nodes(step: Int) {
  sketching.select_next(step)
  Window.focus("editor")
}

pub view HelpDialog() {
  <dialog.Dialog class="help-dialog" aria-labelledby="help-heading" on.close={@shows_help = false}>
    <h2 id="help-heading">"How it works"</h2>
    <div class="stack">
      <p>
        "Each point of your drawing is a line of sight. The page follows it from the eye, off the "
        "can and down to the paper, and puts ink where it lands."
      </p>
      <h3>"Making a good puzzle"</h3>
      <ul>
        <li>"Wide letters reach far round the can, and are the hardest to spot without it."</li>
        <li>"A long answer hides best “Sheet by sheet”, with up to eight letters on each."</li>
        <li>"Use a straight, mirror-bright can, or wrap any tube in mirror film."</li>
        <li>"Print one sheet and try it before you print them all."</li>
      </ul>
      <h3>"Drawing"</h3>
      <ul>
        <li>"Drop one point on another to join them. Joins are gold, and move together."</li>
        <li>"Hold Alt to pull a join apart, or to move one handle alone."</li>
        <li>"Double-click a stroke to add a point."</li>
        <li>"The arrow keys move what's selected, and Shift makes them faster."</li>
      </ul>
    </div>
    <shortcuts.Sheet commands={commands}/>
    <footer><button class="primary" on.click={@shows_help = false}>"Close"</button></footer>
  </dialog.Dialog>
}
