// Saving a design to a file and opening one, for a setter who has several puzzles.
import browser
import icons { Icon }
import json
import uploads
import widgets/toasts
import ../rules/design { Design }
import ../rules/ink
import ../sketching
import ../workshop

// Several times the size of the largest design.
const max_bytes = 2_000_000

fn save() {
  Files.download(File([json.encode(workshop.design)], "mirror-design.json"))
  toasts.show("That file has the answer in it, so keep it from the solvers.")
}

action open(file: File) {
  queue if running

  text = if Files.size(file) <= max_bytes { await Files.read_text(file) } else { none }
  match json.try_decode<Design>(text else "") {
    none => toasts.show("That isn't a design that this page saved.", kind: :error)
    some(design) if ink.is_too_intricate(design.drawing) =>
      toasts.show("That drawing is too intricate to open.", kind: :error)
    some(design) => {
      sketching.deselect()
      workshop.apply(design)
    }
  }
}

pub view DesignFiles() {
  <uploads.FileButton
    class="ghost"
    accept=".json"
    multiple={false}
    on.files={for file in value { open(file) }}
  >
    <Icon name={icons.folder_open}/>
    "Open"
  </uploads.FileButton>
  <button class="ghost" on.click={save()}><Icon name={icons.save}/>"Save"</button>
}
