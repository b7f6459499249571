// Saving a design to a file and opening one, for a setter who has several puzzles.
import browser
import icons { Icon }
import json
import uploads
import widgets/toasts
import ../rules/design { Design }
import ../sketching
import ../workshop

// Several times the size of the largest design.
const max_bytes = 2_000_000

fn save() {
  Files.download(File([json.encode(workshop.design)], "mirror-design.json"))
  toasts.show("That file has the answer in it, so keep it from the solvers.")
}

action open(file: File) {
  queue if running

  text = if Files.size(file) <= max_bytes { await Files.read_text(file) } else { none }
  if json.try_decode<Design>(text else "") is some(design) {
    sketching.deselect()
    workshop.apply(design)
  } else {
    toasts.show("That isn't a design that this page saved.", kind: :error)
  }
}

pub view DesignFiles() {
  <uploads.FileButton
    class="ghost"
    accept=".json"
    multiple={false}
    on.files={for file in value { open(file) }}
  >
    <Icon name={icons.folder_open}/>
    "Open"
  </uploads.FileButton>
  <button class="ghost" on.click={save()}><Icon name={icons.save}/>"Save"</button>
}
