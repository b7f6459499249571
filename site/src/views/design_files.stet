// Saving a design to a file and opening one, for a setter who has several puzzles.
import browser
import icons { Icon }
import uploads
import widgets/toasts
import ../rules/design_file
import ../workshop

fn save() {
  text = design_file.write(workshop.design) catch refusal {
    return toasts.show(
      if refusal == :too_intricate {
        "This drawing is too intricate to open again. Delete some of it, and then save."
      } else {
        "This design's title or answer is too long to save."
      },
      kind: :error,
    )
  }

  Files.download(File([text], "mirror-design.json"))
  toasts.show("That file has the answer in it, so keep it from the solvers.")
}

action open(file: File) {
  queue if running

  text = if Files.size(file) <= design_file.max_bytes { await Files.read_text(file) } else { none }
  design = design_file.read(text else "") catch refusal {
    return toasts.show(
      if refusal == :too_intricate {
        "That drawing is too intricate to open."
      } else {
        "That isn't a design that this page saved."
      },
      kind: :error,
    )
  }

  workshop.apply_and_show(design, 0)
}

pub view DesignFiles() {
  <uploads.FileButton
    class="ghost"
    accept=".json"
    multiple={false}
    on.files={for file in value { open(file) }}
  >
    <Icon name={icons.folder_open}/>
    "Open"
  </uploads.FileButton>
  <button class="ghost" on.click={save()}><Icon name={icons.save}/>"Save"</button>
}
