// A field whose text is only used once it's left, as a measure's is. Some things have to use that
// text first, though the browser wouldn't leave the field for them.
import browser

// Such a field has this class.
pub const used_when_left: Literal = "used-when-left"

// A mouse's press leaves the field that's being typed in, but a finger's doesn't. What it then
// moves could overwrite the entry, which would be lost if the touch were interrupted.
pub fn finish_typing() {
  if document.active_element is some(field) and field.matches(".{used_when_left}") { field.blur() }
}

// Printing from the browser's own menu doesn't leave the field either.
task finish_typing_to_print {
  loop {
    await Window.wait_for(["beforeprint"])
    finish_typing()
  }
}
