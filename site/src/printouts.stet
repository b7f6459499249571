// The pages as they'd be printed now, which the dialog, the printer and the download all show.
import ./rules/design { Design }
import ./rules/printout { Printout, pages_of }
import ./workshop

// The title and the clues show as they're typed, but a drag doesn't remake the pages until it ends.
live title = workshop.design.title
live clues = workshop.design.clues

pub live pages =
  pages_of(Design { ..workshop.settled, title: @title, clues: @clues }, workshop.settled_sheets)

// The page for the sheet that's on show.
pub live current = @pages[workshop.current]

// Which sheets have such a page, counting from 0.
pub fn sheets_where(is_wanted: fn(Printout) -> Bool) -> List<Int> {
  List.filled_by(@pages.size, i => i).filter(i => is_wanted(@pages[i]))
}
