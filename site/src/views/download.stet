// Downloading the sheet that's on show, as an SVG. It's a copy of the printer's page.
import browser
import ../printouts
import ../workshop

// The file's name has none of the setter's words, since solvers may see it.
pub fn download_sheet() {
  svg = XMLSerializer().serialize_to_string(document.element("svg#printout"))
  name = if printouts.pages.size == 1 {
    "puzzle-sheet.svg"
  } else {
    "puzzle-sheet-{workshop.current + 1}.svg"
  }

  Files.download(File([with_xml_characters(svg)], name))
}

// The browser lets through characters that no XML file may hold, and a pasted title can have them.
fn with_xml_characters(text: Str) -> Text {
  var allowed = ""
  for char in text.chars {
    allowed.push_char(if char < ' ' or char is '\u{fffe}' | '\u{ffff}' { ' ' } else { char })
  }

  allowed
}
