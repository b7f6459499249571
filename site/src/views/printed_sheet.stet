// The sheet as it's printed or downloaded. It's measured in millimeters, and is styled only by its
// attributes so that it can stand alone as a file.
import ../rules/caption { Caption }
import ../rules/paper { mm }
import ../rules/printout { Printout, ruler_mm }
import ../rules/setup { Can }
import ../rules/vector { Vector }
import ./paths

// The children are drawn over the sheet, which is how the proof on the screen gets its marks.
pub view PrintedSheet(printout: Printout, children: view(), ...svg) {
  live (_, size) = printout.setup.paper.whole().corners_in_mm()

  <svg width="{@size.x}mm" height="{@size.y}mm" viewBox="0 0 {@size.x} {@size.y}" ...>
    <Inks printout={printout}/>
    <CanOutline printout={printout}/>
    <Footer printout={printout}/>
    if printout.clue is some(clue) and not clue.lines.is_empty() {
      <ClueLines clue={clue} can={printout.setup.can}/>
    }
    children()
  </svg>
}

// An inner <svg> cuts off whatever would run into the margin.
view Inks(printout: Printout) {
  (from, to) = printout.setup.paper.ink_area().corners_in_mm()
  size = to - from

  <svg
    x={from.x}
    y={from.y}
    width={size.x}
    height={size.y}
    viewBox="{from.x} {from.y} {size.x} {size.y}"
  >
    for i, ink in printout.inks key i {
      <g class="smear">
        <path d={paths.ring(ink.edge.map(point => point.in_mm()))} fill="black"/>
        <path
          d={paths.line(ink.spine.map(point => point.in_mm()))}
          fill="none"
          stroke="black"
          stroke-width="0.1"
          stroke-linejoin="round"
        />
      </g>
    }
  </svg>
}

// The can covers all of this, including the dot that says which side to look from. The room that
// caption.stet gives a clue depends on the dot's place and size.
view CanOutline(printout: Printout) {
  can = printout.setup.can
  dot = can.middle() + printout.setup.eye.direction() * (can.radius() - 4.0)

  <circle
    class="outline"
    cx={can.x}
    cy={can.y}
    r={can.radius()}
    fill="none"
    stroke="#777"
    stroke-width="0.25"
  />
  <circle class="dot" cx={dot.x.round_to(2)} cy={dot.y.round_to(2)} r="1.2" fill="#777"/>
}

fn in_mm(micrometers: Int) -> F64 { F64(micrometers) / 1000.0 }

view ClueLines(clue: Caption, can: Can) {
  <g
    class="clue"
    font-family="Menlo, Consolas, monospace"
    font-size={in_mm(clue.type_size)}
    text-anchor="middle"
    fill="black"
  >
    for i, line in clue.lines key i {
      <text
        x={can.x}
        y={in_mm(can.y * 1000 + line.baseline)}
        textLength={in_mm(line.width)}
        lengthAdjust="spacingAndGlyphs"
      >
        {line.words}
      </text>
    }
  </g>
}

view Footer(printout: Printout) {
  area = printout.setup.paper.ink_area()
  (left, right, top) = (mm(area.left), mm(area.right), mm(area.bottom))
  ruler = Vector { x: right - F64(ruler_mm), y: top + 11.5 }
  number = printout.number else ""

  // The number comes before the title, so that no title is long enough to run into it.
  title_start = if number.is_empty() { left } else { left + 23.0 }

  <g font-family="Georgia, serif" font-size="2.8" fill="#444">
    if not number.is_empty() {
      <text class="numbering" x={left} y={top + 6.0}>{number}</text>
    }
    <text x={title_start} y={top + 6.0} font-size="4.4" fill="black">{printout.title else ""}</text>
    <text x={left} y={top + 11.0}>{printout.instructions else ""}</text>
    <text x={ruler.x + F64(ruler_mm) / 2.0} y={ruler.y - 1.2} text-anchor="middle">
      {printout.ruler_label else ""}
    </text>
    <path
      class="ruler"
      d="M{ruler.x} {ruler.y - 2.0}V{ruler.y}H{right}V{ruler.y - 2.0}"
      fill="none"
      stroke="#444"
      stroke-width="0.2"
    />
  </g>
}
