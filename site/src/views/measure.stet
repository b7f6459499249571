// A whole number that can be slid to, or typed exactly.
import unicode
import widgets/toasts
import ../rules/design { Design }
import ../rules/drawing { Drawing, thickest_pen, thinnest_pen }
import ../rules/setup { Can, Eye, Limits }
import ../rules/typing
import ../workshop
import ./entry { finish_typing, used_when_left }

const pen_widths = Limits { least: thinnest_pen, most: thickest_pen }

// Each thing that has a slider.
pub table Quantity | label: Str      | unit: Str | limits: Limits {
  pen_width        | "Pen width"     | ""        | pen_widths
  can_diameter     | "Can width"     | "mm"      | setup.can_diameters
  can_height       | "Can height"    | "mm"      | setup.can_heights
  eye_distance     | "Eye distance"  | "cm"      | setup.eye_distances
  eye_height       | "Eye height"    | "cm"      | setup.eye_heights
  eye_bearing      | "Eye direction" | "°"       | setup.bearings
}

fn Quantity.read(self, design: Design) -> Int {
  match self {
    :pen_width => design.drawings[workshop.current].pen
    :can_diameter => design.setup.can.diameter
    :can_height => design.setup.can.height
    :eye_distance => design.setup.eye.distance
    :eye_height => design.setup.eye.height
    :eye_bearing => design.setup.eye.bearing
  }
}

fn Quantity.set(self, design: Design, amount: Int) -> Design {
  (can, eye) = (design.setup.can, design.setup.eye)
  match self {
    :pen_width => with_pen(design, amount)
    :can_diameter => with_can(design, Can { ..can, diameter: amount })
    :can_height => with_can(design, Can { ..can, height: amount })
    :eye_distance => with_eye(design, Eye { ..eye, distance: amount })
    :eye_height => with_eye(design, Eye { ..eye, height: amount })
    :eye_bearing => with_eye(design, Eye { ..eye, bearing: amount })
  }
}

fn with_pen(design: Design, width: Int) -> Design {
  sheet = workshop.current
  design.with_drawing(sheet, Drawing { ..design.drawings[sheet], pen: pen_widths.nearest(width) })
}

fn with_can(design: Design, can: Can) -> Design {
  Design { ..design, setup: design.setup.with_can(can) }
}

fn with_eye(design: Design, eye: Eye) -> Design {
  Design { ..design, setup: design.setup.with_eye(eye) }
}

// This is only given what's been typed when the field is left, so that "1" on the way to "110"
// isn't pulled up to the least value.
fn Quantity.set_typed(self, typed: Str) {
  range = "from {@limits.least} to {@limits.most}"
  outcome = if self == :eye_bearing {
    typing.read_direction(typed, @unit)
  } else {
    typing.read_amount(typed, @unit, @limits)
  }

  match outcome {
    :used(amount) => workshop.apply(@set(workshop.design, amount))
    :limited(limit) => {
      workshop.apply(@set(workshop.design, limit))
      warn("{@label} was changed to {@with_unit(limit)}, since it has to be {range}.")
    }
    :unused => {
      kept = @with_unit(@read(workshop.design))
      entry = if typed.is_blank() { "a blank" } else { "“{unicode.truncate(typed, 20)}”" }
      warn("{@label} stayed at {kept}, since {entry} wasn't used. Type a number {range}.")
    }
  }
}

fn Quantity.with_unit(self, amount: Int) -> Text {
  if @unit is "" | "°" { "{amount}{@unit}" } else { "{amount} {@unit}" }
}

// A toast shows over the print dialog too. It stays long enough to be noticed as that opens.
fn warn(message: Str) { toasts.show(message, kind: :warning, duration: 10s) }

pub view Measure(quantity: Quantity) {
  live amount = quantity.read(workshop.design)

  <div class="measure">
    <label for="measure-{quantity.name}">{quantity.label}</label>
    // A slider is replaced once its slide is called off. The browser would go on sliding it, and
    // would report no change if it was later moved back to where that slide began.
    <input
      key={workshop.interruptions}
      type="range"
      aria-label="{quantity.label} slider"
      min={quantity.limits.least}
      max={quantity.limits.most}
      value={@amount}
      on.pointerdown={finish_typing()}
      on.pointercancel={workshop.call_off()}
      on.input={workshop.try_out(quantity.set(workshop.settled, value))}
      on.change={workshop.apply(quantity.set(workshop.settled, value))}
    />
    <input
      id="measure-{quantity.name}"
      class={used_when_left}
      inputmode={if quantity.limits.least < 0 { "text" } else { "decimal" }}
      autocomplete="off"
      value="{@amount}"
      on.change={quantity.set_typed(value)}
    />
    <span class="muted">{quantity.unit}</span>
  </div>
}
