// A round handle to drag in a picture.
import ../rules/vector { Vector }

// The radius is in the picture's units. A wider circle that isn't seen makes it easy to hit.
pub view Knob(at: Vector, radius: F64, tip: Str, children: view(), ...g) {
  <g class="knob" transform="translate({at.x} {at.y}) scale({radius / 10.0})" ...>
    <title>{tip}</title>
    <circle class="reach" r="18"/>
    <circle class="face" r="10"/>
    children()
  </g>
}

pub view EyeSymbol() {
  <path class="symbol" d="M-7 0Q0-8 7 0Q0 8-7 0Z"/>
  <circle class="pupil" r="2.2"/>
}

pub view ResizeSymbol() {
  <path class="symbol" d="M-4 4L4-4M-4 0V4H0M4 0V-4H0"/>
}
