// People whose eye isn't where the setter meant, and how well they can make out the answer.
import ./camera { Camera }
import ./mirror
import ./scene
import ./setup { Eye, Limits }
import ./vector { Vector }
import ./warp { Sheet }

// Nobody is put inside the widest can, or under the table.
const distances = Limits { least: 12, most: 150 }
const heights = Limits { least: 8, most: 150 }

// How far a viewer is from the intended eye, in centimeters and in degrees to the right.
pub data Stray { higher: Int = 0, farther: Int = 0, round: Int = 0 }

pub table Viewer | label: Str     | stray: Stray {
  intended       | "As intended"  | Stray {}
  taller         | "Taller"       | Stray { higher: 20 }
  shorter        | "Shorter"      | Stray { higher: -10 }
  leaning_in     | "Leaning in"   | Stray { farther: -25 }
  left           | "To the left"  | Stray { round: -25 }
  right          | "To the right" | Stray { round: 25 }
}

// The nearest to this that anyone could really be.
pub fn Stray.possible(self, intended: Eye) -> Stray {
  Stray {
    higher: heights.nearest(intended.height + @higher) - intended.height,
    farther: distances.nearest(intended.distance + @farther) - intended.distance,
    round: (@round + 180).floor_mod(360) - 180,
  }
}

pub fn Stray.camera(self, sheet: Sheet) -> Camera {
  eye = sheet.setup.eye
  stray = @possible(eye)
  Camera(sheet.setup.can, Eye {
    distance: eye.distance + stray.farther,
    height: eye.height + stray.higher,
    bearing: eye.bearing + stray.round,
  })
}

// In percent: how much of the drawing can't be seen in the can, and how far the rest is out of
// shape.
pub data Likeness { lost: Int, distortion: Int }

pub fn likeness(sheet: Sheet, camera: Camera) -> Likeness {
  area = sheet.setup.paper.ink_area()
  var drawn = List<Vector>(), seen = List<Vector>(), total = 0
  for smear in sheet.smears {
    total += smear.spine.size
    for speck in smear.spine {
      glint = mirror.glint(camera, scene.polar(camera, speck.at))
      if not (glint.is_seen and area.has(speck.at)) { continue }
      drawn.push(speck.source)
      seen.push(glint.place)
    }
  }

  // This rounds up, so that nothing is lost without a word.
  lost = (100 * (total - seen.size)).ceil_div(max(total, 1))
  Likeness { lost, distortion: (100.0 * distortion(drawn, seen)).round().to_int_clamped(0, 100) }
}

// A shape that's only moved or enlarged reads as well as ever. So this fits one shape over the
// other as well as those allow, and gives the error that's left as a share of the shape's size.
fn distortion(drawn: [Vector], seen: [Vector]) -> F64 {
  (drawn_middle, seen_middle) = (middle_of(drawn), middle_of(seen))
  var drawn_spread = 0.0, seen_spread = 0.0, agreement = 0.0
  for i in 0..drawn.size {
    (first, second) = (drawn[i] - drawn_middle, seen[i] - seen_middle)
    drawn_spread += first.dot(first)
    seen_spread += second.dot(second)
    agreement += first.dot(second)
  }

  // A dot has no shape to lose.
  if drawn_spread < 1.0 or seen_spread < 1.0 { return 0.0 }
  fit = max(agreement, 0.0) / (drawn_spread * seen_spread).sqrt()
  max(1.0 - fit * fit, 0.0).sqrt()
}

fn middle_of(points: [Vector]) -> Vector {
  var sum = Vector {}
  for point in points { sum += point }
  sum / F64(max(points.size, 1))
}
