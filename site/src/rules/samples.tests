// Drawings, answers and measures that several files' tests share.
import ./drawing { Drawing, Node, Spot, Stroke }
import ./lettering { max_letters }
import ./paper { Paper }
import ./setup { Can, Eye, Limits, Setup }
import ./vector { Vector }

pub fn corners(places: [(Int, Int)]) -> Stroke {
  Stroke { nodes: places.map(((x, y)) => Node.corner(Spot { x, y })) }
}

// The same stroke to look at, with the two handles pulled in that have no curve to bend.
pub fn without_loose_handles(take stroke: Stroke) -> Stroke {
  last = stroke.nodes.size - 1
  stroke.nodes[0].before = stroke.nodes[0].at
  stroke.nodes[last].after = stroke.nodes[last].at
  stroke
}

// So much line, in passes along the top of the frame. What's left over is a last stroke, which goes
// right from (0, 500).
pub fn dense_drawing(length: Int) -> Drawing {
  passes = List.filled_by(length / 1000, i => i).chunks(50)
  strokes = passes.map(some_of => corners(List.filled_by(some_of.size + 1, i => (i % 2 * 1000, 0))))
  Drawing { strokes: strokes + [corners([(0, 500), (length % 1000, 500)])] }
}

// An answer that can be written, from generated numbers. It's an H, and then spaces and these
// letters.
pub fn answer_from(picks: [u8], letters: Str) -> Text {
  var answer = "H"
  for pick in picks[..min(picks.size, max_letters - 1)] {
    answer.push(if pick % 7 == 0 { ' ' } else { letters[Int(pick) % letters.size] })
  }

  answer
}

// Whether a browser would paint a place when it fills a loop by the nonzero rule.
pub fn is_filled(edge: [Vector], place: Vector) -> Bool {
  // The loop's own corners have no winding number, but they're part of the shape.
  if edge.has(place) { return true }
  var turning = 0.0
  for i, point in edge {
    turning += (point - place).angle_to(edge[(i + 1) % edge.size] - place)
  }

  turning.abs() > 1.0
}

pub fn distance_to_line(line: [Vector], place: Vector) -> F64 {
  var nearest = place.distance_to(line[0])
  for i in 1..line.size {
    nearest = min(nearest, place.distance_to_segment(line[i - 1], line[i]))
  }

  nearest
}

// Generated numbers lean toward the ends of their ranges, which is where the optics are hardest.
pub data Wish { paper: Paper, can: (u8, u8, u8, u8), eye: (u8, u8, u8) }

pub fn Wish.setup(self) -> Setup {
  Setup(
    @paper,
    Can {
      diameter: between(setup.can_diameters, @can.0),
      height: between(setup.can_heights, @can.1),
      x: Int(@can.2),
      y: Int(@can.3),
    },
    Eye {
      distance: between(setup.eye_distances, @eye.0),
      height: between(setup.eye_heights, @eye.1),
      bearing: between(setup.bearings, @eye.2),
    },
  )
}

fn between(limits: Limits, share: u8) -> Int {
  limits.least + (limits.most - limits.least) * Int(share) / 255
}
