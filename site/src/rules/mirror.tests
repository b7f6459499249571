import ./drawing { Spot }
import ./onlooker { lowest }
import ./samples { Wish }
import ./setup { Can, Eye, Setup }

const can = Can { diameter: 80, height: 120, x: 100, y: 60 }
const plain = Camera(can, Eye { distance: 44, height: 30 })

test "a line that meets the front of the can comes straight back" {
  // The eye is 400 mm from the surface, and the line falls 240 mm on the way. Its last 60 mm of
  // height then take it 100 mm back.
  landing = follow(plain, plain.project(Vector { y: 40.0 }, 60.0))
  expect landing.place.distance_to(Vector { y: 140.0 }) < 1e-6
  expect landing.height.is_near(60.0, 1e-6)
}

test "the bottom of the frame is the front of the can's foot" {
  expect follow(plain, Vector { x: 500.0, y: 1000.0 }).place.distance_to(Vector { y: 40.0 }) < 1e-6
}

test "the right of the picture lands on the viewer's right" {
  expect follow(plain, Vector { x: 800.0, y: 500.0 }).place.x > 40.0
}

test "a viewer at the right of the sheet has the sheet's top on their right" {
  camera = Camera(can, Eye { distance: 44, height: 30, bearing: 90 })
  place = Vector { x: 5.0, y: 70.0 }
  expect camera.to_paper(place).distance_to(Vector { x: 170.0, y: 55.0 }) < 1e-6
  expect camera.from_paper(camera.to_paper(place)).distance_to(place) < 1e-6
}

test "what's behind the can, under it or too far out has no reflection" {
  expect glint(plain, Polar { distance: 140.0, angle: 0.0 }).is_seen
  expect not glint(plain, Polar { distance: 140.0, angle: 3.0 }).is_seen
  expect not glint(plain, Polar { distance: 39.0, angle: 0.0 }).is_seen
  expect not glint(plain, Polar { distance: 320.0, angle: 0.0 }).is_seen
}

fn on_can(camera: Camera, angle: F64) -> Vector {
  Vector { x: angle.sin(), y: angle.cos() } * camera.can.radius()
}

// The length of the path from the eye to a place by way of a point on the can.
fn path_length(camera: Camera, place: Vector, angle: F64, height: F64) -> F64 {
  point = on_can(camera, angle)
  point.distance_to(Vector { y: camera.distance() }).hypot(camera.height() - height)
    + point.distance_to(place).hypot(height)
}

fn length_from_above(camera: Camera, place: Vector, angle: F64) -> F64 {
  point = on_can(camera, angle)
  point.distance_to(Vector { y: camera.distance() }) + point.distance_to(place)
}

// A slow model that knows nothing of angles of incidence: light takes the shortest path.
fn seen_by_fermat(camera: Camera, place: Vector) -> Vector {
  bearing = place.x.atan2(place.y)
  angle = lowest(min(bearing, 0.0), max(bearing, 0.0), it => length_from_above(camera, place, it))
  height = lowest(0.0, camera.height(), it => path_length(camera, place, angle, it))
  camera.project(on_can(camera, angle), height)
}

test "ink that's put where a line lands is seen along that line" (wish: Wish, spot: Spot) {
  table_top = wish.setup()
  camera = Camera(table_top.can, table_top.eye)

  // The widest pen reaches 30 units beyond the frame.
  place = spot.vector() * 1.06 - Vector { x: 30.0, y: 30.0 }
  landing = follow(camera, place)
  expect (landing.height < 0.0) == (landing.place.length() < camera.can.radius())
  if landing.height < 0.1 { return }
  expect glint(camera, Polar.of(landing.place)).place.distance_to(place) < 0.01
  expect seen_by_fermat(camera, landing.place).distance_to(place) < 0.5
}

test "each line that meets a can is one that `reflects_as_a_mirror` covers" (
  wish: Wish,
  spot: Spot,
) {
  table_top = wish.setup()
  camera = Camera(table_top.can, table_top.eye)
  place = spot.vector() * 1.062 - Vector { x: 31.0, y: 31.0 }
  (eye, aim, radius) = (Vector { y: camera.distance() }, camera.aim(place), camera.can.radius())
  expect 200.0 <= eye.y <= 900.0 and 250.0 <= camera.height() <= 900.0 and 15.0 <= radius <= 60.0
  expect aim.x.abs() <= 1000.0 and -1000.0 <= aim.y <= 100.0
  if follow(camera, place).height > 0.0 {
    expect eye.cross((aim - eye).with_length(1.0)).abs() <= radius
  }
}
