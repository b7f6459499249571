import ./drawing { Drawing }
import ./samples { corners }
import ./setup { usual }
import ./vector

const sound = corners([(500, 200), (500, 800)])
const sunken = corners([(20, 500), (20, 980)])

test "an empty sheet and a sound one are clean" {
  sheet = warp.warp(each(Drawing {}, Drawing { strokes: [sound] }), usual)
  expect is_clean(sheet) and marks(sheet, :hidden).is_empty()
}

test "only the part that has a fault is marked" {
  sheet = warp.warp(Drawing { strokes: [sunken, sound, sunken] }, usual)
  expect not is_clean(sheet)
  expect Fault.all.map(fault => strokes_with(sheet, fault)) == [0, 2, 0]
  expect marks(sheet, :hidden).any(mark => mark.speck.source == vector.Vector { x: 20.0, y: 980.0 })
  expect marks(sheet, :hidden).all(mark => mark.speck.source.y > 750.0)
}
