// Steps and questions that the page's tests share.
import test_tabs { BrowserTab, css }
import ./rules/vector { Vector }

pub fn write(tab: BrowserTab, answer: Str) {
  tab.type("Answer", answer)
  tab.click("Write it")
}

// The points of the first path that a selector finds.
pub fn points_of(tab: BrowserTab, selector: Str) -> List<Vector> {
  points_in(tab.attribute(css(selector), "d") else panic("that isn't a path"))
}

pub fn points_in(path: Str) -> List<Vector> {
  numbers = path
    .replace("M", " ")
    .replace("L", " ")
    .replace("Z", " ")
    .words()
    .list()
    .map(word => word.to_float() else panic("a path has only numbers"))
  numbers.chunks(2).map(pair => Vector { x: pair[0], y: pair[1] })
}

// The left, top, right and bottom of some points, to the nearest unit.
pub fn bounds(points: [Vector]) -> [Int; 4] {
  xs = points.map(point => point.x.round().to_int_clamped()).sorted()
  ys = points.map(point => point.y.round().to_int_clamped()).sorted()
  [xs[0], ys[0], xs[xs.size - 1], ys[ys.size - 1]]
}
