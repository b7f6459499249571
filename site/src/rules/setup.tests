import json

test "a can that's pushed off the sheet stops at the margin" {
  expect usual.with_can(Can { ..usual.can, x: -500, y: 900 }).can
    == Can { diameter: 66, height: 115, x: 41, y: 157 }
}

test "a can that grows beside the margin moves away from it" {
  at_edge = usual.with_can(Can { ..usual.can, x: 0 })
  expect at_edge.with_can(Can { ..at_edge.can, diameter: 999 }).can
    == Can { diameter: 120, height: 115, x: 68, y: 68 }
}

test "the can keeps its place in proportion on other paper" {
  upright = usual.with_paper(Paper { is_landscape: false })
  expect (upright.can.x, upright.can.y) == (105, 74)
}

test "any wish gives a setup that can be saved and read back" (paper: Paper, can: Can, eye: Eye) {
  setup = Setup(paper, can, eye)
  expect json.try_decode<Setup>(json.encode(setup)) == setup
  expect Setup(setup.paper, setup.can, setup.eye) == setup
}

test "a saved setup that's impossible is refused" {
  saved = json.encode(usual)
  expect json.try_decode<Setup>(saved.replace(`"x":148`, `"x":280`)) is none
  expect json.try_decode<Setup>(saved.replace(`"diameter":66`, `"diameter":0`)) is none
}
