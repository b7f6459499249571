#!/usr/bin/env python3
"""Measures where a clue's ink really is, as Chromium draws it, to check that it's clear of the dot."""
from awkward_clues import CLUES
from built_page import design, run_steps

MEASURE_CLUES = """
async function steps() {
  const reaches = [];
  for (const sheet of document.querySelectorAll(".leaf > svg:has(.clue)")) reaches.push(await reachOfClue(sheet));
  return reaches;
}

// Opens a sheet's clue as a file, which has to be well formed, and finds how many millimeters its
// furthest ink is from the middle of the circle.
async function reachOfClue(sheet) {
  const [x, y] = ["cx", "cy"].map(name => sheet.querySelector(".outline").getAttribute(name));
  const [mm, side] = [130, 1300];
  const clue = new XMLSerializer().serializeToString(sheet.querySelector(".clue"));
  const image = new Image();
  image.src = "data:image/svg+xml," + encodeURIComponent(`<svg xmlns="http://www.w3.org/2000/svg"
    width="${side}" height="${side}" viewBox="${x - mm / 2} ${y - mm / 2} ${mm} ${mm}">${clue}</svg>`);
  await new Promise((resume, fail) => Object.assign(image, {onload: resume, onerror: fail}));
  const canvas = new OffscreenCanvas(side, side).getContext("2d");
  canvas.drawImage(image, 0, 0);
  const pixels = canvas.getImageData(0, 0, side, side).data;
  let reach = 0;
  for (let i = 0; i < side * side; i++) {
    if (pixels[4 * i + 3]) reach = Math.max(reach, Math.hypot(i % side - side / 2, i / side - side / 2));
  }
  return reach * mm / side;
}
"""

for diameter in (30, 45, 66, 120):
    saved = design(version=3, sheets=10, clues=CLUES, diameter=diameter, can_y=70)
    for clue, reach in zip(CLUES, run_steps(saved, MEASURE_CLUES), strict=True):
        # The dot reaches 5.2 mm in from the circle.
        assert 0 < reach < diameter / 2 - 5.2, f"{clue!a} reaches {reach} mm on a {diameter} mm can"
