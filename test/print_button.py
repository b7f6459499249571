#!/usr/bin/env python3
"""Checks that the dialog's buttons call the browser's print when they should, which page tests can't see."""
import json

from built_page import design, run_steps

# Presses the buttons in `labels`, and logs them and each call of print.
PRESS_BUTTONS = """
async function steps() {
  const log = [];
  window.print = () => log.push(`printed ${document.querySelectorAll("#printout .smear").length} smear`);
  for (const label of labels) {
    const button = [...document.querySelectorAll("button")].find(it => it.textContent.trim() == label);
    log.push(button ? label : `no ${label}`);
    button?.click();
    await pause();
  }
  return log;
}
"""

clear = design(version=1)

# With the can 150 mm down the sheet, the stroke runs off it.
marked = design(version=1, can_y=150)

for saved, labels, prints in (
    (clear, ["Print…", "Print"], ["printed 1 smear"]),
    (marked, ["Print…", "Print anyway"], ["printed 1 smear"]),
    (marked, ["Print…", "Back"], []),
):
    log = run_steps(saved, f"const labels = {json.dumps(labels)};{PRESS_BUTTONS}")
    assert log == labels + prints, f"pressing {labels} gave: {log}"
