#!/usr/bin/env python3
"""Prints the built page from Chromium on each kind of paper, and measures the PDF.

Page tests see the print styles, but not how the browser puts the result on sheets.
"""
import re

from awkward_clues import CLUES
from built_page import design, printed_pages

PAPERS = {"a4": (210, 297), "a3": (297, 420), "letter": (215.9, 279.4), "tabloid": (279.4, 431.8)}
MM_PER_POINT = 25.4 / 72


def check(saved, size, sheets):
    pages = printed_pages(saved)
    assert len(pages) == sheets, f"it took {len(pages)} sheets"
    for i, (box, commands) in enumerate(pages):
        check_page(box, commands, size, strokes=i + 1)


def check_page(box, commands, size, strokes):
    # Chromium rounds the size of a sheet to a whole pixel, which is about a quarter of a millimeter.
    printed = [side * MM_PER_POINT for side in box]
    assert all(abs(a - b) < 0.27 for a, b in zip(printed, size)), f"the sheet is {printed} mm"

    # The can's outline begins at its right, which is at (133, 60).
    before_can = commands[: commands.index("\n133 60 m\n")]
    scales = [float(scale) for scale in re.findall(r"^(\S+) 0 0 \S+ \S+ \S+ cm$", before_can, re.M)]
    scale = scales[0] * scales[-1] * MM_PER_POINT
    assert abs(scale - 1) < 1e-4, f"it's printed at {scale:.2%}"

    fills = re.findall(r"(\S+) (\S+) (\S+) rg$", commands, re.M)
    assert all(len(set(fill)) == 1 for fill in fills), f"something is printed in color: {fills}"
    lines = len(re.findall(r"^S$", commands, re.M))
    assert lines == strokes + 2, "the lines are a spine for each stroke, the can and the ruler"


check(design(version=3, sheets=10, clues=CLUES), (297, 210), sheets=10)
for paper, portrait in PAPERS.items():
    for is_landscape, size in ((False, portrait), (True, portrait[::-1])):
        print(paper, size, flush=True)
        check(design(version=1, paper=paper, is_landscape=is_landscape), size, sheets=1)
        check(design(version=2, sheets=10, paper=paper, is_landscape=is_landscape), size, sheets=10)
