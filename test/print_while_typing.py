#!/usr/bin/env python3
"""Checks that printing from the browser's own menu uses a measure that's still being typed."""
import re

from built_page import design, printed_pages

# Types a can's width, and leaves the cursor in its field.
TYPE_WIDTH = """
addEventListener("load", () => {
  const field = document.querySelector("#measure-can_diameter");
  field.focus();
  field.select();
  document.execCommand("insertText", false, "53");
});
"""

[(_, commands)] = printed_pages(design(version=1), TYPE_WIDTH)
rims = re.findall(r"^(\S+) 60 m$", commands, re.M)
assert rims == ["126.5"], f"a can 53 mm wide, with its middle at 100, has its rim at {rims}"
