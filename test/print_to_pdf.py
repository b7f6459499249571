#!/usr/bin/env python3
"""Prints the built page from Chromium on each kind of paper, and measures the PDF.

Page tests see the print styles, but not how the browser puts the result on sheets. Nor can they see
the Print button call the browser, so that's checked here too, and so is where a clue's ink really is.
"""
import functools
import http.server
import json
import os
import re
import shutil
import subprocess
import tempfile
import threading
import urllib.parse
import zlib
from pathlib import Path

PAPERS = {"a4": (210, 297), "a3": (297, 420), "letter": (215.9, 279.4), "tabloid": (279.4, 431.8)}
MM_PER_POINT = 25.4 / 72
SITE = Path(os.environ["SITE"])

# Presses the buttons that the address lists after "#", and logs them and each call of print.
PRESS_BUTTONS = """
addEventListener("load", async () => {
  const log = [];
  const pause = () => new Promise(resume => setTimeout(resume, 200));
  window.print = () => log.push(`printed ${document.querySelectorAll("#printout .smear").length} smear`);
  for (const label of JSON.parse(decodeURIComponent(location.hash.slice(1) || "[]"))) {
    await pause();
    const button = [...document.querySelectorAll("button")].find(it => it.textContent.trim() == label);
    log.push(button ? label : `no ${label}`);
    button?.click();
  }
  await pause();
  for (const sheet of document.querySelectorAll(".leaf > svg:has(.clue)")) log.push(await reachOfClue(sheet));
  document.documentElement.dataset.log = log.join(", ");
});

// Opens a sheet's clue as a file, which has to be well formed, and finds how many millimeters its
// furthest ink is from the middle of the circle.
async function reachOfClue(sheet) {
  const [x, y] = ["cx", "cy"].map(name => sheet.querySelector(".outline").getAttribute(name));
  const [mm, side] = [130, 1300];
  const clue = new XMLSerializer().serializeToString(sheet.querySelector(".clue"));
  const image = new Image();
  image.src = "data:image/svg+xml," + encodeURIComponent(`<svg xmlns="http://www.w3.org/2000/svg"
    width="${side}" height="${side}" viewBox="${x - mm / 2} ${y - mm / 2} ${mm} ${mm}">${clue}</svg>`);
  await new Promise((resume, fail) => Object.assign(image, {onload: resume, onerror: fail}));
  const canvas = new OffscreenCanvas(side, side).getContext("2d");
  canvas.drawImage(image, 0, 0);
  const pixels = canvas.getImageData(0, 0, side, side).data;
  let reach = 0;
  for (let i = 0; i < side * side; i++) {
    if (pixels[4 * i + 3]) reach = Math.max(reach, Math.hypot(i % side - side / 2, i / side - side / 2));
  }
  return reach * mm / side;
}
"""

# Types a can's width, and leaves the cursor in its field.
TYPE_WIDTH = """
addEventListener("load", () => {
  const field = document.querySelector("#measure-can_diameter");
  field.focus();
  field.select();
  document.execCommand("insertText", false, "53");
});
"""

# The widest, the tallest and the oddest that a setter could paste, one for each of ten sheets.
CLUES = [
    "W" * 48,
    "É " + "W" * 16 + " j " + "W" * 16 + " gjpqy_ÅÅÅÅ",
    "É " + "W" * 15 + " j " + "W" * 15 + " gjpqy",
    "猫" * 48,
    "🦉" * 48,
    "\ufdfd\u2e3b\u01c4" * 16,
    "A" + "\u0301" * 47,
    "g" + "\u0323" * 47,
    "\u05e9\u05dc\u05d5\u05dd \u0633\u0644\u0627\u0645 " * 4,
    "<b> & </b>\x0b\uffff",
]


def design(paper, is_landscape, can_y=60, sheets=1, diameter=None):
    """Sheet N has N strokes. A design of one sheet is written as it was before there could be more.

    Only a design that's given its can's diameter has clues.
    """
    nodes = [dict.fromkeys(["at", "before", "after"], {"x": x, "y": 500}) for x in (200, 800)]
    drawings = [{"strokes": [{"nodes": nodes}] * (i + 1)} for i in range(int(sheets))]
    return {
        **({"stet_version": 2, "drawings": drawings} if len(drawings) > 1 else {"drawing": drawings[0]}),
        **({"stet_version": 3, "clues": CLUES} if diameter else {}),
        "setup": {
            "paper": {"format": paper, "is_landscape": is_landscape},
            "can": {"diameter": int(diameter or 66), "height": 115, "x": 100, "y": int(can_y)},
            "eye": {"distance": 45, "height": 35},
        },
    }


class Site(http.server.SimpleHTTPRequestHandler):
    """Serves the page at /?PAPER-ORIENTATION[-CAN_Y[-SHEETS[-DIAMETER]]] with such a design already saved.

    If the address ends in "&typing", a width is being typed too.
    """

    def do_GET(self):
        if not self.path.startswith("/?"):
            return super().do_GET()
        query, _, typing = self.path[2:].partition("&")
        paper, orientation, *rest = query.split("-")
        script = TYPE_WIDTH if typing else PRESS_BUTTONS
        saved = json.dumps(json.dumps(design(paper, orientation == "landscape", *rest)))
        seed = f"<head><script>localStorage.setItem('design', {saved});{script}</script>"
        self.send_response(200)
        self.send_header("Content-Type", "text/html; charset=utf-8")
        self.end_headers()
        self.wfile.write((SITE / "index.html").read_text().replace("<head>", seed, 1).encode())

    def log_message(self, *_):
        pass


def run_chromium(chromium, folder, *arguments):
    return subprocess.run(
        [chromium, "--headless", "--no-sandbox", f"--user-data-dir={folder}", *arguments],
        check=True, capture_output=True, timeout=120,
    ).stdout.decode()


def print_page(chromium, address):
    with tempfile.TemporaryDirectory() as folder:
        run_chromium(chromium, folder, f"--print-to-pdf={folder}/sheet.pdf", address)
        return Path(folder, "sheet.pdf").read_bytes()


def press(chromium, address, labels):
    with tempfile.TemporaryDirectory() as folder:
        page = run_chromium(chromium, folder, "--virtual-time-budget=10000", "--dump-dom",
                            f"{address}#{urllib.parse.quote(json.dumps(labels))}")
    return re.search(r'data-log="(.*?)"', page)[1]


def check_buttons(chromium, site):
    # With the can 150 mm down the sheet, the stroke runs off it.
    for paper, labels, expected in (
        ("a4-landscape", ["Print…", "Print"], "Print…, Print, printed 1 smear"),
        ("a4-landscape-150", ["Print…", "Print anyway"], "Print…, Print anyway, printed 1 smear"),
        ("a4-landscape-150", ["Print…", "Back"], "Print…, Back"),
    ):
        log = press(chromium, f"{site}/?{paper}", labels)
        assert log == expected, f"pressing {labels} gave: {log}"


def check_clues(chromium, site):
    for diameter in (30, 45, 66, 120):
        log = press(chromium, f"{site}/?a4-landscape-70-10-{diameter}", [])
        for clue, reach in zip(CLUES, map(float, log.split(", ")), strict=True):
            # The dot reaches 5.2 mm in from the circle.
            assert 0 < reach < diameter / 2 - 5.2, f"{clue!a} reaches {reach} mm on a {diameter} mm can"


def drawing_commands(pdf, number):
    stream = re.search(rb"\n%s 0 obj\n.*?stream\n(.*?)\nendstream" % number, pdf, re.S)[1]
    return zlib.decompress(stream).decode("latin-1")


def check_typing(chromium, site):
    pdf = print_page(chromium, f"{site}/?a4-landscape&typing")
    commands = drawing_commands(pdf, re.search(rb"/Contents (\d+) 0 R", pdf)[1])
    rims = re.findall(r"^(\S+) 60 m$", commands, re.M)
    assert rims == ["126.5"], f"a can 53 mm wide, with its middle at 100, has its rim at {rims}"


def check(pdf, size, sheets=1):
    pages = re.findall(rb"/MediaBox \[0 0 (\S+) (\S+)\].*?/Contents (\d+) 0 R", pdf, re.S)
    assert len(pages) == sheets, f"it took {len(pages)} sheets"
    for i, (*box, contents) in enumerate(pages):
        check_page(box, drawing_commands(pdf, contents), size, strokes=i + 1)


def check_page(box, commands, size, strokes):
    # Chromium rounds the size of a sheet to a whole pixel, which is about a quarter of a millimeter.
    printed = [float(side) * MM_PER_POINT for side in box]
    assert all(abs(a - b) < 0.27 for a, b in zip(printed, size)), f"the sheet is {printed} mm"

    before_can = commands[: commands.index("\n133 60 m\n")]
    scales = [float(scale) for scale in re.findall(r"^(\S+) 0 0 \S+ \S+ \S+ cm$", before_can, re.M)]
    scale = scales[0] * scales[-1] * MM_PER_POINT
    assert abs(scale - 1) < 1e-4, f"it's printed at {scale:.2%}"

    fills = re.findall(r"(\S+) (\S+) (\S+) rg$", commands, re.M)
    assert all(len(set(fill)) == 1 for fill in fills), f"something is printed in color: {fills}"
    lines = len(re.findall(r"^S$", commands, re.M))
    assert lines == strokes + 2, "the lines are a spine for each stroke, the can and the ruler"


def main():
    names = [os.environ.get("CHROME_PATH"), "chromium", "google-chrome"]
    chromium = next((name for name in names if name and shutil.which(name)), None)
    if chromium is None:
        Path(os.environ["SKIP_FILE"]).write_text("Chromium isn't installed.")
        return
    handler = functools.partial(Site, directory=SITE)
    server = http.server.ThreadingHTTPServer(("127.0.0.1", 0), handler)
    threading.Thread(target=server.serve_forever, daemon=True).start()
    site = f"http://127.0.0.1:{server.server_port}"
    check_buttons(chromium, site)
    check_clues(chromium, site)
    check_typing(chromium, site)
    check(print_page(chromium, f"{site}/?a4-landscape-60-10-66"), (297, 210), sheets=10)
    for paper, size in PAPERS.items():
        for orientation, sides in (("portrait", size), ("landscape", size[::-1])):
            print(paper, orientation, flush=True)
            check(print_page(chromium, f"{site}/?{paper}-{orientation}"), sides)
            check(print_page(chromium, f"{site}/?{paper}-{orientation}-60-10"), sides, sheets=10)


main()
