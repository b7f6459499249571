#!/usr/bin/env python3
"""Prints the built page from Chromium on each kind of paper, and measures the PDF.

Page tests see the print styles, but not how the browser puts the result on sheets.
"""
import functools
import http.server
import json
import os
import re
import shutil
import subprocess
import tempfile
import threading
import zlib
from pathlib import Path

PAPERS = {"a4": (210, 297), "a3": (297, 420), "letter": (215.9, 279.4), "tabloid": (279.4, 431.8)}
MM_PER_POINT = 25.4 / 72
SITE = Path(os.environ["SITE"])


def design(paper, is_landscape):
    nodes = [dict.fromkeys(["at", "before", "after"], {"x": x, "y": 500}) for x in (200, 800)]
    return {
        "drawing": {"strokes": [{"nodes": nodes}]},
        "setup": {
            "paper": {"format": paper, "is_landscape": is_landscape},
            "can": {"diameter": 66, "height": 115, "x": 100, "y": 60},
            "eye": {"distance": 45, "height": 35},
        },
    }


class Site(http.server.SimpleHTTPRequestHandler):
    """Serves the page at /?PAPER-ORIENTATION with a design for that paper already saved."""

    def do_GET(self):
        if not self.path.startswith("/?"):
            return super().do_GET()
        paper, orientation = self.path[2:].split("-")
        saved = json.dumps(json.dumps(design(paper, orientation == "landscape")))
        seed = f"<head><script>localStorage.setItem('design', {saved})</script>"
        self.send_response(200)
        self.send_header("Content-Type", "text/html; charset=utf-8")
        self.end_headers()
        self.wfile.write((SITE / "index.html").read_text().replace("<head>", seed, 1).encode())

    def log_message(self, *_):
        pass


def print_page(chromium, address):
    with tempfile.TemporaryDirectory() as folder:
        subprocess.run(
            [chromium, "--headless", "--no-sandbox", f"--user-data-dir={folder}",
             f"--print-to-pdf={folder}/sheet.pdf", address],
            check=True, capture_output=True, timeout=120,
        )
        return Path(folder, "sheet.pdf").read_bytes()


def drawing_commands(pdf):
    return zlib.decompress(re.search(rb"stream\n(.*?)\nendstream", pdf, re.S)[1]).decode("latin-1")


def check(pdf, size):
    boxes = re.findall(rb"/MediaBox \[0 0 (\S+) (\S+)\]", pdf)
    assert len(boxes) == 1, f"it took {len(boxes)} sheets"
    # Chromium rounds the size of a sheet to a whole pixel, which is about a quarter of a millimeter.
    printed = [float(side) * MM_PER_POINT for side in boxes[0]]
    assert all(abs(a - b) < 0.27 for a, b in zip(printed, size)), f"the sheet is {printed} mm"

    commands = drawing_commands(pdf)
    before_can = commands[: commands.index("\n133 60 m\n")]
    scales = [float(scale) for scale in re.findall(r"^(\S+) 0 0 \S+ \S+ \S+ cm$", before_can, re.M)]
    scale = scales[0] * scales[-1] * MM_PER_POINT
    assert abs(scale - 1) < 1e-4, f"it's printed at {scale:.2%}"

    fills = re.findall(r"(\S+) (\S+) (\S+) rg$", commands, re.M)
    assert all(len(set(fill)) == 1 for fill in fills), f"something is printed in color: {fills}"
    assert len(re.findall(r"^S$", commands, re.M)) == 3, "the lines are one spine, the can and the ruler"


def main():
    names = [os.environ.get("CHROME_PATH"), "chromium", "google-chrome"]
    chromium = next((name for name in names if name and shutil.which(name)), None)
    if chromium is None:
        Path(os.environ["SKIP_FILE"]).write_text("Chromium isn't installed.")
        return
    handler = functools.partial(Site, directory=SITE)
    server = http.server.ThreadingHTTPServer(("127.0.0.1", 0), handler)
    threading.Thread(target=server.serve_forever, daemon=True).start()
    for paper, size in PAPERS.items():
        for orientation, sides in (("portrait", size), ("landscape", size[::-1])):
            print(paper, orientation, flush=True)
            address = f"http://127.0.0.1:{server.server_port}/?{paper}-{orientation}"
            check(print_page(chromium, address), sides)


main()
