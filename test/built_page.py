"""What the scripts beside this file share: designs, and running the built page in Chromium."""
import contextlib
import functools
import http.server
import json
import os
import re
import shutil
import subprocess
import sys
import tempfile
import threading
import urllib.parse
import zlib
from pathlib import Path

SITE = Path(os.environ["SITE"])

# Runs a script's `steps` once the page has loaded, and leaves what they return where it can be read.
REPORT = """
const pause = () => new Promise(resume => setTimeout(resume, 200));
addEventListener("load", async () => {
  await pause();
  document.documentElement.dataset.report = encodeURIComponent(JSON.stringify(await steps()));
});
"""


def design(*, version, sheets=1, clues=None, paper="a4", is_landscape=True, diameter=66, can_y=60):
    """A design as that version of the page saved it. Sheet N has N strokes.

    The can's middle is 100 mm from the left. Version 1 had just one sheet, and clues came with version 3.
    """
    assert version > 1 or sheets == 1
    assert (version == 3) == (clues is not None)
    nodes = [dict.fromkeys(["at", "before", "after"], {"x": x, "y": 500}) for x in (200, 800)]
    drawings = [{"strokes": [{"nodes": nodes}] * (i + 1)} for i in range(sheets)]
    setup = {
        "paper": {"format": paper, "is_landscape": is_landscape},
        "can": {"diameter": diameter, "height": 115, "x": 100, "y": can_y},
        "eye": {"distance": 45, "height": 35},
    }
    return {
        1: {"drawing": drawings[0], "setup": setup},
        2: {"stet_version": 2, "drawings": drawings, "setup": setup},
        3: {"stet_version": 3, "drawings": drawings, "clues": clues, "setup": setup},
    }[version]


def printed_pages(saved, script=""):
    """Prints the page to a PDF, and gives each sheet's size in points and its drawing commands."""
    with serving(saved, script) as address, tempfile.TemporaryDirectory() as folder:
        run_chromium(folder, f"--print-to-pdf={folder}/sheet.pdf", address)
        pdf = Path(folder, "sheet.pdf").read_bytes()
    pages = re.findall(rb"/MediaBox \[0 0 (\S+) (\S+)\].*?/Contents (\d+) 0 R", pdf, re.S)
    return [((float(width), float(height)), drawing_commands(pdf, contents)) for width, height, contents in pages]


def drawing_commands(pdf, number):
    stream = re.search(rb"\n%s 0 obj\n.*?stream\n(.*?)\nendstream" % number, pdf, re.S)[1]
    return zlib.decompress(stream).decode("latin-1")


def run_steps(saved, script):
    """Gives the result of the script's `async function steps()`, which may `await pause()`."""
    with serving(saved, script + REPORT) as address, tempfile.TemporaryDirectory() as folder:
        page = run_chromium(folder, "--virtual-time-budget=10000", "--dump-dom", address)
    report = re.search(r'data-report="(.*?)"', page)
    assert report, "the steps didn't finish"
    return json.loads(urllib.parse.unquote(report[1]))


@contextlib.contextmanager
def serving(saved, script):
    """Serves the page with a design already in the browser's storage, and with a script added."""
    seed = f"<head><script>localStorage.setItem('design', {json.dumps(json.dumps(saved))});{script}</script>"
    front_page = (SITE / "index.html").read_text().replace("<head>", seed, 1).encode()

    class Site(http.server.SimpleHTTPRequestHandler):
        def do_GET(self):
            if self.path != "/":
                return super().do_GET()
            self.send_response(200)
            self.send_header("Content-Type", "text/html; charset=utf-8")
            self.end_headers()
            self.wfile.write(front_page)

        def log_message(self, *_):
            pass

    with http.server.ThreadingHTTPServer(("127.0.0.1", 0), functools.partial(Site, directory=SITE)) as server:
        threading.Thread(target=server.serve_forever, args=[0.01], daemon=True).start()
        try:
            yield f"http://127.0.0.1:{server.server_port}/"
        finally:
            server.shutdown()


def run_chromium(folder, *arguments):
    """If there's no Chromium, this ends the script, which counts as skipped."""
    names = [os.environ.get("CHROME_PATH"), "chromium", "google-chrome"]
    chromium = next((name for name in names if name and shutil.which(name)), None)
    if chromium is None:
        Path(os.environ["SKIP_FILE"]).write_text("Chromium isn't installed.")
        sys.exit()
    return subprocess.run(
        [chromium, "--headless", "--no-sandbox", f"--user-data-dir={folder}", *arguments],
        check=True, capture_output=True, timeout=120,
    ).stdout.decode()
