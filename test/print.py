#!/usr/bin/env python3
"""Has Chromium print the built program's pages to PDF, with only the paper and its direction set.

Each kind of page is measured on all four sheets. One of them, a different one for each page in turn,
is also drawn by Chromium's PDF viewer, and print.js compares that with the screen.
"""
import base64
import json
import os
import re
import shlex
import signal
import subprocess
import sys
import time
import zlib
from pathlib import Path

import chromium

WIDTH, HEIGHT = 1500, 1020
MARGIN = 72 / 2.54  # Chromium's usual centimetre. Lengths on paper are in points.
SHEETS = {
    f"{direction} {name}": {"paperWidth": width, "paperHeight": height, "landscape": direction == "landscape"}
    for name, width, height in [("A4", 8.27, 11.69), ("Letter", 8.5, 11)]
    for direction in ["upright", "landscape"]
}

# Won, lost, unfinished and not begun, each with and without a birthday.
GAMES = [
    game + birthday
    for birthday in [" --birthday edie", ""]
    for game in ["1 d-f c-f b-c a-c", "50 stay stay stay stay", "1 d-f c-f", "67"]
]

# The screen and the PDF viewer smooth edges differently, which moves a square's colour by up to 16.
MAX_LEVELS = 20


class Browser:
    """One tab, driven by the DevTools protocol, which Chromium speaks on descriptors 3 and 4."""

    def __init__(self):
        command = shlex.join(chromium.command("profile", "--remote-debugging-pipe"))
        self.process = subprocess.Popen(
            f"exec {command} 3<&0 4>&1 >/dev/null 2>&1",
            shell=True, stdin=subprocess.PIPE, stdout=subprocess.PIPE,
        )
        self.unread, self.session = b"", {}
        tab = self.call("Target.createTarget", url="about:blank")
        self.session = self.call("Target.attachToTarget", flatten=True, **tab)
        self.call("Page.enable")

    def wait_for(self, key, value):
        while True:
            while b"\0" not in self.unread:
                self.unread += self.process.stdout.read1() or sys.exit("Chromium has gone")
            text, self.unread = self.unread.split(b"\0", 1)
            message = json.loads(text)
            if message.get(key) == value:
                return message

    def call(self, method, **params):
        self.process.stdin.write(json.dumps({"id": 1, "method": method, "params": params, **self.session}).encode() + b"\0")
        self.process.stdin.flush()
        reply = self.wait_for("id", 1)
        assert "error" not in reply, reply
        return reply["result"]

    def open(self, url):
        self.call("Page.navigate", url=url)
        self.wait_for("method", "Page.loadEventFired")

    def resize(self, width, height):
        self.call("Emulation.setDeviceMetricsOverride", width=width, height=height, deviceScaleFactor=1, mobile=False)

    def screenshot(self):
        return self.call("Page.captureScreenshot", optimizeForSpeed=True)["data"]

    def evaluate(self, script):
        reply = self.call("Runtime.evaluate", expression=script, awaitPromise=True, returnByValue=True)
        assert "exceptionDetails" not in reply, reply
        return reply["result"]["value"]

    def close(self):
        self.process.communicate()


def rectangles(pdf):
    """The first sheet's rectangles, from the lowest layer up, as left, bottom, right and top."""
    number = re.search(rb"/Contents (\d+)", pdf)[1]
    stream = re.search(rb"\n%s 0 obj.*?stream\n(.*)" % number, pdf, re.S)[1]
    placings = [(1, 1, 0, 0)]  # The scale and the offset. Nothing is turned before the page is filled.
    for line in zlib.decompressobj().decompress(stream).decode().splitlines():
        *numbers, operator = line.split()
        across, up, left, bottom = placings[-1]
        if operator == "q":
            placings.append(placings[-1])
        elif operator == "Q":
            placings.pop()
        elif operator == "cm":
            a, _, _, d, e, f = map(float, numbers)
            placings[-1] = (across * a, up * d, left + across * e, bottom + up * f)
        elif operator == "re":
            x, y, width, height = map(float, numbers)
            xs, ys = [left + across * at for at in (x, x + width)], [bottom + up * at for at in (y, y + height)]
            yield min(xs), min(ys), max(xs), max(ys)


def fault_in_layout(pdf):
    """The page has to be uncut on one sheet, in proportion, and as large as the margins allow."""
    sheets = re.findall(rb"/MediaBox \[0 0 (\S+) (\S+)\]", pdf)
    if len(sheets) != 1:
        return f"there are {len(sheets)} sheets"

    # Chromium first sets the window that it prints through, and then fills the page's background.
    found = rectangles(pdf)
    window, page = next(found), next(found)
    width, height = page[2] - page[0], page[3] - page[1]
    cut = max(window[0] - page[0], window[1] - page[1], page[2] - window[2], page[3] - window[3])
    if cut > 0.1:
        return f"{cut / width:.1%} is cut off"
    if abs(height - width * HEIGHT / WIDTH) > 0.5:
        return "it's out of proportion"
    room_across, room_down = (float(side) - 2 * MARGIN for side in sheets[0])
    share = max(width / room_across, height / room_down)
    if not 0.99 < share < 1.01:
        return f"it fills {share:.0%} of the room between the margins"


def fault_in_picture(browser, screen, pdf):
    """Every part of the sheet has to look as it did on the screen."""
    browser.resize(1700, 2400)
    browser.open(f"{pdf.as_uri()}#toolbar=0&view=FitH")
    checks = Path(__file__).with_name("print.js").read_text()

    # The viewer doesn't say when it has finished drawing.
    deadline = time.monotonic() + 30
    while True:
        worst = browser.evaluate(f"{{ {checks}; worstSquare('{screen}', '{browser.screenshot()}') }}")
        if worst["levels"] <= MAX_LEVELS:
            return None
        if time.monotonic() > deadline:
            return "the square at {x}, {y} differs from the screen by {levels} levels".format(**worst)


def faults(browser, number, game):
    page = Path(f"page-{number}.svg").resolve()
    subprocess.run([os.environ["PROGRAM"], "play", *game.split(), "-o", page], capture_output=True, check=True)
    browser.open(page.as_uri())
    for window in [(800, 600), (1900, 1200)]:
        browser.resize(*window)
        box = browser.evaluate("document.documentElement.getBoundingClientRect().toJSON()")
        if (box["width"], box["height"]) != (WIDTH, HEIGHT):
            yield f"play {game}, in a window of {window}: it's {box['width']} by {box['height']}"
    screen = browser.screenshot()

    pdfs = {sheet: base64.b64decode(browser.call("Page.printToPDF", **SHEETS[sheet])["data"]) for sheet in SHEETS}
    drawn = list(SHEETS)[(number + number // 4) % 4]
    page.with_suffix(".pdf").write_bytes(pdfs[drawn])
    for sheet, pdf in pdfs.items():
        fault = fault_in_layout(pdf)
        if sheet == drawn and not fault:
            fault = fault_in_picture(browser, screen, page.with_suffix(".pdf"))
        if fault:
            yield f"play {game}, on {sheet}: {fault}"


chromium.skip_if_missing("print the pages")

signal.alarm(300)  # Chromium ends when its pipe closes.
browser = Browser()
found = [fault for number, game in enumerate(GAMES) for fault in faults(browser, number, game)]
browser.close()
sys.exit("\n".join(found) or None)
