#!/usr/bin/env python3
"""Has Chromium draw the built program's strips, and compares the pixels with who it said was seen.

In each picture, everyone who was seen must show every pixel of their face, and taking away everyone
else must change no pixel. The games are one win and three random games for each deal.
"""
import json
import os
import random
import re
import shutil
import subprocess
import sys
from pathlib import Path

PAGE = """<!doctype html><pre id="verdict"></pre><script>
const pictures = PICTURES;

async function pixels(svg) {
  const image = new Image();
  image.src = "data:image/svg+xml," + encodeURIComponent(new XMLSerializer().serializeToString(svg));
  await new Promise((loaded, failed) => { image.onload = loaded; image.onerror = failed; });
  const context = new OffscreenCanvas(image.width, image.height).getContext("2d", { willReadFrequently: true });
  context.drawImage(image, 0, 0);
  return new Uint32Array(context.getImageData(0, 0, image.width, image.height).data.buffer);
}

// A cousin's skin, with nothing else in the picture: its colour, and where it is.
const faces = new Map();
async function wholeFace(frame, cousin) {
  const lane = cousin.parentNode.parentNode.cloneNode(false);
  lane.append(cousin.parentNode.cloneNode(true));
  if (!faces.has(lane.outerHTML)) {
    const alone = frame.cloneNode(false);
    alone.append(lane);
    const [r, g, b] = cousin.querySelector(":scope > ellipse[rx='31']").getAttribute("fill").match(/\\w\\w/g);
    const skin = parseInt("ff" + b + g + r, 16), places = [];
    (await pixels(alone)).forEach((pixel, at) => { if (pixel === skin) places.push(at); });
    faces.set(lane.outerHTML, { skin, places });
  }
  return faces.get(lane.outerHTML);
}

async function fault({ svg, seen }) {
  const frame = new DOMParser().parseFromString(svg, "image/svg+xml").documentElement;
  const drawn = await pixels(frame);
  for (const name of seen) {
    const { skin, places } = await wholeFace(frame, frame.querySelector(".solid." + name));
    if (places.length < 500 || places.some(at => drawn[at] !== skin)) return name + " isn't all there";
  }
  for (const cousin of frame.querySelectorAll(".solid")) {
    if (!seen.includes(cousin.classList[1])) cousin.remove();
  }
  if ((await pixels(frame)).some((pixel, at) => pixel !== drawn[at])) return "someone unseen shows";
}

(async () => {
  const faults = [];
  for (const picture of pictures) {
    const found = await fault(picture).catch(String);
    if (found) faults.push(picture.title + ": " + found);
  }
  document.getElementById("verdict").textContent = faults.join("\\n") || pictures.length + " agree";
})();
</script>"""

NEIGHBOURS = [(0, 1), (2, 3), (4, 5), (0, 2), (2, 4), (1, 3), (3, 5)]  # As `deal` lists the seats.


def booth(*arguments):
    return subprocess.run([os.environ["PROGRAM"], *arguments], capture_output=True, text=True, check=True)


def random_swaps(deal, rng):
    seats = re.findall(r"\d ([A-Z]\w+)", booth("deal", deal).stdout)
    for _ in range(4):
        a, b = rng.choice(NEIGHBOURS)
        seats[a], seats[b] = seats[b], seats[a]
        yield f"{seats[a]}-{seats[b]}"


def pictures():
    rng = random.Random(6)
    for deal in map(str, range(1, 68)):
        win = booth("solve", deal).stdout.splitlines()[0].split()
        for swaps in [win] + [list(random_swaps(deal, rng)) for _ in range(3)]:
            game = booth("play", deal, *swaps, "-o", "-")
            frames = re.findall(r'<svg class="frame".*?</svg>', game.stdout, re.S)
            told = re.findall(r"Seen: (.*?)\.", game.stderr)
            assert len(frames) == len(told) == 4
            for flash, (frame, names) in enumerate(zip(frames, told), 1):
                yield {
                    "title": f"play {deal} {' '.join(swaps)}, flash {flash}",
                    "svg": frame.replace("<svg", '<svg xmlns="http://www.w3.org/2000/svg"'),
                    "seen": re.split(", | and ", names.lower()),
                }


if not shutil.which("chromium"):
    Path(os.environ["SKIP_FILE"]).write_text("there's no chromium to draw the pictures")
    sys.exit()

distinct = list({(each["svg"], tuple(each["seen"])): each for each in pictures()}.values())
Path("page.html").write_text(PAGE.replace("PICTURES", json.dumps(distinct)))
page = subprocess.run(
    ["chromium", "--headless", "--no-sandbox", "--disable-gpu", "--user-data-dir=profile",
     "--virtual-time-budget=600000", "--dump-dom", Path("page.html").resolve().as_uri()],
    capture_output=True, text=True, check=True, timeout=300,
).stdout
verdict = re.search(r'<pre id="verdict">(.*?)</pre>', page, re.S)[1]
print(verdict)
sys.exit(verdict != f"{len(distinct)} agree")
