#!/usr/bin/env python3
"""Has Chromium draw the built program's pages, and compares the pixels with the story that it told.

This file plays the games, and pixels.js has the checks. For each deal, the games are one win, three
random games and an unfinished one. Every picture is checked. A whole page is slow to draw, so those
are checked for every fifth deal. The first deal also has a game that goes wrong at each flash.
Each deal's win and first random game are played again as birthdays, for the cousins in turn.
"""
import json
import math
import os
import random
import re
import shutil
import subprocess
import sys
from collections import namedtuple
from concurrent.futures import ThreadPoolExecutor
from pathlib import Path

import chromium

PAGE = """<!doctype html><body style="margin: 0"><div id="desk"></div><pre id="verdict"></pre>
<script src="pixels.js"></script><script>checkAll(GAMES)</script>"""

BROWSERS = 4  # They share the games, to keep this script under a minute.

COUSINS = ["ada", "bo", "cleo", "dev", "edie", "fitz"]  # Shortest first.

# The seats are numbered as `deal` lists them: the back row first, and left before right.
NEIGHBOURS = [(0, 1), (2, 3), (4, 5), (0, 2), (2, 4), (1, 3), (3, 5)]

# What the story says of one flash. Each field is a set of names.
Flash = namedtuple("Flash", "seen hidden returning")


def booth(*arguments):
    return subprocess.run([os.environ["PROGRAM"], *arguments], capture_output=True, text=True, check=True)


def random_swaps(start, rng):
    seats = list(start)
    for _ in range(4):
        a, b = rng.choice(NEIGHBOURS)
        seats[a], seats[b] = seats[b], seats[a]
        yield f"{seats[a]}-{seats[b]}"


def named(pattern, line):
    """The cousins in the part of the line that the pattern picks out."""
    found = re.search(pattern, line)
    return set(re.split(", | and ", found[1].lower())) if found else set()


def read_story(story):
    """Each flash that the story tells of, and the number of the one that it blames, if any."""
    flashes = [
        Flash(
            seen=named(r"Seen: (.*?)\.", line),
            hidden=named(r"([^. ][^.]*) (?:is|are) hidden", line),
            returning=named(r"([^. ][^.]*) comes? back", line),
        )
        for line in re.findall(r"^Flash \d: (.*)", story, re.M)
    ]
    blame = re.search(r"^It went wrong at flash (\d)", story, re.M)
    return flashes, blame and int(blame[1])


def read_seats(shown):
    """The cousins in what `deal` printed, seat by seat."""
    return re.findall(r"\d ([a-z]+)", shown.lower().split("\n", 1)[1])


def hole_look(seats, at, holes, returning):
    """How README.md says that this seat's hole looks, if it is one."""
    name = seats[at]
    if name not in holes:
        return None
    if name in returning:
        return "lit"
    in_front = set(seats[at + 2::2]) - holes
    return "dashed" if any(COUSINS.index(other) > COUSINS.index(name) for other in in_front) else "dark"


def expected_looks(start, swaps, flashes, birthday):
    """How each seat has to look in each picture, and each cousin in the line-up, if there is one."""
    seats, holes, came_back, faces, pictures = list(start), set(), set(), set(), []
    for swap, flash in zip(swaps, flashes):
        if swap != "stay":
            a, b = map(seats.index, swap.split("-"))
            seats[a], seats[b] = seats[b], seats[a]
        pictures.append([
            {
                "name": name,
                "lane": at % 2,
                "is_seen": name in flash.seen,
                "has_birthday": name == birthday,
                "came_back": name in came_back,
                "hole": hole_look(seats, at, holes, flash.returning),
            }
            for at, name in enumerate(seats)
        ])
        holes = holes - flash.returning | flash.hidden
        came_back |= flash.returning
        faces |= flash.seen
    line_up = {name: "hole" if name in holes else "face" if name in faces else "back" for name in COUSINS}
    return pictures, line_up if len(swaps) == 4 else {}


def game(deal, start, swaps, birthday=None):
    """One game as pixels.js takes it: the page, and what the story says that the page has to show."""
    arguments = ["play", str(deal), *swaps] + (["--birthday", birthday] if birthday else [])
    title = " ".join(arguments)
    played = booth(*arguments, "-o", "-")
    flashes, wrong_flash = read_story(played.stderr)
    assert len(flashes) == len(swaps), f"{title}: the story has {len(flashes)} flashes"
    pictures, line_up = expected_looks(start, swaps, flashes, birthday)
    return {
        "title": title,
        "svg": played.stdout,
        "flashes": pictures,
        "line_up": line_up,
        "birthday": birthday,
        "wrong_flash": wrong_flash,
        "whole_page": deal % 5 == 1,
    }


def start_and_win(deal):
    """A deal's seats, and the swaps of its first solution."""
    return read_seats(booth("deal", str(deal)).stdout), booth("solve", str(deal)).stdout.splitlines()[0].split()


def games_of_every_deal():
    rng = random.Random(6)
    for deal in range(1, 68):
        start, win = start_and_win(deal)
        random_games = [list(random_swaps(start, rng)) for _ in range(3)]
        for swaps in [win, *random_games, win[:deal % 4]]:
            yield game(deal, start, swaps)
        for turn, swaps in enumerate([win, random_games[0]], deal):
            yield game(deal, start, swaps, COUSINS[turn % 6])


def rare_games():
    """Games of the first deal that do what random ones seldom manage."""
    start, win = start_and_win(1)

    # Cleo comes back too late for a picture, so her back is turned in the line-up.
    for birthday in [None, "cleo"]:
        yield game(1, start, ["cleo-edie", "bo-ada", "fitz-cleo", "bo-cleo"], birthday)

    # A cross under each picture.
    for good in range(4):
        yield game(1, start, win[:good] + ["stay"] * (4 - good))


def hat_places(played):
    """Each cousin who is seen in a hat, with how the next tallest shows in the same lane, if at all."""
    for flash in (flash for each in played for flash in each["flashes"]):
        for wearer in (seat for seat in flash if seat["has_birthday"] and seat["is_seen"]):
            lane = {COUSINS.index(seat["name"]): seat for seat in flash if seat["lane"] == wearer["lane"]}
            above = lane.get(COUSINS.index(wearer["name"]) + 1)
            yield wearer["name"], above and ("face" if above["is_seen"] else above["hole"])


def gaps_in_coverage(played):
    """The games have to reach every kind of thing that is checked. This says where they don't."""
    seats = [seat for each in played for flash in each["flashes"] for seat in flash]
    pages = [each for each in played if each["whole_page"]]
    hats = list(hat_places(played))
    cards = [(page["birthday"], page["line_up"][page["birthday"]]) for page in pages if page["birthday"]]
    hole_looks, line_up_looks = {None, "lit", "dashed", "dark"}, {"hole", "face", "back"}

    for subject, wanted, reached in [
        ("looks of a hole", hole_looks,
         {seat["hole"] for seat in seats}),
        ("cousins seen with a new smile", set(COUSINS[1:5]),
         {seat["name"] for seat in seats if seat["is_seen"] and seat["came_back"]}),
        ("looks in the line-up", line_up_looks,
         {look for page in pages for look in page["line_up"].values()}),
        ("flashes with the cross", {None, 1, 2, 3, 4},
         {page["wrong_flash"] for page in pages}),
        ("cousins in a hat with nobody just above it", set(COUSINS),
         {name for name, above in hats if above is None}),
        ("cousins in a hat that's tipped for a face", set(COUSINS[:5]),
         {name for name, above in hats if above == "face"}),
        ("things just above a hat", hole_looks | {"face"},
         {above for _, above in hats}),
        ("looks of a birthday cousin who isn't seen", hole_looks,
         {seat["hole"] for seat in seats if seat["has_birthday"] and not seat["is_seen"]}),
        ("looks of a birthday cousin in the line-up", line_up_looks,
         {look for _, look in cards}),
        ("cousins in a hat in the line-up", set(COUSINS),
         {name for name, look in cards if look != "hole"}),
    ]:
        for missing in wanted - reached:
            yield f"Of the {subject}, no game has {missing!r}."
        for extra in reached - wanted:
            yield f"Of the {subject}, a game has {extra!r}, which none should."


def agrees(number, share):
    """Has a browser check its share of the games, and prints what it finds."""
    page = Path(f"page-{number}.html").resolve()
    page.write_text(PAGE.replace("GAMES", json.dumps(share)))
    checked = subprocess.run(
        chromium.command(f"profile-{number}", "--virtual-time-budget=600000", "--dump-dom", page.as_uri()),
        capture_output=True, text=True, check=True, timeout=300,
    ).stdout
    verdict = re.search(r'<pre id="verdict">(.*?)</pre>', checked, re.S)[1]
    print(verdict)
    return verdict == f"{len(share)} agree"


chromium.skip_if_missing("draw the pictures")

played = [*rare_games(), *games_of_every_deal()]
if gaps := list(gaps_in_coverage(played)):
    sys.exit("\n".join(gaps))

shutil.copy(Path(__file__).with_name("pixels.js"), "pixels.js")
size = math.ceil(len(played) / BROWSERS)
shares = [played[at:at + size] for at in range(0, len(played), size)]
with ThreadPoolExecutor() as browsers:
    verdicts = list(browsers.map(agrees, range(len(shares)), shares))
sys.exit(not all(verdicts))
