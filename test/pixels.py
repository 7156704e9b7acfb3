#!/usr/bin/env python3
"""Has Chromium draw the built program's pages, and compares the pixels with the story that it told.

This file plays the games, and pixels.js has the checks. For each deal, the games are one win, three
random games and an unfinished one. Every picture is checked. A whole page is slow to draw, so those
are checked for every fifth deal. The first deal also has a game that goes wrong at each flash.
Each deal's win and first random game are played again as birthdays, for the cousins in turn.
"""
import json
import os
import random
import re
import shutil
import subprocess
import sys
from concurrent.futures import ThreadPoolExecutor
from pathlib import Path

import chromium

PAGE = """<!doctype html><body style="margin: 0"><div id="desk"></div><pre id="verdict"></pre>
<script src="pixels.js"></script><script>checkAll(GAMES)</script>"""

COUSINS = ["ada", "bo", "cleo", "dev", "edie", "fitz"]  # Shortest first.

# The seats are numbered as `deal` lists them: the back row first, and left before right.
NEIGHBOURS = [(0, 1), (2, 3), (4, 5), (0, 2), (2, 4), (1, 3), (3, 5)]


def booth(*arguments):
    return subprocess.run([os.environ["PROGRAM"], *arguments], capture_output=True, text=True, check=True)


def random_swaps(start, rng):
    seats = list(start)
    for _ in range(4):
        a, b = rng.choice(NEIGHBOURS)
        seats[a], seats[b] = seats[b], seats[a]
        yield f"{seats[a]}-{seats[b]}"


def named(pattern, line):
    """The cousins in the part of the line that the pattern picks out."""
    found = re.search(pattern, line)
    return set(re.split(", | and ", found[1].lower())) if found else set()


def hole_look(seats, at, holes, returning):
    """How README.md says that this seat's hole looks, if it is one."""
    name = seats[at]
    if name not in holes:
        return None
    if name in returning:
        return "lit"
    in_front = set(seats[at + 2::2]) - holes
    return "dashed" if any(COUSINS.index(other) > COUSINS.index(name) for other in in_front) else "dark"


def game(deal, start, swaps, birthday=None):
    arguments = ["play", deal, *swaps] + (["--birthday", birthday] if birthday else [])
    played = booth(*arguments, "-o", "-")
    lines = re.findall(r"^Flash \d: (.*)", played.stderr, re.M)
    assert len(lines) == len(swaps)
    seats, holes, came_back, flashes = list(start), set(), set(), []
    for swap, line in zip(swaps, lines):
        if swap != "stay":
            a, b = map(seats.index, swap.split("-"))
            seats[a], seats[b] = seats[b], seats[a]
        seen = named(r"Seen: (.*?)\.", line)
        returning = named(r"([^. ][^.]*) comes? back", line)
        flashes.append([
            {
                "name": name,
                "lane": at % 2,
                "is_seen": name in seen,
                "has_birthday": name == birthday,
                "came_back": name in came_back,
                "hole": hole_look(seats, at, holes, returning),
            }
            for at, name in enumerate(seats)
        ])
        holes = holes - returning | named(r"([^. ][^.]*) (?:is|are) hidden", line)
        came_back |= returning
    faces = {seat["name"] for flash in flashes for seat in flash if seat["is_seen"]}
    line_up = {name: "hole" if name in holes else "face" if name in faces else "back" for name in COUSINS}
    blame = re.search(r"^It went wrong at flash (\d)", played.stderr, re.M)
    return {
        "title": " ".join(arguments),
        "svg": played.stdout,
        "flashes": flashes,
        "line_up": line_up if len(swaps) == 4 else {},
        "birthday": birthday,
        "wrong_flash": blame and int(blame[1]),
    }


def games():
    rng = random.Random(6)
    for number in range(1, 68):
        deal = str(number)
        start = re.findall(r"\d ([a-z]+)", booth("deal", deal).stdout.lower().split("\n", 1)[1])
        win = booth("solve", deal).stdout.splitlines()[0].split()
        plans = [win] + [list(random_swaps(start, rng)) for _ in range(3)] + [win[:number % 4]]
        if number == 1:  # Cleo comes back too late for a picture, which random games seldom manage.
            plans.append(["cleo-edie", "bo-ada", "fitz-cleo", "bo-cleo"])
            yield game(deal, start, plans[-1], "cleo") | {"whole_page": True}
            plans += [win[:good] + ["stay"] * (4 - good) for good in range(4)]  # A cross by each picture.
        for swaps in plans:
            yield game(deal, start, swaps) | {"whole_page": number % 5 == 1}
        for turn, swaps in enumerate(plans[:2], number):
            yield game(deal, start, swaps, COUSINS[turn % 6]) | {"whole_page": number % 5 == 1}


def hat_places(played):
    """Each cousin who is seen in a hat, with how the next tallest shows in the same lane, if at all."""
    for flash in (flash for each in played for flash in each["flashes"]):
        for wearer in (seat for seat in flash if seat["has_birthday"] and seat["is_seen"]):
            lane = {COUSINS.index(seat["name"]): seat for seat in flash if seat["lane"] == wearer["lane"]}
            above = lane.get(COUSINS.index(wearer["name"]) + 1)
            yield wearer["name"], above and ("face" if above["is_seen"] else above["hole"])


def agrees(number, share):
    """Has a browser check its share of the games, and prints what it finds."""
    page = Path(f"page-{number}.html").resolve()
    page.write_text(PAGE.replace("GAMES", json.dumps(share)))
    checked = subprocess.run(
        chromium.command(f"profile-{number}", "--virtual-time-budget=600000", "--dump-dom", page.as_uri()),
        capture_output=True, text=True, check=True, timeout=300,
    ).stdout
    verdict = re.search(r'<pre id="verdict">(.*?)</pre>', checked, re.S)[1]
    print(verdict)
    return verdict == f"{len(share)} agree"


chromium.skip_if_missing("draw the pictures")

played = list(games())

# The games have to reach every kind of thing that is checked.
seats = [seat for each in played for flash in each["flashes"] for seat in flash]
assert {seat["hole"] for seat in seats} == {None, "lit", "dashed", "dark"}
assert {seat["name"] for seat in seats if seat["is_seen"] and seat["came_back"]} == set(COUSINS[1:5])
assert {look for each in played if each["whole_page"] for look in each["line_up"].values()} == {"hole", "face", "back"}
assert {each["wrong_flash"] for each in played if each["whole_page"]} == {None, 1, 2, 3, 4}
assert {name for name, above in hat_places(played) if above is None} == set(COUSINS)
assert {name for name, above in hat_places(played) if above == "face"} == set(COUSINS[:5])
assert {above for _, above in hat_places(played)} == {None, "face", "lit", "dashed", "dark"}
assert {seat["hole"] for seat in seats if seat["has_birthday"] and not seat["is_seen"]} == {None, "lit", "dashed", "dark"}
cards = [(each["birthday"], each["line_up"][each["birthday"]]) for each in played if each["whole_page"] and each["birthday"]]
assert {look for _, look in cards} == {"hole", "face", "back"}
assert {name for name, look in cards if look != "hole"} == set(COUSINS)

shutil.copy(Path(__file__).with_name("pixels.js"), "pixels.js")
third = len(played) // 3
with ThreadPoolExecutor() as browsers:
    verdicts = list(browsers.map(agrees, range(3), [played[:third], played[third:-third], played[-third:]]))
sys.exit(not all(verdicts))
