"""Photographs the ship on voyage 77 at 1440×900, and finds places in her rooms."""

import contextlib
import functools
import json
import subprocess
import sys
from statistics import median

from .chromium import open_tab
from .game import open_search, wind_to
from .pixels import photograph

# As in site/src/scene/layout.stet.
ROOM_WIDTH = 160

# A room looks dark if it has less than this share of its brightness when lit.
DARK = 0.7


@functools.cache
def facts():
    """What the photos ought to show, from site/src/helpers/script_facts.tests."""
    lines = ["import ./helpers/script_facts", "script_facts.of_voyage_77()"]
    command = ["stet", "eval", "site/src/app.stet", "--json", "--for", "8m", *lines]
    report = subprocess.run(command, stdout=subprocess.PIPE, text=True).stdout
    cases = json.loads(report)["lines"][-1]["cases"]
    if [case["ending"] for case in cases] != ["finished"]:
        sys.exit(f"The facts weren't worked out:\n{report}")

    # The result is JSON in a quoted Stet string, where a brace is escaped.
    quoted = cases[0]["results"][0].replace("\\{", "{").replace("\\}", "}")
    return json.loads(json.loads(quoted))


def rooms():
    return list(facts()["names_by_label"])


def is_empty(room, tick):
    return room in facts()["empty_rooms_by_tick"][tick]


@contextlib.contextmanager
def open_ship(search):
    with open_tab() as tab:
        tab.resize(1440, 900)
        open_search(tab, 77, search)
        yield tab


class Photo:
    """The ship at one tick. It's saved under this name, so that a fault can point to it."""

    def __init__(self, tab, tick, name):
        self.tick, self.file = tick, f"tmp/screenshots/{name}.png"
        wind_to(tab, tick)
        [self.patch] = photograph(tab, tab.boxes(".stage"), save_as=self.file)

        # Points are complex numbers, so one product gives both the ship's scale and her tilt.
        boxes = tab.boxes(".interior > rect:first-child")
        middles = [complex(box["x"] + box["width"] / 2, box["y"] + box["height"] / 2) for box in boxes]
        self.middles = dict(zip(rooms(), middles, strict=True))
        self.unit = (self.middles["Mooring room"] - self.middles["Rudder room"]) / (9 * ROOM_WIDTH)

    def color(self, room, x, y):
        """The color at this many of the ship's units from the middle of a room."""
        point = self.middles[room] + complex(x, y) * self.unit
        return self.patch.color_at(point.real, point.imag)

    def back_wall(self, room):
        """Its color just below the ceiling, where no people, furniture or windows get in the way."""
        colors = [self.color(room, x, y) for x in range(-70, 71, 2) for y in range(-48, -31, 2)]
        return usual(colors)


def usual(colors):
    return tuple(median(channel) for channel in zip(*colors))
