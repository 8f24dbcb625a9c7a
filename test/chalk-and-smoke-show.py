#!/usr/bin/env python3
"""Chalk has to be plain to see in lit rooms and dark ones, and a faint mark has to be fainter.
Smoke has to show too, without making its room look lit."""

from statistics import mean

from support.game import open_search, press, tick_at
from support.pixels import brightness
from support.report import finish
from support.ship import DARK, Photo, facts, is_empty, open_ship, rooms

# A spell begins at each of these, so now a mark from the one before is faint.
SPELL_BEFORE, NOW = tick_at("14:35"), tick_at("14:50")

# These are from the middle of a room, in the ship's units.
CHALK = [(x, y) for x in range(-72, -31, 2) for y in range(-30, 11, 2)]
SMOKE = [(x, y) for x in range(30, 65, 2) for y in range(-2, 51, 2)]
WHOLE_ROOM = [(x, y) for x in range(-74, 75, 2) for y in range(-48, 49, 2)]


def light(photo, room, points):
    return [brightness(photo.color(room, x, y)) for x, y in points]


def changes(before, after, room, points):
    return [abs(a - b) for a, b in zip(light(before, room, points), light(after, room, points))]


def share_over(level, amounts):
    return mean(amount > level for amount in amounts)


def with_crosses(tab, first):
    """Every room is crossed in the spell that begins at this tick."""
    crosses = [[first, name] for name in facts()["names_by_label"].values()]
    open_search(tab, 77, {"chalk": {"crosses": crosses}})
    return Photo(tab, NOW, f"crosses-{first}")


def with_ring(tab, room):
    name = facts()["names_by_label"][room]
    open_search(tab, 77, {"chalk": {"rings": [[NOW, name]]}})
    press(tab, room)
    return Photo(tab, NOW, f"ring-{name}")


with open_ship({}) as tab:
    lit, smoky, dark = [Photo(tab, tick_at(f"14:{minute}"), f"smoke-{minute}") for minute in [40, 45, 50]]
    bare = Photo(tab, NOW, "no-chalk")
    crossed, faint = with_crosses(tab, NOW), with_crosses(tab, SPELL_BEFORE)
    dark_ring, lit_ring = with_ring(tab, "Galley"), with_ring(tab, "Washroom")

faults = []
assert is_empty("Galley", NOW) and not is_empty("Washroom", NOW)

marked = [(crossed, room) for room in rooms()] + [(dark_ring, "Galley"), (lit_ring, "Washroom")]
for photo, room in marked:
    if share_over(60, changes(bare, photo, room, CHALK)) < 0.2:
        faults.append(f"{photo.file}: the mark in {room} is hard to see")

for room in rooms():
    strength = sum(changes(bare, faint, room, CHALK)) / sum(changes(bare, crossed, room, CHALK))
    if not 0.3 < strength < 0.6:
        faults.append(f"{room}: a faint mark is {strength:.0%} as strong as a fresh one")

for room in ["Music room", "Sail loft"]:
    assert [is_empty(room, photo.tick) for photo in [lit, smoky, dark]] == [False, True, True]
    if share_over(60, changes(dark, smoky, room, SMOKE)) < 0.1:
        faults.append(f"{room}: its smoke is hard to see")
    if mean(light(smoky, room, WHOLE_ROOM)) >= DARK * mean(light(lit, room, WHOLE_ROOM)):
        faults.append(f"{room}: it looks lit when it has smoke")

finish(faults)
