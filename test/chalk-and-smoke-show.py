#!/usr/bin/env python3
"""Chalk has to be plain to see in lit rooms and dark ones, and a faint mark has to be fainter.
Smoke has to show too, without making its room look lit."""

from statistics import mean

from support.photos import brightness, finish, take_photos

# These are from the middle of a room, in the ship's units.
CHALK = [(x, y) for x in range(-72, -31, 2) for y in range(-30, 11, 2)]
SMOKE = [(x, y) for x in range(30, 65, 2) for y in range(-2, 51, 2)]
WHOLE_ROOM = [(x, y) for x in range(-74, 75, 2) for y in range(-48, 49, 2)]

# As in empty-rooms-look-dark.py.
DARK = 0.7


def light(photo, room, points):
    return [brightness(photo.color(room, x, y)) for x, y in points]


def changes(before, after, room, points):
    return [abs(a - b) for a, b in zip(light(before, room, points), light(after, room, points))]


def share_over(level, amounts):
    return mean(amount > level for amount in amounts)


faults = []
bare, crossed, faint, dark_ring, lit_ring = take_photos("chalk")
assert bare.is_empty["Galley"] and not bare.is_empty["Washroom"]

marked = [(crossed, room) for room in bare.is_empty] + [(dark_ring, "Galley"), (lit_ring, "Washroom")]
for photo, room in marked:
    if share_over(60, changes(bare, photo, room, CHALK)) < 0.2:
        faults.append(f"{photo.file}: the mark in {room} is hard to see")

for room in bare.is_empty:
    strength = sum(changes(bare, faint, room, CHALK)) / sum(changes(bare, crossed, room, CHALK))
    if not 0.3 < strength < 0.6:
        faults.append(f"{room}: a faint mark is {strength:.0%} as strong as a fresh one")

lit, smoky, dark = take_photos("smoke")
for room in ["Music room", "Sail loft"]:
    assert [photo.is_empty[room] for photo in [lit, smoky, dark]] == [False, True, True]
    if share_over(60, changes(dark, smoky, room, SMOKE)) < 0.1:
        faults.append(f"{room}: its smoke is hard to see")
    if mean(light(smoky, room, WHOLE_ROOM)) >= DARK * mean(light(lit, room, WHOLE_ROOM)):
        faults.append(f"{room}: it looks lit when it has smoke")

finish(faults)
