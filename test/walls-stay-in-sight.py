#!/usr/bin/env python3
"""The player has to tell a bulkhead from a doorway without zooming in, wherever the outline is."""

from support.photos import brightness, finish, take_photos, usual

# These are from the middle of a room, in the ship's units.
FORWARD_WALL = 80
WHOLE_HEIGHT = range(-45, 46, 2)
TOP_OF_DOORWAY = range(-10, 18, 2)


def is_gray(color):
    return max(color) - min(color) < 35


def are_alike(one, other):
    return all(abs(a - b) < 35 for a, b in zip(one, other))


def looks_like_bulkhead(photo, aft, fore):
    """It's steel from floor to ceiling, and stands out from the rooms on both sides."""
    for side in [-2, 2]:
        colors = [photo.color(aft, FORWARD_WALL + side, y) for y in WHOLE_HEIGHT]
        if not all(map(is_gray, colors)):
            return False

    stripes = [
        brightness(usual([photo.color(aft, FORWARD_WALL + side, y) for y in WHOLE_HEIGHT]))
        for side in range(-6, 7)
    ]
    rooms = [brightness(photo.back_wall(room)) for room in [aft, fore]]
    return all(any(abs(stripe - room) > 60 for stripe in stripes) for room in rooms)


def looks_like_door(photo, aft, fore):
    """Each room's back wall runs right up to the other's, with nothing drawn between them."""
    for room, side in [(aft, -2.5), (fore, 2.5)]:
        colors = [photo.color(aft, FORWARD_WALL + side, y) for y in TOP_OF_DOORWAY]
        if not are_alike(usual(colors), photo.back_wall(room)):
            return False
    return True


LOOKS = {"bulkhead": looks_like_bulkhead, "door": looks_like_door}
WALLS = [
    ("Second class", "Rose cabin", "bulkhead"),
    ("Cargo hold", "Mail room", "bulkhead"),
    ("Workshop", "Cargo hold", "door"),
]

faults = []
for photo in take_photos("outlines"):
    for aft, fore, kind in WALLS:
        if not LOOKS[kind](photo, aft, fore):
            faults.append(f"{photo.file}: the {kind} between {aft} and {fore} doesn't look like one")

finish(faults)
