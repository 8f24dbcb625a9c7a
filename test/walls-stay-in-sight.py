#!/usr/bin/env python3
"""The player has to tell a bulkhead from a doorway without zooming in, wherever the outline is."""

from support.photos import ROOM_WIDTH, brightness, finish, take_photos, usual

# These are from the middle of a room, in the ship's units.
FORWARD_WALL = 80
WHOLE_HEIGHT = range(-45, 46, 2)
TOP_OF_DOORWAY = range(-10, 18, 2)

RED = (255, 90, 60)


def is_gray(color):
    return max(color) - min(color) < 35


def are_alike(one, other):
    return all(abs(a - b) < 35 for a, b in zip(one, other))


def looks_like_bulkhead(photo, aft, fore):
    """It's steel from floor to ceiling, and stands out from the rooms on both sides."""
    for side in [-2, 2]:
        colors = [photo.color(aft, FORWARD_WALL + side, y) for y in WHOLE_HEIGHT]
        if not all(map(is_gray, colors)):
            return False

    stripes = [
        brightness(usual([photo.color(aft, FORWARD_WALL + side, y) for y in WHOLE_HEIGHT]))
        for side in range(-6, 7)
    ]
    rooms = [brightness(photo.back_wall(room)) for room in [aft, fore]]
    return all(any(abs(stripe - room) > 60 for stripe in stripes) for room in rooms)


def looks_like_door(photo, aft, fore):
    """Each room's back wall runs right up to the other's, with nothing drawn between them."""
    for room, side in [(aft, -2.5), (fore, 2.5)]:
        colors = [photo.color(aft, FORWARD_WALL + side, y) for y in TOP_OF_DOORWAY]
        if not are_alike(usual(colors), photo.back_wall(room)):
            return False
    return True


LOOKS = {"bulkhead": looks_like_bulkhead, "door": looks_like_door}


def is_outlined(photo, frame):
    """The outline passes above and below it, and down both of its sides at each floor."""
    middle = (frame - 1) * ROOM_WIDTH
    sides = [(side, floor) for side in [-80, 80] for floor in [-55, 55, 165]]
    points = [(0, -259), (0, 287), *sides]
    return all(are_alike(photo.color("Rudder room", middle + x, y), RED) for x, y in points)


photos = take_photos("outlines")
steps = [(photo.time, photo.allowed_frames) for photo in photos[:2]]
assert steps == [("16:40", [4]), ("16:45", [5])], steps

faults = []
for photo in photos:
    if [frame for frame in range(1, 11) if is_outlined(photo, frame)] != photo.allowed_frames:
        faults.append(f"{photo.file}: the outline isn't round just his frame")

    assert len(photo.walls) == 28
    for aft, fore, kind in photo.walls:
        if not LOOKS[kind](photo, aft, fore):
            faults.append(f"{photo.file}: the {kind} between {aft} and {fore} doesn't look like one")

finish(faults)
