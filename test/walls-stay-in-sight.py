#!/usr/bin/env python3
"""The player has to tell a bulkhead from a doorway without zooming in, wherever the outline is."""

from support.game import THE_NINE, press, tick_at
from support.pixels import brightness
from support.report import finish
from support.ship import ROOM_WIDTH, Photo, facts, open_ship, usual

# These are from the middle of a room, in the ship's units.
FORWARD_WALL = 80
WHOLE_HEIGHT = range(-45, 46, 2)
TOP_OF_DOORWAY = range(-10, 18, 2)

RED = (255, 90, 60)


def is_gray(color):
    return max(color) - min(color) < 35


def are_alike(one, other):
    return all(abs(a - b) < 35 for a, b in zip(one, other))


def looks_like_bulkhead(photo, aft, fore):
    """It's steel from floor to ceiling, and stands out from the rooms on both sides."""
    for side in [-2, 2]:
        colors = [photo.color(aft, FORWARD_WALL + side, y) for y in WHOLE_HEIGHT]
        if not all(map(is_gray, colors)):
            return False

    stripes = [
        brightness(usual([photo.color(aft, FORWARD_WALL + side, y) for y in WHOLE_HEIGHT]))
        for side in range(-6, 7)
    ]
    rooms = [brightness(photo.back_wall(room)) for room in [aft, fore]]
    return all(any(abs(stripe - room) > 60 for stripe in stripes) for room in rooms)


def looks_like_door(photo, aft, fore):
    """Each room's back wall runs right up to the other's, with nothing drawn between them."""
    for room, side in [(aft, -2.5), (fore, 2.5)]:
        colors = [photo.color(aft, FORWARD_WALL + side, y) for y in TOP_OF_DOORWAY]
        if not are_alike(usual(colors), photo.back_wall(room)):
            return False
    return True


LOOKS = {"bulkhead": looks_like_bulkhead, "door": looks_like_door}


def is_outlined(photo, frame):
    """The outline passes above and below it, and down both of its sides at each floor."""
    middle = (frame - 1) * ROOM_WIDTH
    sides = [(side, floor) for side in [-80, 80] for floor in [-55, 55, 165]]
    points = [(0, -259), (0, 287), *sides]
    return all(are_alike(photo.color("Rudder room", middle + x, y), RED) for x, y in points)


his_frames, walls = facts()["his_frame_by_tick"], facts()["walls"]
assert len(walls) == 28

# He goes from frame 4 to frame 5 in the first two, and the rest have each of his other frames.
ticks = [tick_at("16:40"), tick_at("16:45")] + [his_frames.index(frame) for frame in [2, 3, 6, 7, 8, 9]]
assert [his_frames[tick] for tick in ticks[:2]] == [4, 5]

# A chosen room has an outline too, so one is chosen on each side of each bulkhead.
chosen = ["Wireless room"] + 2 * ["Second class", "Rose cabin", "Cargo hold", "Mail room"]

faults = []
with open_ship({"inspected": THE_NINE}) as tab:
    for tick, room in zip(ticks, chosen):
        press(tab, room)
        photo = Photo(tab, tick, f"outline-{tick}")
        assert tab.texts(".frame-number.allowed") == [str(his_frames[tick])]
        if [frame for frame in range(1, 11) if is_outlined(photo, frame)] != [his_frames[tick]]:
            faults.append(f"{photo.file}: the outline isn't round just his frame")

        for aft, fore, kind in walls:
            if not LOOKS[kind](photo, aft, fore):
                faults.append(f"{photo.file}: the {kind} between {aft} and {fore} doesn't look like one")

finish(faults)
