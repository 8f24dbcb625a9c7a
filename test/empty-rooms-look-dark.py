#!/usr/bin/env python3
"""The hunt for his deck rests on the lamps. As the browser draws it, each room has to be clearly
darker whenever it's empty than whenever someone is in it."""

from support.photos import brightness, finish, take_photos

# An empty room may have at most this share of its brightness when lit.
DARK = 0.7


def light_in(photo, room):
    return brightness(photo.back_wall(room))


photos = take_photos("lamps")
workshop = [(photo.time, photo.is_empty["Workshop"]) for photo in photos[:2]]
assert workshop == [("16:50", True), ("20:00", False)], workshop

faults = []
for room in photos[0].is_empty:
    empty = [light_in(photo, room) for photo in photos if photo.is_empty[room]]
    occupied = [light_in(photo, room) for photo in photos if not photo.is_empty[room]]
    if max(empty) >= DARK * min(occupied):
        faults.append(f"{room}: brightness {max(empty):.0f} empty, and {min(occupied):.0f} occupied")

finish(faults)
