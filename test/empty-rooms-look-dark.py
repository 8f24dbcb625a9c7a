#!/usr/bin/env python3
"""The hunt for his deck rests on the lamps. As the browser draws it, each room has to be clearly
darker whenever it's empty than whenever someone is in it."""

from support.game import tick_at
from support.pixels import brightness
from support.report import finish
from support.ship import DARK, Photo, is_empty, open_ship, rooms


def looks_at(tick):
    return {(room, is_empty(room, tick)) for room in rooms()}


def light_in(photo, room):
    return brightness(photo.back_wall(room))


ticks = [tick_at("16:50"), tick_at("20:00")]
assert [is_empty("Workshop", tick) for tick in ticks] == [True, False]

# This adds enough other times to have each room both ways.
while len(seen := set().union(*map(looks_at, ticks))) < 2 * len(rooms()):
    ticks.append(max(range(288), key=lambda tick: len(looks_at(tick) - seen)))
    assert looks_at(ticks[-1]) - seen, "a room is always empty, or never"

with open_ship({}) as tab:
    photos = [Photo(tab, tick, f"lamps-{tick}") for tick in ticks]

faults = []
for room in rooms():
    empty = [light_in(photo, room) for photo in photos if is_empty(room, photo.tick)]
    occupied = [light_in(photo, room) for photo in photos if not is_empty(room, photo.tick)]
    if max(empty) >= DARK * min(occupied):
        faults.append(f"{room}: brightness {max(empty):.0f} empty, and {min(occupied):.0f} occupied")

finish(faults)
