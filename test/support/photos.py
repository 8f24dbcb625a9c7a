"""Has site/src/photographing.tests take pictures of the page in Chromium, and reads their pixels."""

import json
import struct
import subprocess
import sys
import zlib
from statistics import median

# As in site/src/scene/layout.stet.
ROOM_WIDTH = 160


def take_photos(function):
    """Returns the Photos that this function of photographing.tests takes."""
    lines = ["import ./photographing", f"photographing.{function}()"]
    command = ["stet", "eval", "site/src/app.stet", "--json", "--for", "8m", *lines]
    report = subprocess.run(command, stdout=subprocess.PIPE, text=True).stdout
    cases = json.loads(report)["lines"][-1]["cases"]
    if [case["ending"] for case in cases] != ["finished"]:
        sys.exit(f"The photos weren't taken:\n{report}")

    # The result is JSON in a quoted Stet string, where a brace is escaped.
    quoted = cases[0]["results"][0].replace("\\{", "{").replace("\\}", "}")
    return [Photo(facts) for facts in json.loads(json.loads(quoted))]


class Photo:
    def __init__(self, facts):
        self.file, self.time = facts["file"], facts["time"]
        self.allowed_frames = [int(frame) for frame in facts["allowed_frames"]]
        self.walls = [(wall["aft"], wall["fore"], wall["kind"]) for wall in facts["walls"]]
        self.is_empty = {room["name"]: room["is_empty"] for room in facts["rooms"]}
        self.rows = read_png(self.file)

        # Points are complex numbers, so one product gives both the ship's scale and her tilt.
        self.middles = {room["name"]: complex(room["x"], room["y"]) for room in facts["rooms"]}
        self.unit = (self.middles["Mooring room"] - self.middles["Rudder room"]) / (9 * ROOM_WIDTH)

    def color(self, room, x, y):
        """The red, green and blue at this many of the ship's units from the middle of a room."""
        point = self.middles[room] + complex(x, y) * self.unit
        start = 3 * int(point.real)
        return tuple(self.rows[int(point.imag)][start : start + 3])

    def back_wall(self, room):
        """Its color just below the ceiling, where no people, furniture or windows get in the way."""
        colors = [self.color(room, x, y) for x in range(-70, 71, 2) for y in range(-48, -31, 2)]
        return usual(colors)


def usual(colors):
    return tuple(median(channel) for channel in zip(*colors))


def brightness(color):
    red, green, blue = color
    return 0.299 * red + 0.587 * green + 0.114 * blue


def finish(faults):
    sys.exit("\n".join(faults) if faults else 0)


def read_png(file):
    """Returns the rows of a screenshot, with three bytes for each pixel."""
    with open(file, "rb") as stream:
        png = stream.read()
    width, height, *layout = struct.unpack(">IIBBBBB", png[16:29])
    assert layout == [8, 2, 0, 0, 0], f"{file} isn't plain 8-bit RGB"

    packed, at = b"", 8
    while at < len(png):
        size, kind = struct.unpack(">I4s", png[at : at + 8])
        if kind == b"IDAT":
            packed += png[at + 8 : at + 8 + size]
        at += size + 12

    lines, length = zlib.decompress(packed), 1 + 3 * width
    rows = [bytes(3 * width)]
    for start in range(0, height * length, length):
        rows.append(unfilter(lines[start], lines[start + 1 : start + length], rows[-1]))
    return rows[1:]


def paeth(left, up, corner):
    return min(left, up, corner, key=lambda near: abs(left + up - corner - near))


# A row of a PNG holds each byte's difference from one of these guesses at it.
GUESSES = [
    lambda left, up, corner: 0,
    lambda left, up, corner: left,
    lambda left, up, corner: up,
    lambda left, up, corner: (left + up) // 2,
    paeth,
]


def unfilter(kind, differences, above):
    row, above, guess = bytearray(3), bytes(3) + above, GUESSES[kind]
    for i, difference in enumerate(differences):
        row.append((difference + guess(row[i], above[i + 3], above[i])) % 256)
    return bytes(row[3:])
