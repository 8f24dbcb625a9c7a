"""Takes screenshots of a Tab, and says how bright their pixels are."""

import base64
import functools
import os

# Chromium unpacks the screenshot, since it's far quicker at that than Python. This gives each box's
# width in whole pixels, and its bytes, four to a pixel.
CUT_OUT = """async (png, boxes) => {
  const picture = await createImageBitmap(new Blob([Uint8Array.from(atob(png), c => c.charCodeAt(0))]))
  const canvas = new OffscreenCanvas(picture.width, picture.height).getContext('2d')
  canvas.drawImage(picture, 0, 0)
  return boxes.map(box => {
    const { width, data } = canvas.getImageData(box.x, box.y, box.width, box.height)
    let text = ''
    for (let i = 0; i < data.length; i += 8192) text += String.fromCharCode(...data.subarray(i, i + 8192))
    return [width, btoa(text)]
  })
}"""


class Patch:
    """The part of a screenshot that's in one box. A color is its red, green and blue."""

    def __init__(self, box, width, packed):
        self.left, self.top, self.width = int(box["x"]), int(box["y"]), width
        self.bytes = base64.b64decode(packed)

    def colors(self):
        return list(zip(self.bytes[0::4], self.bytes[1::4], self.bytes[2::4]))

    def color_at(self, x, y):
        """These are measured from the corner of the window."""
        column, row = int(x) - self.left, int(y) - self.top
        start = 4 * (row * self.width + column)
        assert 0 <= column < self.width and 0 <= start < len(self.bytes), f"{x}, {y} is outside the patch"
        return tuple(self.bytes[start : start + 3])


def photograph(tab, boxes, save_as=None):
    """Returns a Patch for each box. The whole screenshot can be saved too, for a person to look at."""
    # What would go on for ever is stopped, and the rest is taken to its end.
    tab.run("() => document.getAnimations().forEach(it => it.cancel())")
    png = tab.send("Page.captureScreenshot")["data"]
    if save_as:
        os.makedirs(os.path.dirname(save_as), exist_ok=True)
        with open(save_as, "wb") as file:
            file.write(base64.b64decode(png))
    return [Patch(box, *cut) for box, cut in zip(boxes, tab.run(CUT_OUT, png, boxes))]


@functools.cache
def luminance(color):
    """How much light it gives, from 0 to 1, as WCAG has it. Both measures below come from this."""
    red, green, blue = (byte / 3294 if byte <= 10 else ((byte / 255 + 0.055) / 1.055) ** 2.4 for byte in color)
    return 0.2126 * red + 0.7152 * green + 0.0722 * blue


def brightness(color):
    """The gray, from 0 to 255, that gives as much light. Equal steps of it look about equal."""
    light = luminance(color)
    return light * 3294 if light <= 10 / 3294 else 255 * (1.055 * light ** (1 / 2.4) - 0.055)


def contrast(one, other):
    """WCAG's ratio between two colors, from 1 to 21."""
    darker, lighter = sorted([luminance(one), luminance(other)])
    return (lighter + 0.05) / (darker + 0.05)
