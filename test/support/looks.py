"""Measures how plain things are to see, from the pixels of a Tab's screenshots."""

# Chromium reads the pixels, since it's far quicker at that than Python. These are the brightnesses,
# as WCAG has them, of those in each box.
BRIGHTNESSES = """async (png, boxes) => {
  const picture = await createImageBitmap(new Blob([Uint8Array.from(atob(png), c => c.charCodeAt(0))]))
  const canvas = new OffscreenCanvas(picture.width, picture.height).getContext('2d')
  canvas.drawImage(picture, 0, 0)
  const linear = byte => (byte <= 10 ? byte / 3294 : ((byte / 255 + 0.055) / 1.055) ** 2.4)
  return boxes.map(box => {
    const bytes = canvas.getImageData(box.x, box.y, box.width, box.height).data, found = []
    for (let i = 0; i < bytes.length; i += 4) {
      found.push(0.2126 * linear(bytes[i]) + 0.7152 * linear(bytes[i + 1]) + 0.0722 * linear(bytes[i + 2]))
    }
    return found
  })
}"""

# These are the pieces of text that match, or are in something that does, and that nothing covers.
WORDS = """selector => {
  const walker = document.createTreeWalker(document.body, NodeFilter.SHOW_TEXT), found = []
  while (walker.nextNode()) {
    const text = walker.currentNode, parent = text.parentElement, range = new Range()
    range.selectNode(text)
    const box = range.getClientRects()[0]
    if (!box || !/\\w/.test(text.data) || !parent.closest(selector)) continue
    const covers = [1, box.height - 1].map(down => document.elementFromPoint(box.x + box.width / 2, box.y + down))
    if (covers.every(cover => cover == parent)) found.push({ words: text.data.trim(), ...box.toJSON() })
  }
  return found
}"""

BOXES = "selector => [...document.querySelectorAll(selector)].map(it => it.getBoundingClientRect().toJSON())"

# This takes a class or an attribute from each match, and leaves a function that gives it back.
STRIP = """(selector, name) => {
  const matches = [...document.querySelectorAll(selector)]
  const attribute = matches[0].hasAttribute(name) ? name : 'class'
  const had = matches.map(it => it.getAttribute(attribute))
  matches.forEach(it => (attribute == name ? it.removeAttribute(name) : it.classList.remove(name)))
  window.restore = () => matches.forEach((it, i) => it.setAttribute(attribute, had[i]))
}"""


def set_theme(tab, theme):
    """The theme is "ordinary", or else "light" or "dark", in which colors are forced."""
    features = {
        "forced-colors": "none" if theme == "ordinary" else "active",
        "prefers-color-scheme": "dark" if theme == "dark" else "light",
    }
    tab.send("Emulation.setEmulatedMedia", features=[{"name": n, "value": v} for n, v in features.items()])


def photograph(tab, boxes):
    # What would go on for ever is stopped, and the rest is taken to its end.
    tab.run("() => document.getAnimations().forEach(it => it.cancel())")
    return tab.run(BRIGHTNESSES, tab.send("Page.captureScreenshot")["data"], boxes)


def contrast(one, other):
    return (max(one, other) + 0.05) / (min(one, other) + 0.05)


def legibility(tab, selector):
    """Each piece of text there, with the contrast between its darkest pixel and its lightest."""
    pieces = tab.run(WORDS, selector)
    shots = photograph(tab, pieces)
    return [(piece["words"], contrast(min(shot), max(shot))) for piece, shot in zip(pieces, shots)]


def plainness(tab, selector, name):
    """How much each match changes if it loses this class or attribute: the sum of each pixel's
    contrast with what it was, less 1."""
    boxes = tab.run(BOXES, selector)
    shots = photograph(tab, boxes)
    tab.run(STRIP, selector, name)
    bare_shots = photograph(tab, boxes)
    tab.run("() => restore()")
    return [sum(contrast(a, b) - 1 for a, b in zip(*pair)) for pair in zip(shots, bare_shots)]
