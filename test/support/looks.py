"""Measures how plain things are to see, from the pixels of a Tab's screenshots."""

from .pixels import contrast, luminance, photograph

# These are the pieces of text that match, or are in something that does, and that nothing covers.
WORDS = """selector => {
  const walker = document.createTreeWalker(document.body, NodeFilter.SHOW_TEXT), found = []
  while (walker.nextNode()) {
    const text = walker.currentNode, parent = text.parentElement, range = new Range()
    range.selectNode(text)
    const box = range.getClientRects()[0]
    if (!box || !/\\w/.test(text.data) || !parent.closest(selector)) continue
    const covers = [1, box.height - 1].map(down => document.elementFromPoint(box.x + box.width / 2, box.y + down))
    if (covers.every(cover => cover == parent)) found.push({ words: text.data.trim(), ...box.toJSON() })
  }
  return found
}"""

# This takes a class or an attribute from each match, and leaves a function that gives it back.
STRIP = """(selector, name) => {
  const matches = [...document.querySelectorAll(selector)]
  const attribute = matches[0].hasAttribute(name) ? name : 'class'
  const had = matches.map(it => it.getAttribute(attribute))
  matches.forEach(it => (attribute == name ? it.removeAttribute(name) : it.classList.remove(name)))
  window.restore = () => matches.forEach((it, i) => it.setAttribute(attribute, had[i]))
}"""


def set_theme(tab, theme):
    """The theme is "ordinary", or else "light" or "dark", in which colors are forced."""
    features = {
        "forced-colors": "none" if theme == "ordinary" else "active",
        "prefers-color-scheme": "dark" if theme == "dark" else "light",
    }
    tab.send("Emulation.setEmulatedMedia", features=[{"name": n, "value": v} for n, v in features.items()])


def legibility(tab, selector):
    """Each piece of text there, with the contrast between its darkest pixel and its lightest."""
    pieces = tab.run(WORDS, selector)
    shades = [sorted(set(patch.colors()), key=luminance) for patch in photograph(tab, pieces)]
    return [(piece["words"], contrast(own[0], own[-1])) for piece, own in zip(pieces, shades)]


def plainness(tab, selector, name):
    """How much each match changes if it loses this class or attribute: the sum of each pixel's
    contrast with what it was, less 1."""
    boxes = tab.boxes(selector)
    shots = [patch.colors() for patch in photograph(tab, boxes)]
    tab.run(STRIP, selector, name)
    bare_shots = [patch.colors() for patch in photograph(tab, boxes)]
    tab.run("() => restore()")
    return [sum(contrast(a, b) - 1 for a, b in zip(*pair)) for pair in zip(shots, bare_shots)]
