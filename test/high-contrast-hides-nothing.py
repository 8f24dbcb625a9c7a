#!/usr/bin/env python3
"""With colors forced, as by a light or a dark contrast theme, all that the player relies on has to
be about as plain to see and read as it is in ordinary colors."""

from support.chromium import open_tab
from support.game import DIALOG_BUTTONS, THE_NINE, open_search, press
from support.looks import legibility, plainness, set_theme
from support.report import finish

# This is the contrast that WCAG asks of text.
LEGIBLE = 4.5

# A sign has to keep this share of its plainness.
PLAIN = 0.5

# On voyage 77, tick 130 is 16:50, when he's in the cargo hold.
MISSES = [{"room": "library", "tick": 130}, {"room": "galley", "tick": 130}]
LAST_KEY = {"misses": MISSES, "inspected": THE_NINE}
CAUGHT = {**LAST_KEY, "capture": {"room": "cargo_hold", "tick": 130}}

faults = []


def compare(tab, signs=(), words="body"):
    """Reads all of the text on show. Each sign is a selector, the class or attribute that draws
    it, and how many of it there are."""

    def measure(theme):
        set_theme(tab, theme)
        return legibility(tab, words), [plainness(tab, selector, name) for selector, name, _ in signs]

    usual_texts, usual_signs = measure("ordinary")
    assert usual_texts, f"{words} has no text"
    for theme in ["light", "dark"]:
        texts, seen_signs = measure(theme)
        for text, contrast in texts:
            if contrast < min([LEGIBLE] + [usual for same, usual in usual_texts if same == text]):
                faults.append(f"{theme}: “{text}” has a contrast of {contrast:.1f}")

        for (selector, _, count), usual, seen in zip(signs, usual_signs, seen_signs):
            assert len(seen) == count and min(usual) > 0, (selector, usual, seen)
            if faint := sum(now < PLAIN * before for before, now in zip(usual, seen)):
                faults.append(f"{theme}: {faint} of {count} of {selector} can hardly be seen")


with open_tab() as tab:
    tab.resize(1440, 900)
    open_search(tab, 77, LAST_KEY)
    tab.click(".weight[data-room=library]")
    press(tab, "Ring: here")
    tab.wait_for(".chalk-ring")
    signs = [
        (".keys .spent", "spent", 2),
        (".red-mark", "red-mark", 32),
        ("button[aria-pressed=true]", "aria-pressed", 2),
        (".station.allowed", "allowed", 1),
        (".weight.inspected", "inspected", 9),
        (".weight.chosen", "chosen", 1),
        (".chalk-ring", "chalk-ring", 1),
    ]
    compare(tab, signs)

    for button in DIALOG_BUTTONS:
        press(tab, button)
        tab.wait_for("dialog[open]")
        compare(tab, words="dialog")
        open_search(tab, 77, LAST_KEY)

    open_search(tab, 77, CAUGHT)
    compare(tab, [("#diary [aria-current]", "aria-current", 1), (".earned", "earned", 2)])

finish(faults)
