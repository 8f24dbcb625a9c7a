#!/usr/bin/env python3
"""At every width from 320 to 1440 pixels, by touch or mouse, the clock's hours have to stand apart,
every button has to fit, and the page mustn't scroll sideways."""

from collections import defaultdict

from support.chromium import open_tab
from support.game import DIALOG_BUTTONS, THE_NINE, open_search, press
from support.report import finish

FAULTS = """() => {
  const all = selector => [...document.querySelectorAll(selector)].filter(it => it.checkVisibility())
  const box = it => it.getBoundingClientRect()
  const name = it => it.ariaLabel || it.textContent.replace(/^[\\d:]+ .*/, 'a line of the diary')
  const page = document.documentElement, found = []
  if (page.scrollWidth > page.clientWidth) found.push('the page scrolls sideways')

  const hours = all('.hour').map(box), strip = box(all('.day-strip')[0])
  if (hours.length < 4) found.push('there are too few hours')
  if (hours.some((hour, i) => hour.right + 4 > (hours[i + 1]?.left ?? strip.right + 4))) {
    found.push("the hours don't stand apart")
  }

  // On a phone the manifest's table scrolls within its sheet, and its headings go with it.
  for (const button of all('button:not(.manifest th *)')) {
    const own = box(button), panel = box(button.closest('dialog, .masthead, section'))
    const is_cut = own.left < Math.max(panel.left, 0) || own.right > Math.min(panel.right, page.clientWidth)
    if (is_cut || button.scrollWidth > button.clientWidth) found.push(`“${name(button)}” doesn't fit`)
  }

  const parts = all('.masthead :is(h1, .score > *, button), .timeline > *').map(box)
  const overlap = (a, b) => a.left < b.right && b.left < a.right && a.top < b.bottom && b.top < a.bottom
  if (parts.some((part, i) => parts.slice(0, i).some(other => overlap(part, other)))) {
    found.push('parts of a bar overlap')
  }
  return found
}"""

# Voyage 961 has a long number and a par of two digits, so this makes for the widest top bar.
TEN = THE_NINE + ["bridge"]
MISSES = [{"room": "rudder_room", "tick": tick} for tick in range(3)]

widths_by_fault = defaultdict(list)


def sweep(tab, scene, widths):
    for width in widths:
        tab.resize(width, 800)
        for fault in set(tab.run(FAULTS)):
            widths_by_fault[f"{scene}, {fault}"].append(width)


for pointer in ["touch", "mouse"]:
    with open_tab() as tab:
        tab.send("Emulation.setTouchEmulationEnabled", enabled=pointer == "touch")
        open_search(tab, 961, {"inspected": TEN})
        assert tab.run("() => matchMedia('(pointer: coarse)').matches") == (pointer == "touch")
        tab.click(".weight[data-room=observatory]")
        sweep(tab, f"by {pointer}, during a search", range(320, 1441))

        # The bars are the same in the rest, so a few widths do for their own buttons.
        for button in DIALOG_BUTTONS:
            open_search(tab, 77, {"inspected": THE_NINE})
            press(tab, button)
            tab.wait_for("dialog[open]")
            sweep(tab, f"by {pointer}, in “{button}”", [320, 390, 760, 1100])

        open_search(tab, 961, {"inspected": TEN, "misses": MISSES})
        tab.wait_for(".outcome")
        sweep(tab, f"by {pointer}, after the search", range(320, 1441, 20))

finish([f"{fault} at {len(at)} widths, from {at[0]} to {at[-1]}" for fault, at in widths_by_fault.items()])
