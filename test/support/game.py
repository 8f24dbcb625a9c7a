"""Plays the game in a Tab."""

import json

# These leave one frame on voyage 77.
THE_NINE = "promenade fore_catwalk rudder_room pantry engine_room tail_winch galley mooring_room wireless_room".split()

# Each of these opens a sheet or a question over the page.
DIALOG_BUTTONS = ["Notebook", "Manifest", "How to play", "Ask the cat"]


def tick_at(time):
    hours, minutes = map(int, time.split(":"))
    return (hours - 6) % 24 * 12 + minutes // 5


def open_search(tab, voyage, search):
    """Opens a voyage that has this search saved, with the clock stopped."""
    tab.visit("/icon.svg")
    tab.run("(key, text) => localStorage.setItem(key, text)", f"search/{voyage}", json.dumps(search))
    tab.visit(f"/?voyage={voyage}")
    press(tab, "Five minutes later")
    tab.wait_for("[aria-label=Play]")


def press(tab, label):
    """Presses the button, or chooses the room, that has this label."""
    tab.click(f'[aria-label="{label}"]')


def wind_to(tab, tick):
    wind = """tick => {
      const slider = document.querySelector('[aria-label="Wind the clock"]')
      slider.value = tick
      slider.dispatchEvent(new Event('input', { bubbles: true }))
    }"""
    tab.run(wind, tick)
    tab.wait_for(f"[aria-valuetext='{(tick // 12 + 6) % 24:02}:{tick % 12 * 5:02}']")
