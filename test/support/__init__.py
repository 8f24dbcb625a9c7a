"""The one kit that the scripts in test/ share. A script is for what a page test can't do, such as
reading pixels, forcing colors or trying a thousand widths. `stet test --scripts` runs them all.

A new script opens the built page with `chromium.open_tab`, plays it with `game`, and ends with
`report.finish`. If it needs pixels, it gets them from `pixels.photograph`. Two modules are built on
that: `ship` finds a place in a room, and `looks` says how plain a word or a sign is.
"""
