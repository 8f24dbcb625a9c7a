# Reviews

The bugs below have since been fixed, and the owner has settled the questions. README.md says what holds today.

## 2027-01-09, at 6b75dd8

One bug, which needs full storage and two tabs. Nothing was found wrong in ordinary play.

### Bug: a link that couldn't be saved rubs out another tab's saved chalk, and doesn't ask

**Input,** on voyage 77:

1. In one browser, inspect the Promenade and copy the link.
2. In another, with no search saved, fill the site's local storage, and open the link in tab A. It shows "1 inspected", and warns that it isn't saving.
3. Free some storage. In tab B, open `?voyage=77` and ring the Galley at 15:00. The ring is saved.
4. In tab A, wind to 15:00, and inspect the Pantry. Reload tab B.

**The right answer:** the Galley keeps its ring, or the page asks first. README.md says "If all that the link lacks is some chalk, the page asks first", and that a link which couldn't be saved "is like any such move". If tab A inspects the Promenade by hand in step 2, the ring is kept.

**What it did:** tab A never showed the ring, and asked nothing. Its next move erased the ring from the saved search, so it was gone in both tabs, for good.

### For the owner to decide

Each of these was seen, and follows the ticket or README.md.

- **A friend's finished link ends your own search for good, with no warning.** Inspect the Promenade on voyage 77, and open a link from someone who did that too and then lost. You get "He got away", no stars and all the answers, and Back doesn't undo it. If you had chalk, the page asks only "Replace your chalk?", and doesn't say that the search will end. Should it ask before a link ends a search that's under way?
- **A link that couldn't be saved can be dropped without a word.** In the bug above, use a link that has spent a key, and have tab B inspect the Galley. Tab A goes from two keys back to three, and loses the link's inspection. It says only that it isn't saving, as it did before. Should it say that the link was dropped?
- **One stray inspection shuts a link out.** If the phone has inspected the Bridge and the laptop hasn't, the phone keeps its own search and says so. It can go on from the laptop's only in a private window, or once the laptop has inspected the Bridge too. Is that acceptable?
- **Opening an old link again brings back chalk that you've since rubbed out,** with no question, if you've made no other move.

### What was tried

All of it was on the release build in Chromium, and none on a real phone or in another browser.

- About 500 random steps on 11 voyages, over two browsers with two tabs each: inspections, lockers, chalk, and old and new links. Every link, save, key count and question agreed with a separate model.
- The longest link (voyage 661, every room crossed in every spell, and the cat). It opened in under two seconds, and copied back the same.
- Links that were cut, escaped, added to or opened in a background tab. Also 17 hand-made ones with a good checksum, such as four keys, a wrong catch, an early cat and a ring on a cross. None brought in an impossible search.
- The same link twice, an ended search with its moves in another order, and Back, Forward, a reload and another tab's move while the chalk question was open.
- Copying over plain http, and with the clipboard's permission denied. "Copied" showed just when the link was on the clipboard. The link on show was in sight in four phone-sized windows.
- Storage that was blocked or full, double clicks, held keys, shortcuts with the notebook open, going from voyage 999 to 1, and the ship's height under each line of a search's advice at 1440×900.

## 2027-01-09, a second review, at 100e2b1

This one left links and storage to the review above, whose bug is still open. It looked at the puzzle itself, the clock, the camera, the replay, and other screens. It found two bugs, both in how the page is shown, and none in the game's rules or sums.

### Bug: with high contrast on, spent keys look unspent, and the clock has no red marks

**Input:** turn on forced colors, as Windows' contrast themes do (in Chromium's tools, emulate `forced-colors: active`). On voyage 77, open the Library's locker and the Galley's at 16:50.

**The right answer:** one key shows as left, since the next wrong locker ends the search for good. The clock shows its marks, since the help and README.md say that he moves at them, and that they cut the day into spells.

**What it did:** it showed three keys, all alike, just as before any was spent. Only a screen reader is told "1 key left". The clock's strip was blank, with none of its marks. Both happened in a light theme and a dark one. In the light one, the diary's current line was also white on pale yellow, and could hardly be read.

### Bug (small): the clock's hours overlap, and the top bar doesn't fit, at about 800 pixels wide

**Input:** open voyage 961, and make ten inspections, on a touch screen of each size below. These are common tablets held upright, and phones on their sides.

**The right answer:** the hours can be read, and every button is on the screen, as at 390 and 1440 pixels wide.

**What it did:**

- At 800×360, 810×1080, 820×1180 and 844×390, the hours under the clock ran into each other, as "06:0009:0012:00…", by up to 7 pixels. They did with a mouse at 800×900 too. That needs no inspections.
- At 768×1024, "New voyage" was off the right edge, but for 6 of its 43 pixels, and the whole page scrolled sideways.

These widths depend on the fonts, so they may differ a little on a real device.

### For the owner to decide

Each of these was seen, and none breaks a stated rule.

- **On a phone, one stray tap costs two stars for good.** At 390×844, "Ask the cat" is an icon with no words, 8 pixels from "His next move", which is tapped again and again just when the cat becomes available. It asks nothing, and only the help gives its price, since a finger gets no hint. Should it ask first?
- **An address with a bad voyage opens another puzzle, and doesn't say so.** `?voyage=77.` and `?voyage=77)`, as a message might leave them, opened the voyage last played, and rewrote the address. So did `?voyage=1000`. Two friends could compare chalk on different ships. Should the page say so, as it does for a link that can't be read?
- **"Follow him" doesn't follow while the replay is paused.** On voyage 77, catch him, pause the replay as it starts, and wind to 18:00. The box is ticked, but the camera stays on the Observatory, and he's out of sight in the Cargo hold. Should winding bring the camera along?

### What was tried

All of it was on the release build in Chromium. Touch, the screen sizes and forced colors were emulated.

- A separate solver played 34 voyages from what the page draws: its walls, ladders, lamps, tags and frames. It won four stars on each with no guessing. At all 288 times of day, the diagram's sum, the leftover, the tilt, the dark rooms and the smoke agreed with it. So did his room, his steps and the diary once he was revealed.
- All 999 voyages in a row, in one tab. The slowest took 0.2 seconds to show, and the page held under 6 MB of script memory at the end. At about six presses of "New voyage" a second, the address lags and Back skips some voyages, but the address catches up.
- About 2,100 random clicks, taps, keys, drags, resizes, Backs and Forwards, through 40 endings. Nothing panicked, he never showed during a search, and the replay's speed never carried into one.
- A whole replay, winding it while paused, and leaving it for the next voyage and coming back.
- The clock's slider by mouse, finger and keys, dragged off its strip and back to where it began. Shortcuts after the focused button was disabled. Tab through all 32 rooms while zoomed in, a pinch, the manifest's sorting, and a double tap on one of its names.
- Fifteen windows from 320×568 to 3440×900, with a crowded card and an ending. Every button could be reached, and he was in sight at the reveal. Also dark mode, and eleven odd addresses.
