# Reviews

## 2027-01-09, at 6b75dd8

One bug, which needs full storage and two tabs. Nothing was found wrong in ordinary play.

### Bug: a link that couldn't be saved rubs out another tab's saved chalk, and doesn't ask

**Input,** on voyage 77:

1. In one browser, inspect the Promenade and copy the link.
2. In another, with no search saved, fill the site's local storage, and open the link in tab A. It shows "1 inspected", and warns that it isn't saving.
3. Free some storage. In tab B, open `?voyage=77` and ring the Galley at 15:00. The ring is saved.
4. In tab A, wind to 15:00, and inspect the Pantry. Reload tab B.

**The right answer:** the Galley keeps its ring, or the page asks first. README.md says "If all that the link lacks is some chalk, the page asks first", and that a link which couldn't be saved "is like any such move". If tab A inspects the Promenade by hand in step 2, the ring is kept.

**What it did:** tab A never showed the ring, and asked nothing. Its next move erased the ring from the saved search, so it was gone in both tabs, for good.

### For the owner to decide

Each of these was seen, and follows the ticket or README.md.

- **A friend's finished link ends your own search for good, with no warning.** Inspect the Promenade on voyage 77, and open a link from someone who did that too and then lost. You get "He got away", no stars and all the answers, and Back doesn't undo it. If you had chalk, the page asks only "Replace your chalk?", and doesn't say that the search will end. Should it ask before a link ends a search that's under way?
- **A link that couldn't be saved can be dropped without a word.** In the bug above, use a link that has spent a key, and have tab B inspect the Galley. Tab A goes from two keys back to three, and loses the link's inspection. It says only that it isn't saving, as it did before. Should it say that the link was dropped?
- **One stray inspection shuts a link out.** If the phone has inspected the Bridge and the laptop hasn't, the phone keeps its own search and says so. It can go on from the laptop's only in a private window, or once the laptop has inspected the Bridge too. Is that acceptable?
- **Opening an old link again brings back chalk that you've since rubbed out,** with no question, if you've made no other move.

### What was tried

All of it was on the release build in Chromium, and none on a real phone or in another browser.

- About 500 random steps on 11 voyages, over two browsers with two tabs each: inspections, lockers, chalk, and old and new links. Every link, save, key count and question agreed with a separate model.
- The longest link (voyage 661, every room crossed in every spell, and the cat). It opened in under two seconds, and copied back the same.
- Links that were cut, escaped, added to or opened in a background tab. Also 17 hand-made ones with a good checksum, such as four keys, a wrong catch, an early cat and a ring on a cross. None brought in an impossible search.
- The same link twice, an ended search with its moves in another order, and Back, Forward, a reload and another tab's move while the chalk question was open.
- Copying over plain http, and with the clipboard's permission denied. "Copied" showed just when the link was on the clipboard. The link on show was in sight in four phone-sized windows.
- Storage that was blocked or full, double clicks, held keys, shortcuts with the notebook open, going from voyage 999 to 1, and the ship's height under each line of a search's advice at 1440×900.
