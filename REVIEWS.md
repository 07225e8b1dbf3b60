# Reviews

## 2027-01-09, of bebca88

The built page was played in Chromium with real mouse, touch and key events, in windows from 320×568 to 1920×950. Points are (across, up) in cells, and each case starts in a fresh browser.

### Bugs, worst first

**1. A double click or tap on a button can spend a chase's post, for good.**

The two presses here are at one spot, about 150 ms apart.

| Window | Steps, from `?chase=1` | What the page did |
|-|-|-|
| 1280×800 or 1920×950, mouse | Place a post at (1,4), press Chase, and double-click the middle of Keep playing. At 1280×800, New storm in place of Chase does the same. | A second post stands at (19,6), with 4 left. |
| 667×375, touch | The same, with a double tap. | A second post stands at (12,13). |
| 390×844, touch | Place a post at (1,4), press Chase, and double-tap near the right end of Leave it. | The new chase opens with a post at (18,3), and 5 left. |
| 1366×650, mouse | Place a post at (1,4), draw (11,11)–(8,8) and flash. Without scrolling, double-click the upper part of Next storm. | The Squall opens with a post at (18,0), and 4 left. |
| 568×320, touch | The same, but scroll Next storm to the middle of the window, and double-tap near its right end. | The Squall opens with a post at (20,6), and 4 left. |

The button should do its job, and no post should be placed, so that 5 are left, or 6 in the new chase. The player never aimed at the sky, a chase has no take-back, and a reload keeps the post. README.md rules the same accident out for Take back. A single storm is hit too: at `?storm=spark-1` and 1280×800, a post at (1,4), New storm and a double click on Keep playing put a post at (19,5).

**2. A long swipe off the edge of the sky counts as a click, and spends a post.**

At `?chase=1` and 390×844, put a finger on (10,14) and swipe 120 px straight up, as if to scroll. Then swipe 250 px straight down from (1,0). Or at 1280×800, press the mouse on (20,5), and slide 400 px to the right before letting go.

No post should be placed. README.md says that a press is a click only "until it has moved half a cell", and these move seven cells or more. A swipe down from (19,5) rightly does nothing.

Each placed a post where it began. The two swipes left the chase with 4.

**3. Back brings back a round that was given up, and undoes its take-back or its flash.**

At `?storm=spark-1`, place posts at (1,4) and (19,2). In the same tab open `?storm=spark-2`, and then `?storm=spark-1`. Press Take back, New storm and Leave it, and go Back twice. This takes Chromium's real Back, which keeps the first page alive.

Spark-1 should start afresh, as it does from a link, and as a chase does after Back. README.md says that a round lasts until it's given up, and that a used take-back stays used "even after a reload, a link or Back".

Both posts were there again, and B's card had Take back. A reload then emptied the round. Likewise, if the third page flashes and goes on by Another Spark, Back shows the round unflashed, with its post and its sketch. Flashing it again rightly doesn't count.

**4. A double tap on Take back can leave the focus on See the flash.**

At `?storm=spark-1` and 667×375 with touch, place posts at (1,4) and (19,2), and draw (11,11)–(8,8). Scroll Take back to the middle or the foot of the window, double-tap it, and press Enter.

The focus should be on the sky, where Enter does nothing, as README.md and the ticket say.

It was on See the flash, so Enter ended the round at 29. With a mouse at 700×600 and the button at the foot of the window, it was on post A's All arcs, and Enter cleared A's arcs. Few players will meet this, since it takes both a pointer and a key.

### For the owner to decide

- **A misplaced post in a chase has no cure.** README.md asks about this, and bugs 1 and 2 make it matter more.
- **Bests can be scouted.** Place three posts at `?chase=1`, give it up, reopen it and finish with none, and the best chase is "70, 0 posts". README.md names that for chases. A single storm allows it too: given up and reopened, it has all its posts and a new take-back, and still sets a best.
- **Full storage loses moves and bests.** The page warns that it couldn't save, but a reload then returns a chase's spent post, or drops a best that was shown. README.md names this.
- **A blind scribble can beat an honest start.** 300 random lines scored 40 at `?storm=tempest-9999`, which the page calls "You caught part of it". One exact stretch of `tempest-1` scores 10. Both follow README.md's formula.

### Tried, with nothing found

- The ticket's first case, the sound stopping at a take-back, and a second Enter after Take back or Next storm with the mouse at rest over the sky.
- Scores and glowing kinks at each level, and when the sound starts at two posts, against separate calculations. The sound was measured, and not heard.
- A whole chase and its summary through a reload, two tabs that flash one storm, and thirteen odd or extreme addresses.
- A sketch of 300 lines, which still draws, scores and reloads in under a second.
- 880 random presses, strokes, keys and reloads, with no panic and nothing lost at a reload.
