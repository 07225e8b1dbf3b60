# Reviews

## 2027-01-09, of bebca88

The built page was played in Chromium with real mouse, touch and key events, in windows from 320×568 to 1920×950. Points are (across, up) in cells, and each case starts in a fresh browser.

### Bugs, worst first

**1. A double click or tap on a button can spend a chase's post, for good.**

The two presses here are at one spot, about 150 ms apart.

| Window | Steps, from `?chase=1` | What the page did |
|-|-|-|
| 1280×800 or 1920×950, mouse | Place a post at (1,4), press Chase, and double-click the middle of Keep playing. At 1280×800, New storm in place of Chase does the same. | A second post stands at (19,6), with 4 left. |
| 667×375, touch | The same, with a double tap. | A second post stands at (12,13). |
| 390×844, touch | Place a post at (1,4), press Chase, and double-tap near the right end of Leave it. | The new chase opens with a post at (18,3), and 5 left. |
| 1366×650, mouse | Place a post at (1,4), draw (11,11)–(8,8) and flash. Without scrolling, double-click the upper part of Next storm. | The Squall opens with a post at (18,0), and 4 left. |
| 568×320, touch | The same, but scroll Next storm to the middle of the window, and double-tap near its right end. | The Squall opens with a post at (20,6), and 4 left. |

The button should do its job, and no post should be placed, so that 5 are left, or 6 in the new chase. The player never aimed at the sky, a chase has no take-back, and a reload keeps the post. README.md rules the same accident out for Take back. A single storm is hit too: at `?storm=spark-1` and 1280×800, a post at (1,4), New storm and a double click on Keep playing put a post at (19,5).

**2. A long swipe off the edge of the sky counts as a click, and spends a post.**

At `?chase=1` and 390×844, put a finger on (10,14) and swipe 120 px straight up, as if to scroll. Then swipe 250 px straight down from (1,0). Or at 1280×800, press the mouse on (20,5), and slide 400 px to the right before letting go.

No post should be placed. README.md says that a press is a click only "until it has moved half a cell", and these move seven cells or more. A swipe down from (19,5) rightly does nothing.

Each placed a post where it began. The two swipes left the chase with 4.

**3. Back brings back a round that was given up, and undoes its take-back or its flash.**

At `?storm=spark-1`, place posts at (1,4) and (19,2). In the same tab open `?storm=spark-2`, and then `?storm=spark-1`. Press Take back, New storm and Leave it, and go Back twice. This takes Chromium's real Back, which keeps the first page alive.

Spark-1 should start afresh, as it does from a link, and as a chase does after Back. README.md says that a round lasts until it's given up, and that a used take-back stays used "even after a reload, a link or Back".

Both posts were there again, and B's card had Take back. A reload then emptied the round. Likewise, if the third page flashes and goes on by Another Spark, Back shows the round unflashed, with its post and its sketch. Flashing it again rightly doesn't count.

**4. A double tap on Take back can leave the focus on See the flash.**

At `?storm=spark-1` and 667×375 with touch, place posts at (1,4) and (19,2), and draw (11,11)–(8,8). Scroll Take back to the middle or the foot of the window, double-tap it, and press Enter.

The focus should be on the sky, where Enter does nothing, as README.md and the ticket say.

It was on See the flash, so Enter ended the round at 29. With a mouse at 700×600 and the button at the foot of the window, it was on post A's All arcs, and Enter cleared A's arcs. Few players will meet this, since it takes both a pointer and a key.

### For the owner to decide

- **A misplaced post in a chase has no cure.** README.md asks about this, and bugs 1 and 2 make it matter more.
- **Bests can be scouted.** Place three posts at `?chase=1`, give it up, reopen it and finish with none, and the best chase is "70, 0 posts". README.md names that for chases. A single storm allows it too: given up and reopened, it has all its posts and a new take-back, and still sets a best.
- **Full storage loses moves and bests.** The page warns that it couldn't save, but a reload then returns a chase's spent post, or drops a best that was shown. README.md names this.
- **A blind scribble can beat an honest start.** 300 random lines scored 40 at `?storm=tempest-9999`, which the page calls "You caught part of it". One exact stretch of `tempest-1` scores 10. Both follow README.md's formula.

### Tried, with nothing found

- The ticket's first case, the sound stopping at a take-back, and a second Enter after Take back or Next storm with the mouse at rest over the sky.
- Scores and glowing kinks at each level, and when the sound starts at two posts, against separate calculations. The sound was measured, and not heard.
- A whole chase and its summary through a reload, two tabs that flash one storm, and thirteen odd or extreme addresses.
- A sketch of 300 lines, which still draws, scores and reloads in under a second.
- 880 random presses, strokes, keys and reloads, with no panic and nothing lost at a reload.

## 2027-01-09, a second review, of 56e0481

The code is the same as above, so those four bugs stand, and these are numbered on from them. The released page was played in Chromium with real mouse, touch and key events. Each case starts in a fresh browser.

### Bugs, worst first

**5. On a phone, a double tap on the sky can spend two posts.**

At `?chase=1` with touch, scroll to the end of the three lessons, with the sky still in sight. Then tap twice at one spot, about 150 ms apart.

| Window | Where the finger is | What the page did |
|-|-|-|
| 390×664 | (1,4) | Posts stand at (1,4) and (1,9), with 4 left. |
| 360×640 | (1,4) | Posts stand at (1,4) and (1,6), with 4 left. |
| 390×844 | (1,1) | Posts stand at (1,1) and (1,13), with 4 left. |
| 390×844 or 820×1180, scrolled only 120 px | (1,4) | Posts stand at (1,4) and (1,7). |

There should be one post, with 5 left, as there is when the page hasn't been scrolled. The player aimed at one place, a chase has no take-back, and a reload keeps both posts.

The sky jumped down by 37 to 204 px as the first post was placed, so the second tap met another point. Unlike bug 1, no button is pressed. A single storm is hit too: at `?storm=spark-1` and 390×664, the posts are at (1,4) and (1,6).

**6. A click on the middle of a clap's dot can select the next clap.**

At `?storm=tempest-3`, in a window of 850×700 with a mouse or 320×568 with touch, place a post at (1,4). Press the very middle of its fifth dot, which is the clap at 2.04 s.

That clap should be selected. The coach says that "each dot over a trace is a clap, and draws an arc at its distance", and README.md that a clap's button selects it.

The clap at 2.11 s was selected, and its arc drawn at 725 m in place of 699 m. On `tempest-1` to `tempest-3`, with posts at (1,4), (19,2) and (12,13), this happened to 4 of 99 dots in each of those windows. It happened to none at 360, 390 or 1024 px wide. Earlier clap and Later clap are a way round it.

**7. After Back, a line that was begun in one storm is finished in the next.**

At `?chase=1`, draw (11,11)–(8,8), and click (9,3) to begin another line. In the same tab open `?storm=squall-5`, and then `?chase=1`. Flash, press Next storm, and go Back twice, by Chromium's real Back. The page rightly shows the empty Squall. Click (12,11).

That should only begin a line, since it's the first click in the Squall.

It drew (9,3)–(12,11) in the Squall's sketch. Few players will meet this, and the line can be erased.

### For the owner to decide

- **Trying to pinch the sky makes a move.** It doesn't zoom, and the first finger counts as if it were alone. At `?chase=1` and 390×844, a finger held on (1,4) while another spreads from (6,8) spends a post. Two that spread from (9,5) and (11,7) draw (9,5)–(6,2). With points 17 px apart, players may well try it.
- **The keyboard's eraser can't reach every stretch.** Draw (8,11)–(9,9)–(10,7)–(8,6). None of the cloud's 156 points picks the middle stretch, so a good neighbor has to be erased first, and drawn again.
- **A light high-contrast theme turns the rain white.** With forced colors, as Chromium imitates them, the grid points and arcs in the lowest three rows are hard to see.

### Tried, with nothing found

- Rounds, a chase and bests that were saved by three earlier builds (7e11d1e, 03eeaee and 77aa79e), and then reloaded in this one.
- Three perfect chases in one browser, on 6, 3 and 6 posts, with a free post after each flash. The best is 400, with 3 posts.
- A browser that has seen all but four storms. It deals those first, and at once.
- All 120 places for a post, at 1280 and 320 px wide, with no panic and no sideways scrolling.
- A double click or tap on See the flash, at twelve window sizes. With the presses under 0.4 s apart, it never skipped the result.
- 132 steps of Undo, Redo after strokes that change nothing, and the shortcuts with a dialog open or nothing focused.
- Mute and bests through the real Back, a 24 px default font, and a browser that blocks all storage, where the page warns and plays on.

Not tried: a real phone, another browser, a screen reader, or the sound by ear.
