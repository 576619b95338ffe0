# Reviews

## 2027-01-09, of c85fb92

I played the built site in Chromium, by keys, mouse and touch, on screens from 320 pixels wide.
I found two bugs. Both put one board in the archive twice, and both need an unusual setting.

Nothing was wrong in these:

- A whole board poured again, with a reload after order 20, and its ledger beside the first.
- Every figure and range of 40 random boards of 16 to 64 orders, against a least-squares fit of my own.
- Keys in each dialog and after it, and a double click or tap that lands on "Sweep the table".
- Two tabs of today's page, one of which finishes a board while the other asks to sweep it.
- Blocked storage, two unreadable saves in a row, four time zones, and archives of up to 1,100 boards.
- Counting a full jar's rows from the pixels, and scrolling the ledger to its end, on small screens.

### Bugs

**1. With a tab left open from before the last release, a repeat enters the archive twice, or comes
back after it's struck out.**

- Input: with boards 1 and 2 in the archive, open it in a tab that runs bae6716, and leave that open.
  In a tab of today's page, pour board 1's orders again and finish, with any tallies. That's board 3.
  Strike out board 2 in the old tab, and reload the new one.
- Right answer: boards 1 and 3. README.md says that every finished board is there exactly once, and
  that one that's struck out never comes back. Its limit on old tabs allows for neither failure.
- What it did: it listed boards 1, 3 and an undated 4, which has board 3's tallies. When I struck out
  board 3 in place of board 2, it came back as board 4.

**2. A board that's finished while storage is full goes back to being unfinished, and enters the
archive twice.**

- Input: with 63 tallies saved, fill the site's storage, and hand in order 64. Make room, and choose
  "New board", which says "This one is kept in the archive, as board 1." Cancel, and reload.
- Right answer: the finished board's report, and just board 1 in the archive. It's there exactly once,
  and "A reload can't undo a tally." The page had warned that a save failed, but then said it was kept.
- What it did: it opened on order 64 again. Handing that in made board 2, with 63 of board 1's pours.
  The clerk then gave a joint verdict "from boards 1 and 2", and narrowed grain size's 95% range from
  −22% to −16% to −21% to −17%, on one board's evidence. It also enters twice from 60 saved tallies.

### For the owner to decide

README.md names each of these gaps, or one like it. I tried them, and they could hurt a player.

- **Can an old tab be allowed to replace the archive?** I finished a repeat with all 64 of board 1's
  tallies, as a player who counts could, while a tab of bae6716 sat untouched. The archive of two dated
  boards became two undated copies of board 1. Board 2 was left only in `archive.unread`, which the
  page has no way to bring back.
- **Should "The jar is empty" give the pace away?** README.md says only that it can be heard. Count the
  taps until that caption shows, and take back (400 − asked) ÷ 400 of that many. Without looking at a
  grain, I came within a tenth on 15 of 16 orders, and was told "You judge by number."
- **Should a steady player who empties the jar be told that they aren't looking?** One who matches how
  much of the scatter is covered pours half for longer grains and double for a wider scatter. With no
  other error, 17 of 64 pours are off the scale. The figures are −48% and +93%, but the clerk says "Your
  pours stray too far from my orders to show a pattern", and to keep your eyes on the rice.

## 2027-01-09, of 2500c0d

The code is the same as in the review above, so I looked elsewhere, again in the built site in
Chromium. Touch was emulated, and sound was measured, not heard. I found four small bugs. None loses
a board or gives a wrong figure.

Nothing was wrong in these:

- 30 random archives, before and after a strike, against a model of my own: 60 joint verdicts' figures
  and ranges, and 320 reports' comparisons, "same orders" lines and copied results.
- 6,000 random, overlapping presses of keys, the mouse and two fingers. No pour stuck on, no error was
  thrown, each announced tally was the saved one, and each finished board was archived once.
- A key that's let go after the focused button has been disabled or removed.
- Coming back by the browser's Back button, after another tab has played on and struck out a board.
- A report's ledger sorted each way by each column that sorts, and the browser set to five other languages.
- The words of the counter and an early reading on seven screens, and a stopwatch on a repeat.

### Bugs

**1. In a narrow window, "To the rice" leaves the rice off the screen, and the keys pour and hand in
unseen.**

- Input: at 992 × 700, with 20 tallies, Tab to The ledger and press Enter, as README.md says. Choose
  "To the rice", hold Space for two seconds, and press Enter.
- Right answer: the squares are in view by the time that rice moves, as they are after "Carry on
  pouring". SPEC.md says that every grain lies fully visible, and a tally can't be undone.
- What it did: the page stayed 538 pixels down, with all 32 grains and the clerk's words off the screen,
  and order 21 was recorded as 16 for 48. At 960 × 900, 25 of 33 grains were off it. At 360 × 640, a tap
  on "To the rice" also shows no rice. At 1000 × 700, all is well.

**2. On a touch screen, the first pour is silent, and all of its patter then plays at once.**

- Input: open the page with the sound on, and touch nothing else first. Hold the squares or Hold to
  pour for five seconds. Then tap Hold to pour, or Hand it in.
- Right answer: patter while rice runs, or none if the browser won't allow it yet, and none of it
  afterward. README.md says that the rice patters at one rate.
- What it did: it was silent for the whole pour, and then played some 120 ticks together. Their peak was
  0.24 of full scale, against 0.05 for patter and 0.11 for the march and the bell. After a pour of ten
  seconds it was 0.4. It doesn't happen with a mouse, or after an earlier tap on the page.

**3. If the browser's graphics restart, both squares vanish until the next press.**

- Input: in a Chromium that draws the canvas by its GPU process, pour a little and let it settle. Restart
  that process, as a driver's reset would. I used `Browser.crashGpuProcess`, on SwiftShader.
- Right answer: the squares and their grains come back once the browser has restored the canvas.
- What it did: the canvas was restored, but was still blank six seconds later, with Hand it in enabled.
  A tap of Space brought the picture back.

**4. On a small screen, "How it works" opens at its end.**

- Input: at 844 × 390, tap "How it works". It's the same at 320 × 568, 568 × 320 and 667 × 331.
- Right answer: it opens at its heading, and the paragraph that says how to play.
- What it did: it opened scrolled to the bottom. Its first visible words were "and hand it in when it
  looks right." The rest can be reached by scrolling up.

### For the owner to decide

- **Should the page work with high contrast and large text?** README.md promises neither. With forced
  colors in a light theme, the chessboard is an empty frame and its legend has no marks. The canvas's
  captions and the plots' dots and labels are cream on white. With the browser's font at 24 pixels, at
  360 × 640, the title and the two outer buttons run off the screen. The game can still be played.
- **May the notice of a failed save lie over the game?** With storage full, it stays through later
  orders until it's dismissed. At 360 × 640 it covers the buttons, and at 568 × 320 it covers most of
  Hand it in and the foot of the squares, where it hid 1 grain of 210.
