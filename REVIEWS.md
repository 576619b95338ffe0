# Reviews

## 2027-01-09, of c85fb92

I played the built site in Chromium, by keys, mouse and touch, on screens from 320 pixels wide.
I found two bugs. Both put one board in the archive twice, and both need an unusual setting.

Nothing was wrong in these:

- A whole board poured again, with a reload after order 20, and its ledger beside the first.
- Every figure and range of 40 random boards of 16 to 64 orders, against a least-squares fit of my own.
- Keys in each dialog and after it, and a double click or tap that lands on "Sweep the table".
- Two tabs of today's page, one of which finishes a board while the other asks to sweep it.
- Blocked storage, two unreadable saves in a row, four time zones, and archives of up to 1,100 boards.
- Counting a full jar's rows from the pixels, and scrolling the ledger to its end, on small screens.

### Bugs

**1. With a tab left open from before the last release, a repeat enters the archive twice, or comes
back after it's struck out.**

- Input: with boards 1 and 2 in the archive, open it in a tab that runs bae6716, and leave that open.
  In a tab of today's page, pour board 1's orders again and finish, with any tallies. That's board 3.
  Strike out board 2 in the old tab, and reload the new one.
- Right answer: boards 1 and 3. README.md says that every finished board is there exactly once, and
  that one that's struck out never comes back. Its limit on old tabs allows for neither failure.
- What it did: it listed boards 1, 3 and an undated 4, which has board 3's tallies. When I struck out
  board 3 in place of board 2, it came back as board 4.

**2. A board that's finished while storage is full goes back to being unfinished, and enters the
archive twice.**

- Input: with 63 tallies saved, fill the site's storage, and hand in order 64. Make room, and choose
  "New board", which says "This one is kept in the archive, as board 1." Cancel, and reload.
- Right answer: the finished board's report, and just board 1 in the archive. It's there exactly once,
  and "A reload can't undo a tally." The page had warned that a save failed, but then said it was kept.
- What it did: it opened on order 64 again. Handing that in made board 2, with 63 of board 1's pours.
  The clerk then gave a joint verdict "from boards 1 and 2", and narrowed grain size's 95% range from
  −22% to −16% to −21% to −17%, on one board's evidence. It also enters twice from 60 saved tallies.

### For the owner to decide

README.md names each of these gaps, or one like it. I tried them, and they could hurt a player.

- **Can an old tab be allowed to replace the archive?** I finished a repeat with all 64 of board 1's
  tallies, as a player who counts could, while a tab of bae6716 sat untouched. The archive of two dated
  boards became two undated copies of board 1. Board 2 was left only in `archive.unread`, which the
  page has no way to bring back.
- **Should "The jar is empty" give the pace away?** README.md says only that it can be heard. Count the
  taps until that caption shows, and take back (400 − asked) ÷ 400 of that many. Without looking at a
  grain, I came within a tenth on 15 of 16 orders, and was told "You judge by number."
- **Should a steady player who empties the jar be told that they aren't looking?** One who matches how
  much of the scatter is covered pours half for longer grains and double for a wider scatter. With no
  other error, 17 of 64 pours are off the scale. The figures are −48% and +93%, but the clerk says "Your
  pours stray too far from my orders to show a pattern", and to keep your eyes on the rice.
