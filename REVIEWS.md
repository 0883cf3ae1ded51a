# Reviews

Since these were written, the first review's two bugs and the second's bugs 1 and 2 have been fixed,
and a pinch no longer paints (the second's question 1). The rest are still open.

## 2027-01-09, of c278b2a

I drove the built site in Chromium with real mouse, touch and key events, in windows from 320 to
2,560 pixels wide. Cells are column,row, counted from 0 at the top left.

- About 500 random strokes, moves, drops and trims, with Undo and Redo after many of the moves,
  compared with a model written for this review. It checked the moved cells, the refusals, the jobs'
  order and numbers and the focus, and at every eighth step the costs, the headlines and the minutes
  bought. Nothing differed.
- The ticket's first two moves, a ring that's joined by a move, a folded year, two tabs with a job
  open, damaged saves, the CSV and the print layout. With about 2,800 jobs, a move overtook a trim as
  it should, and the figures and a trim each took under 3 seconds.
- Double clicks and double taps on the controls that close a dialog or scroll the page.

I found no wrong figure, and no proved rule that fails. There are two bugs in the page.

### Bugs

**1. A double click on a button paints the map, and the work is saved without a word.**

Each of these starts from the example ($281,250 for 19 jobs), in a 1440 by 900 window, with the Clear
tool that the page opens with. The two clicks were 150 ms apart.

| Input | What the page did |
|-|-|
| Press "Start over", and double-click "Keep my plan". | It cleared 76,39 in Year 1. The plan is $283,250 for 20 jobs, and still is after a reload. |
| Press "Start over", and double-click "Erase it". | The plan isn't empty: it has one job, of $2,000. One Undo gives an empty plan, and not the old one. |
| Scroll until job 3 is halfway down the window, and double-click its place under "Where". | It scrolled to the map and cleared a cell: $283,250 for 20 jobs. With Graze in hand, it added up to $5,250. |
| In "All 12 fires", double-click the first figure. | It scrolled to the map and cleared a cell: $283,250 for 20 jobs. |

"Replace it", under "Example plan", likewise gives the example and a 20th job. All but the last row
also happen with a double tap on a 390 by 800 phone.

The right answer is what one click gives. The planner never pointed at the map, and "Keep my plan"
says that nothing will change. The extra job goes on the costed list and in the CSV. A double click on
"Move job", on Drop or on a job's Close did no harm.

**2. The page says that Undo will bring work back when it won't.**

- Open the example in two tabs. In the first, press "Start over" and "Erase it". In the second, clear
  38,28. The first now has a job of $2,000 and its Undo is disabled, yet it still says "All ten years
  are empty now. Undo brings the plan back." Both halves are false, and the old plan is gone for good.
- In one tab, drop the example's job 6, clear 38,28, and erase that cell. "Dropped job 6, which saves
  $19,500. Undo brings it back." comes back above the list. Undo then brings back the cleared cell,
  and job 6 is two more steps away.

The right answer is to say nothing, or something true, since a planner may count on that line.

### For the owner to decide

These look deliberate, but could mislead or cost a planner. README.md gives the rules behind the first five.

1. **Should a move swallow work that the new year already has?** In the example, move job 3 from Year
   1 to Year 2, and then back. Year 2's own $13,500 of grazing on that ground is gone, and the plan is
   $267,750 for 18 jobs. The page says so only after the first move, and only Undo restores it. The
   example repeats most of its grazing, so "Could that wait a year?" often meets this.
2. **Should a break's card give its best spot?** In an empty plan, clear 64,30 to 58,24 to 51,21. Its
   card says "Goes around, 131 min, +84 min". That's the most sheltered spot. The same fire is round
   the strip's end, at 51,22, in 63 minutes (+9).
3. **Should a road count as open with fire beside it?** In an empty plan, clear just the 21 cells of
   Lake Road that can be cleared. Its card says "77 min, +9 min", though that fire is in the next
   cell, 86,48, at 66 minutes.
4. **Should a job that only helps against other fires be said to buy nothing?** Trim drops the
   example's job 14. No headline changes, but in Year 4 the Coyote Knob fire in the northeast gale
   then reaches North Grade in 267 minutes, and not 300.
5. **Should a strip that's cut over two years stop fire?** Clear half of the ring round Alder Flat in
   Year 1 and the rest in Year 2. Alder Flat has 55 minutes in Year 2, where the ring cut in one year
   gives "Not reached". SPEC.md speaks of "a continuous cleared strip", and names no year.
6. **Should a phone open with the Clear tool in hand?** At 390 by 800, one swipe up the map, as if to
   scroll, cleared $14,000 of ground and used up Year 1's budget.
7. **Should a job open at its top on a short screen?** At 375 by 553, and on a phone on its side (844
   by 390), it opens scrolled to Close, with its title and "Move to" out of sight.

README.md also warns that ground which fire "doesn't get to" may only be slowed for over 24 hours. I
didn't see that happen: with up to five years of thinning in each corner, my model's fires all arrived.

## 2027-01-09, a second look, of 209fd1f

The code is the same, so both bugs above are still open. I drove the built site in Chromium again, at
1440 by 900 unless it says otherwise, and looked where the first review didn't:

- The zoomed map, pinches, and a stroke that meets the wheel, another button, a key or a reload.
- Real PDFs: the example, an open job, all 12 fires, dark mode, a zoomed map and 2,880 jobs.
- Storage that's full, blocked or cleared, the Back button during a trim, a lost network, and whether
  120 quick changes leave workers behind. They don't.
- Sorting by each column, shortcuts from sliders and dialogs, and the focus after a move or a drop in
  a long, sorted list.
- 3,200 random clicks, taps, drags and keys. Nothing crashed, and the list's total was always the
  saved plan's. I didn't check the fire's times against a model again.

I found no wrong figure, and no proved rule that fails. There are three small bugs in the page.

### Bugs

**1. Erasing part of one job shuffles the numbers of others.** In the example, go to Year 3, take
Erase at its usual 150 m, and click 57,24, which is inside job 9.

| Job | Was | Is now, and after a reload |
|-|-|-|
| Grazing 350 m south of Alder Flat | 10 | 11 |
| Grazing 350 m southwest of Lakeside | 11 | 12 |
| Grazing 300 m southwest of Pinecrest | 12 | 10 |

All three should keep their numbers, since none was touched and no job came or went. README.md promises
the order only for a drop and a move, but a meeting knows jobs by number. After this, "drop job 10" from
the printed list means another job, and the page says nothing.

**2. "Show on the map" doesn't show the job if the map is zoomed in.** In the example, press "Zoom in"
twice, and click job 6's place under "Where". The page goes to Year 2 and scrolls to the map, which
still shows Alder Flat and its grazing. Job 6, at Quail Hollow, is out of sight. The job should be in
view, as the link's tip says. After just one "Zoom in", jobs 4, 6, 11 and 18 have their break's letter
outside the frame.

**3. An open job prints with blank sheets after it.** In the example, open job 6 and print to PDF. It
should be one sheet, which is all that the job needs. There are four, and the last three are blank.
With 100 jobs there are 8 sheets, and with 2,880 there are 140. The first also has the Close button.

The first review's bug 1 has one more case. At 390 by 800, scroll a place's card near the top of the
window and double-tap it. The example becomes $283,250 for 20 jobs.

### For the owner to decide

1. **Should a pinch paint?** At 390 by 800, a pinch on the map zooms only with Look in hand. With Clear,
   one at 40,30 spent Year 1's last $14,000. With Erase, one at 55,36 took $3,250 of work without a word.
2. **Should a drag paint ground that's out of sight?** In an empty plan, press "Zoom in" twice, and drag
   from 40,38 to 140 pixels below the map. It clears six cells, and four of them ($8,000) can't be seen.
3. **Should a chosen place follow its worst fire?** In the example, choose Lakeside and go to Year 2.
   Its card is still chosen and says 63 minutes, but the map keeps the old fire, and says 74.
4. **Should the page keep saying that it can't save?** With the browser's storage full, a stroke brings
   "Your changes couldn't be saved on this device." After Dismiss, the next stroke isn't saved either,
   and nothing says so. The warning came back only after a save had worked.
5. **Should a reload keep a keyboard stroke?** Press Space on the map and move six cells. The year shows
   $14,000 as spent, but a reload loses it. README.md says that a stroke is saved "when the planner turns
   to anything else".
6. **Should the jobs' figures need the network?** If the host sends `Cache-Control: no-cache` and the
   network goes, each change ends in "Not worked out", with advice to reload, which needs the network
   too. The figures come back at the first change after it returns. With a long `max-age`, all is well.
7. **Should a sorted list hold still after a change?** Sort the example by cost per minute, dearest
   first, and drop job 1. Year 1's rows go to the order of their numbers, and sort again 0.8 seconds
   later. A second Drop at that moment could take the wrong job.
8. **Should slow fire be called no fire?** This is the gap in README.md that the first review couldn't
   produce. In columns 80 to 95, thin rows 20 to 29 in Year 1, 10 to 19 in Year 2, and 0 to 9 in Year 4.
   In Year 3, clear 90,0 to 95,5 as a block. In Year 4, with Lookout Ridge in the northeast gale, 95,0
   reads "Fire doesn't get here", though nothing there stops fire. It's far from any home or road.
