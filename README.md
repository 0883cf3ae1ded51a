# Fuel Break Planner

A wildfire prevention district has $80,000 a year to spend on a made-up valley. Paint grazing,
thinning and cleared strips on its hills, and see how many minutes they buy four neighborhoods and
three escape roads, against three lightning strikes in each of four winds.

1. **Choose a place** to see the fire that reaches it soonest, and the route that it takes.
2. **Drag on the map** to treat the ground. The fire changes course as you paint, and a dashed arrow
   shows its fastest way past each break.
3. **Move the year slider** to let the plants grow back, and to spend each year's budget.
4. **See what each job buys** in the work list. Open one by its number to see more or to move it to
   another year. Drop one, or trim all those that buy nothing.
5. **Take the work list** to the meeting, on paper or as CSV. A year that's folded in the list
   prints as its subtotal alone.

The page opens on an example plan, and keeps yours in the browser. Press `?` for the keys.

It's a toy for starting a discussion. Its numbers are invented, and its fire throws no embers.

    stet run --watch    # serves it at http://127.0.0.1:8080
    stet prove          # proves the claims
    stet test           # runs the tests, many of them in Chromium
    stet test --scripts # also runs the built site on the longest plan, and with broken workers
    stet release        # writes the site to site/dist

It's written in Stet, whose pages are experimental. It has been tried only in Chromium.

## The rules, and what's proved

A *place* is a neighborhood or an escape road, and its *headline* is the soonest that any of the 12
tested fires reaches it. A *job* is one treatment of one patch of ground in one year. A *break* is a
patch where work from any year still slows fire.

What follows each rule is proved for every plan. The first four rules are SPEC.md's. The names in
parentheses are files in site/src/model, or in site/src for work_list, appraisal, trim and move.

- **Treatment never makes fire arrive earlier.** Adding work never brings fire to any cell sooner, or
  lowers a headline, and painting only adds work. A cell is always slowed in the year that it's
  treated, and never before it has had any work. (guarantees, painting, regrowth)
- **Fire never slips diagonally through a continuous cleared strip.** This holds in the year that the
  strip is cut, whatever its shape. Fire never enters it, or passes where two of its cells, or one and
  water, touch at a corner. Nothing burns beyond a closed fence of that year's strips and water, and
  nothing else stops fire. An older strip only slows fire, but its corners are still no shortcut.
  (guarantees)
- **Each cell is charged once per treatment year.** The work list charges each treated cell once a
  year, at its treatment's price, and charges for nothing else. Painting a cell again costs only the
  upgrade. The list's hectares, costs, subtotals and total are the plan's, the CSV has the same rows,
  and no year is over budget. (jobs, plan, work_list)
- **Each headline comes from the worst tested case.** No tested fire reaches any part of a place
  sooner, and the fire that's named arrives just then. Times are rounded down to the minute. The gain
  is never negative, and is less than a minute from the exact one. Each bar in a place's ten-year chart
  comes from that year's headline. (forecast, guarantees, outlook)
- **A drag changes just what the brush sweeps.** Its trail has no gaps. Each cell under it is treated,
  unless it already has that treatment or a stronger one, can't be treated, or costs more than is
  left. Each kind of obstacle is reported. Erasing takes just the swept cells, and no other cell or
  year changes. (line, stroke, painting)
- **Repeating a year adds only last year's work.** It adds all that can be done and paid for, and
  reports whether the money ran out. (painting)
- **No work is where crews can't do it.** Neither a drag nor a saved plan puts work on homes, water,
  roadless ground or plants that it doesn't suit. The rest of a saved plan is kept. (workable, stroke)
- **A route is the fire's fastest.** It runs cell by cell from the strike to its goal, and never
  through that year's cleared strips. Its steps add up to the arrival time, no other way is quicker,
  and finding it always ends. (spread, route_guarantees)
- **A break's verdict is true of the ground just behind it.** That means the cells beside the break
  that the untreated fire would cross it to reach. The verdict says rightly whether the fire on the map
  reaches all, some or none of them. The time, the route, and "Goes around" or "Burns through" are for
  just one of them, the reached cell that gains the most, so fire may be behind the break much sooner.
  If a break closes off some ground and spares all of it, the verdict says that fire is shut out. A
  break that was all cleared this year is never said to be burned through. One that "shelters nothing
  by itself" would, with no other work, delay that fire nowhere outside it. (breaks, route_guarantees)
- **Dropping a job loses just the minutes that it was said to buy.** A job has a figure for each place
  in each year: the whole minutes that this headline would lose without the job. None is negative, and
  one is marked "Held off" just when the job is what keeps fire out. The job's minutes are their sum,
  it helps the places that have any, and its cost per minute is to the nearest dollar. (appraisal,
  worth, survey, plan)
- **Trimming keeps every headline, and leaves no job that buys nothing.** Each place keeps its whole
  minutes in every year, though fires other than its worst may come sooner. Each job either goes whole
  or stays whole, and nothing else changes. Dropping any job that stays would lose some headline a
  minute. (trim)
- **A move takes the whole job or none of it.** All of the job's cells leave its old year, and get its
  treatment in the new one, in place of any equal or weaker work on them. No other cell or year
  changes. The new year stays within budget, and no work lands where crews can't do it. A move is
  refused just when stronger work is in the way or the year can't pay for it. (move, plan)

**Where the proofs stop.**
- They're about the model's functions. Most say nothing about a calculation that crashes or never ends.
- They take the model's numbers as given, so those are only tested: the time of a step, the rates of
  regrowth, the prices, the budget, and which cells make up each place.
- A fire is followed for 24 hours, so "Not reached", "Held off" and the like mean within that time.
  Years of thinning in one far corner can slow it for longer.

**These are only tested too:**
- The page itself: which clicks and touches count as a drag, a double click or a pinch, what it passes
  to the rules, that a saved plan goes through them, and all that it words and draws. That includes when
  a line about a change goes, and which part of the map is in view.
- That a break or a job is one connected patch, and the words for where it is.
- That a line is straight, and which cells go without when the money runs out.
- The CSV's quotes, which keep a comma in a location from shifting the columns.
- That fire can't step between two cells of a road or a neighborhood without being in it.
- The order in which a trim takes the jobs, and that the list then has the jobs that stayed.
- That a job's figures go as soon as the plan changes, and that a trim drops nothing if it's stopped or
  the plan changes meanwhile.
- The jobs' order after a stroke, a repeated year or a move.
- The dollars and the reason that the page gives for a move, and that nothing moves if another tab has
  changed the plan unseen.
- Undo, saving, and what becomes of a saved plan that can't be read.

Tests compare the arrival times, the fire's front, a drawn route, the jobs' figures and a trim with a
second model, in site/src/test_helpers/reference.tests, which shares only the valley and the list of jobs with the
first. The look of the page was checked by eye, and its speed by hand: 3,200 jobs take 3 to 7 seconds
to work out, and about 4 to trim. A move among 2,880 takes about half a second.

**Checked at run time.** Each time that a saved plan is read, it must have ten years, each within
budget, and no cell that's off the map or listed twice in a year.

## How the model works

- The valley is 96 by 64 cells of 50 m. Fire steps to any of a cell's eight neighbors, in a time
  that depends on the fuel, the slope and the wind. A diagonal step is no quicker than burning
  across the quicker of the two cells that it passes between.
- A fire is followed for 24 hours. It has reached a neighborhood or a road once it's in any cell of
  it, so a road is open until fire is in it, even while the next cell burns. A road is in every cell
  that it touches, even at a corner, so fire can't step over it.
- A place's worst case is the fire that arrives soonest, and its gain is that time less the soonest
  arrival with no treatment. The two may be different fires: in the example's first year, Lakeside
  has "+16 min" beside a fire that the plan doesn't delay there. "All 12 fires" shows each fire's own
  gain.
- Grazing suits grass and brush, thinning suits brush and timber, and clearing suits all three. A
  road's verges can be treated. Homes, water and the 400 m around each strike can't, since a tiny
  ring round a known strike would beat every honest plan.
- A cleared strip stops fire for one year, the one in which it's cut. From then on it only slows fire,
  as the other treatments do, and less each year, so a strip that's cut over two years is never a
  whole fence. Treatments don't add up: the best that's left counts.
- A cell has one treatment a year. A stronger one replaces a weaker, and a weaker one changes
  nothing, so erase a cell to downgrade it. Money that isn't spent doesn't carry over.
- A break is a connected patch where any work still counts. The ground behind it is the cells beside
  it that the untreated fire would come to across it, or across a corner of it. Its route ends at
  the one where the plan delays fire the most, of those that fire reaches, and goes through the break if
  that's faster than going round. If fire never reaches some of that ground, as inside a ring, the
  break's card says so, and gives a time only for the rest.

## Clicks and touches

- A double click or double tap that begins off the map never paints or erases. The map ignores a press
  that comes within half a second of the end of a press elsewhere on the page, and within 50 pixels of
  it. A press that it ignores counts as one elsewhere, so a triple click is safe too.
- So a click that's meant for the map is lost if it's that quick and that near, and a double click
  that's slower, or slips further, still paints. The page can't see a click in the browser's own menus.
- A pinch zooms with any tool in hand. A second finger drops the first's stroke, however long that is,
  and no finger paints until all have lifted. That holds even if one of them misses the map, so a thumb
  that rests on the page keeps the other hand from painting.
- A job's place, under "Where", brings the whole job into the map's frame. If it's all there already,
  the map stays as it is. Otherwise the job is centered, as far as the map's edges allow, and the map
  zooms out if it has to. The page goes to its top, so a window that's too short for the map may still
  need scrolling.

## Job numbers

- Jobs are numbered from 1 with no gaps: by year, then strips, thinning and grazing, and then oldest
  first. So a number shifts when a job ahead of it comes or goes.
- No stroke, and no repeated year, changes the order of the jobs that remain. A job that shrinks or
  grows keeps its place, the pieces of a split job take its place, and jobs that are joined take the
  earliest one's. A new job is the last of its treatment in its year, even if it replaces weaker work.

## What a job buys

- Take one job out, and leave the rest. At each of the seven places, in each of the ten years, the job
  buys the headline time with it less the headline time without it, both in whole minutes. "Not
  reached" counts as 1,440, and a figure is marked "Held off" if the job is what keeps fire out. A
  job's minutes are the sum of those 70 figures.
- Jobs lean on each other and cover for each other, so minutes have no subtotal or total.
- The cost per minute is to the nearest dollar, with halves going up. A job that buys nothing sorts as
  the dearest. A row that's still being worked out sorts last, and its three fields are empty in the
  CSV.
- No job's figure is shown, printed or downloaded for any plan but the current one. They're all worked
  out again after each change, once the ten-year charts are drawn, and off the page's thread.
- Dropping a job erases just its cells in its own year, as one step to undo. The other jobs keep their
  order. If the list turns out to be behind another tab's plan, nothing is dropped and the page says
  so, since the job may no longer buy what its row said.
- Trim takes the jobs dearest first, and of equal costs the higher number first. It drops each that
  buys nothing in the plan as it stands by then, all as one step to undo. If it's stopped, or the plan
  changes meanwhile in any tab, it drops nothing. If a stroke is under way, it waits to see whether
  that changes the plan.

## Moving a job

- An open job can be moved to any other year, with or without its figures. Nothing changes until the
  planner has picked the year and pressed "Move job".
- A move takes the whole job or none of it, changes no year but those two, and is one step to undo.
- The job keeps its cells and its treatment, and grows back from its new year. It's listed as the last
  of its treatment there, unless it touches work of that treatment and so joins that job. The other
  jobs keep their order.
- The job then closes, and the line above the list gives its old and new years and numbers. The focus
  goes to the job's number, or to the list if its year is folded. The slider and the fire stay where
  they were.
- A move overtakes a trim, as any change does, and the line then tells of both.

The ticket didn't say what happens in these cases, so they follow the rules for painting and dropping:
- **The new year already has the same or weaker work on some of its cells.** The job takes those cells
  over, which may shrink or split a weaker job. Each is charged once, so the plan gets cheaper, and the
  line says by how much. Undo brings that work back, but moving the job again doesn't.
- **It has stronger work on any of them.** The move is refused, since the job wouldn't arrive whole.
- **It would go over its budget.** The move is refused, and the page says by how much. After either
  refusal the job stays open, so that another year can be tried.
- **The list is behind another tab's plan.** Nothing is moved, the job closes, and the line says so.

## Saved plans

- There's one saved plan, which all tabs share. Each change starts from the newest that's saved, even
  in a tab that slept through another's work.
- It can't be saved as a file, and the CSV can't rebuild it. Clearing the browser's data loses it, and
  a browser that crashes may lose the last minute.
- A stroke is saved when it ends, or when the planner turns to anything else. Escape, Undo, a
  second finger and a canceled touch drop it.
- "Example plan" and "Start over" replace that plan, so they ask first. Undo goes back 200 steps, and
  forgets them when the tab is reloaded or another tab saves.
- A line about a change goes for good at the next change, Undo or Redo, in any tab. One that says what
  Undo brings back also goes when a stroke begins, since Undo would then drop the stroke. Only the word
  that a trim was overtaken stays up through later strokes.
- Saved work that crews couldn't do is left out, and the page says what it would have cost. The next
  change saves the plan without it.
- If the saved plan can't be read, the page says so and offers its text as a download. A tab that's
  open keeps its own plan, and a new one shows the example. The next change replaces the text, which
  is first copied to the browser's key "fuel-break-plan.unread".

## Known limits

- An open job prints with blank sheets after it, and on a short screen it opens with its title out of
  sight.
- With the browser's storage full, the warning doesn't come back after Dismiss, and later changes go
  unsaved.
- If no worker can load, which can happen offline, the jobs say "Not worked out" and the ten-year
  charts are blank.
- A drag off a zoomed map paints ground that's out of sight. One finger paints, and doesn't scroll,
  unless Look is in hand.
- A reload loses a keyboard stroke that isn't finished.
- A list that's sorted by a figure moves twice after a change.
- A chosen place keeps its old fire when the year changes. A place's card, a break's card and a figure
  in "All 12 fires" don't pan a zoomed map.

## The code

In site/src, model/ has the rules, with no vars or views. state/ has what the page remembers, map/
draws the map in SVG, and panels/ has the rest of the page. The jobs' figures come from a worker that
keeps all ten years' fires, and for each job reruns only the parts that would burn sooner without it.

It uses Stet's look, icons, data_table, zoomable, gestures, undo, tabs, dialog, tooltips and shortcuts.
It leaves out toasts, since a word about a stroke belongs in the line above the map, where the painter
is looking, and one about a drop, a trim or a move above the list. A move's year is picked with
the browser's own select, since nine choices need no search or markup. It leaves out panes, since
the map's shape is fixed and the window's height sets its size.
