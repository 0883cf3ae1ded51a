# Fuel Break Planner

A wildfire prevention district has $80,000 a year to spend on a made-up valley. Its planner paints
grazing, thinning and cleared strips on the hills, and this page shows how many minutes they buy
four neighborhoods and three escape roads, against three lightning strikes in each of four winds.
The result is a costed work list for ten years, to take to a meeting on paper or as CSV.

It's a toy for starting a discussion. Its numbers are invented, and its fire throws no embers. It
runs in the browser with no server, and has been tried only in Chromium. It's written in Stet, whose
pages are experimental.

## Try it

Run this at the top of the project, and open http://127.0.0.1:8080.

    stet run --watch

1. On a first visit the page has an example plan, of **$281,250 for 19 jobs**. Press "Start over"
   and then "Erase it". With no work done, Alder Flat's card says that fire can be there in
   **48 min**.
2. Cut a strip to the south of Alder Flat. You'd usually drag on the map, but the keys give just
   these figures. With the pointer off the map, press Tab until you reach the Undo button, and then
   twice more to reach the map. Now press Shift+Down, Space, Shift+Right, Shift+Right and Space.
3. The card now says **49 min** and **+1 min**. The strip holds up the fire from Coyote Knob, so the
   one from Raven Peak has become the worst case. Choose the card to see that fire and its route.
4. The work list, below the map, has one job, of **2.75** hectares, for **$22,000**. Over the ten
   years it buys Alder Flat and Valley Road **22** minutes, at **$1,000** a minute.

From there, move the year slider to let the plants grow back and to spend each year's budget. Open a
job by its number to see what it buys by place and year, or to move it to another year. You can drop
a job, or press "Trim" to drop all that buy nothing. Press `?` for the keys.

## What's proved, and what's only tested

The main rules of the fire, the money and the changes to a plan are proved for every plan. They
include the four promises of SPEC.md, which are marked ★ below. Each topic under "The rules" lists
what's proved apart from what's only tested, and the names in parentheses are the files that hold
the claims.

- The page itself is only tested. That means what it takes for a drag or a click, what it passes to
  the proved functions, that a saved plan goes through them, and all that it words and draws.
- The proofs take the model's numbers as given, so those are only tested too. They are the time of a
  step, the rates of regrowth, the prices, the budget, and which cells make up each place.
- Most of the proofs say nothing about a calculation that crashes or never ends.

Tests compare the arrival times, the fire's front, a drawn route, the jobs' figures and a trim with
a second model, which shares only the valley and the list of jobs with the first. The look of the
page was checked by eye, and its speed by hand. It takes 3 to 7 seconds to work out 3,200 jobs,
about 4 to trim them, and about half a second to move one of 2,880.

## The rules

A *place* is a neighborhood or an escape road, and its *headline* is the soonest that any of the 12
tested fires reaches it. A *job* is one treatment of one patch of ground in one year. A *break* is a
patch where work from any year still slows fire.

### Fire

The valley is 96 by 64 cells of 50 m. Fire steps to any of a cell's eight neighbors, in a time that
depends on the fuel, the slope and the wind. It's followed for 24 hours, so "Not reached", "Held
off" and the like mean within that time. Years of thinning in one far corner can slow it for longer.

These rules are proved.

- ★ **Treatment never makes fire arrive earlier.** Adding work never brings fire to any cell sooner,
  or lowers a headline, and painting only adds work. A cell is always slowed in the year that it's
  treated, and never before it has had any work. Treatments don't add up, so the best that's left
  counts. (guarantees, painting, regrowth)
- ★ **Fire never slips diagonally through a continuous cleared strip.** This holds in the year that
  the strip is cut, whatever its shape. Fire never enters it, or passes where two of its cells, or
  one and water, touch at a corner. Nothing burns beyond a closed fence of that year's strips and
  water, and nothing else stops fire. An older strip only slows fire, so one that's cut over two
  years is never a whole fence. Its corners are still no shortcut, since a diagonal step is no
  quicker than burning across the quicker of the two cells that it passes between. (guarantees)
- ★ **Each headline comes from the worst tested case.** No tested fire reaches any cell of a place
  sooner, and the fire that's named arrives just then. Times are rounded down to the minute. The
  gain is that time less the soonest arrival with no treatment. It's never negative, and is less
  than a minute from the exact one. Each bar in a place's ten-year chart comes from that year's
  headline. (forecast, guarantees, outlook)
- **A route is the fire's fastest.** It runs cell by cell from the strike to its goal, and never
  through that year's cleared strips. Its steps add up to the arrival time, no other way is quicker,
  and finding it always ends. (spread, route_guarantees)
- **A break's verdict is true of the ground just behind it.** That means the cells beside the break
  that the untreated fire would come to across it, or across a corner of it. The verdict says
  rightly whether the fire on the map reaches all, some or none of them. The time, the route, and
  "Goes around" or "Burns through" are for just one of them, the reached cell that gains the most,
  so fire may be behind the break much sooner. If a break closes off some ground and spares all of
  it, as a ring does, the verdict says that fire is shut out, and any time is for the rest. A break
  that was all cleared this year is never said to be burned through. One that "shelters nothing by
  itself" would, with no other work, delay that fire nowhere outside it. (breaks, route_guarantees)

These are only tested.

- Each treatment slows fire less with each year that the plants grow back.
- A road is open until fire is in one of its cells, even while the next cell burns. It's in every
  cell that it touches, even at a corner, so fire can't step over it, or over a neighborhood.
- The two times behind a gain may be those of different fires. In the example's first year, Lakeside
  has "+16 min" beside a fire that the plan doesn't delay there. "All 12 fires" shows each fire's
  own gain.
- A break or a job is one connected patch, and the page says rightly where it is. A dashed arrow on
  the map shows the route past each break, and the fire changes course as you paint.

### Painting and paying

These rules are proved.

- ★ **Each cell is charged once per treatment year.** The work list charges each treated cell once a
  year, at its treatment's price, and charges for nothing else. The list's hectares, costs,
  subtotals and total are the plan's, and the CSV has the same rows. No year is over budget, so
  money that isn't spent doesn't carry over. (jobs, plan, work_list)
- **A cell has one treatment a year.** A stronger one replaces a weaker, and costs only the
  difference. An equal or weaker one changes nothing, so erase a cell to downgrade it. (plan)
- **No work is where crews can't do it.** Grazing suits grass and brush, thinning suits brush and
  timber, and clearing suits all three, even on a road's verges. Homes and water can't be treated.
  Nor can the roadless 400 m around each strike, since a tiny ring round a known strike would beat
  every honest plan. Any such work in a saved plan is left out, and the rest is kept. (workable,
  stroke)
- **A drag changes just what the brush sweeps.** Its trail has no gaps. Each cell under it is
  treated as far as the rules above allow, and each kind of obstacle is reported. Erasing takes just
  the swept cells. No other cell or year changes. (line, stroke, painting)
- **Repeating a year adds only last year's work.** It adds all that can be done and paid for, and
  reports whether the money ran out. (painting)

These are only tested.

- The brush goes in a straight line between two points of a drag.
- When the money runs out, the cells that were swept last go without. A repeated year pays for the
  strongest treatment first.
- A year that's folded in the work list prints as its subtotal alone. The CSV's quotes keep a comma
  in a location from shifting its columns.

### Job numbers

It's proved that jobs are numbered from 1 with no gaps (work_list). Their order is only tested.

- Jobs go by year, then strips, thinning and grazing, and then oldest first. So a number shifts when
  a job ahead of it comes or goes.
- No stroke, repeated year, drop, trim or move changes the order of the jobs that remain. A job that
  shrinks or grows keeps its place, the pieces of a split job take its place, and jobs that are
  joined take the earliest one's.
- A job that's new to a year, whether painted or moved there, is the last of its treatment, even if
  it replaces weaker work. If it touches work of its own treatment, it joins that job.

### What a job buys

Take one job out, and leave the rest. At each of the seven places, in each of the ten years, the job
buys the headline with it less the headline without it, both in whole minutes. "Not reached" counts
as 1,440. Jobs lean on each other and cover for each other, so their minutes have no subtotal or
total.

These rules are proved.

- **Dropping a job loses just the minutes that it was said to buy.** It erases just the job's cells,
  in its own year. None of a job's 70 figures is negative, and one is marked "Held off" just when
  the job is what keeps fire out. The job's minutes are their sum, and it helps the places that have
  any. Its cost per minute is to the nearest dollar, with halves going up. (appraisal, worth,
  survey, plan)
- **Trimming keeps every headline, and leaves no job that buys nothing.** Each place keeps its whole
  minutes in every year, though fires other than its worst may come sooner. Each job either goes
  whole or stays whole, and nothing else changes. (trim)

These are only tested.

- No job's figure is shown, printed or downloaded for any plan but the current one. They're all
  worked out again after each change, once the ten-year charts are drawn, and off the page's thread.
- A job that buys nothing sorts as the dearest per minute. A row that's still being worked out sorts
  last, and its three fields are empty in the CSV.
- A trim takes the jobs dearest first, and of equal costs the higher number first. It drops each
  that buys nothing in the plan as it stands by then, and the list then has the jobs that stayed.
- A trim drops nothing if it's stopped, or if any change in any tab overtakes it. If a stroke is
  under way, it waits to see whether that changes the plan.

### Moving a job

This rule is proved.

- **A move takes the whole job or none of it.** All of the job's cells leave its old year, and get
  its treatment in the new one. They take the place of any equal or weaker work there. No other cell
  or year changes, and no work lands where crews can't do it. A move is refused just when stronger
  work is on any of those cells, or the new year can't pay for it. (move, plan)

These are only tested.

- An open job can be moved to any other year, with or without its figures. Nothing changes until the
  planner has picked the year and pressed "Move job".
- The job grows back from its new year.
- After a move the job closes, and the line above the list gives its old and new years and numbers.
  The focus goes to the job's number, or to the list if its year is folded. The slider and the fire
  stay where they were.
- A job that lands on other work may shrink or split a weaker job. The plan gets cheaper, and the
  line says by how much. Undo brings that work back, but moving the job again doesn't.
- After a refusal the job stays open, so that another year can be tried. The page gives the reason,
  and how far over its budget the year would be, if that was why.

### Undo, and the lines about a change

These rules are only tested.

- A stroke, a drop, a trim and a move are each one step to undo. Undo goes back 200 steps, and
  forgets them when the tab is reloaded or another tab saves.
- A line about a change goes for good at the next change, Undo or Redo, in any tab. One that says
  what Undo brings back also goes when a stroke begins, since Undo would then drop the stroke. The
  line above the map goes sooner still, when the planner picks a tool, a width or a year.
- Only the word that a trim was overtaken stays up through later strokes. If a move overtook it, the
  line tells of both.

### Saved plans

These rules are only tested.

- The browser keeps one plan, which all tabs share. "Example plan" and "Start over" replace it, so
  they ask first.
- Each change starts from the newest plan that's saved, even in a tab that slept through another's
  work. But if the work list turns out to be behind that plan, a drop or a move does nothing, since
  the job may no longer be what its row said. The line says so, and an open job closes.
- If work is left out of a saved plan, the page says what it would have cost. The next change saves
  the plan without it.
- Each time that a saved plan is read, it's checked to have ten years, each within budget, and no
  cell that's off the map or listed twice in a year. If it can't be read, the page says so and
  offers its text as a download. A tab that's open keeps its own plan, and a new one shows the
  example. The next change replaces the text, which is first copied to the browser's key
  "fuel-break-plan.unread".

### Clicks, touches and strokes

These rules are only tested.

- A double click or double tap that begins off the map never paints or erases. The map ignores a
  press that comes within half a second of the end of a press elsewhere on the page, and within 50
  pixels of it. A press that it ignores counts as one elsewhere, so a triple click is safe too.
- A stroke is saved when it ends, or when the planner turns to anything else. Escape, Undo, a
  canceled touch and a second finger drop it, however long it is.
- A pinch zooms with any tool in hand, and no finger paints until all have lifted. That holds even
  if one of them misses the map, so a thumb that rests on the page keeps the other hand from
  painting.
- A job's place, under "Where", takes the page to its top and brings the whole job into the map's
  frame. If it's all there already, the map stays as it is. Otherwise the job is centered, as far as
  the map's edges allow, and the map zooms out if it has to.

## Known limits

- An open job prints with blank sheets after it, and on a short screen it opens with its title out
  of sight.
- With the browser's storage full, the warning doesn't come back after Dismiss, and later changes go
  unsaved.
- If no worker can load, which can happen offline, the jobs say "Not worked out" and the ten-year
  charts are blank.
- A drag off a zoomed map paints ground that's out of sight. One finger paints, and doesn't scroll,
  unless Look is in hand.
- A reload loses a keyboard stroke that isn't finished.
- A list that's sorted by a figure moves twice after a change.
- A chosen place keeps its old fire when the year changes. A place's card, a break's card and a
  figure in "All 12 fires" don't pan a zoomed map.
- In a window that's too short for the map, a job that's in the map's frame may still need scrolling
  to.
- A click that's meant for the map is lost if it's as quick and as near as a double click's second
  half. A double click that's slower, or slips further, still paints, and the page can't see a click
  in the browser's own menus.
- A plan can't be saved as a file, and the CSV can't rebuild it. Clearing the browser's data loses
  it, and a browser that crashes may lose the last minute.

## The code

    stet prove          # proves the claims
    stet test           # runs the tests, most of the page's in Chromium
    stet test --scripts # also tries the built site, on the longest plan and with broken workers
    stet release        # writes the site to site/dist

All of the program is in site/src.

- The rules are in model/, and in work_list, appraisal, trim and move beside it. They have no vars
  or views.
- What the page remembers is in state/. The map is drawn in SVG by map/, and the rest of the page by
  panels/.
- The jobs' figures come from a worker that keeps all ten years' fires, and for each job reruns only
  the parts that would burn sooner without it.
- Each .tests file holds tests, except those in test_helpers/, which hold what the tests share. The
  second model is there, in reference.tests. It mustn't share code with what it checks, and nor may
  a `spec fn`.

The page uses Stet's look, icons, data_table, zoomable, gestures, undo, tabs, dialog, tooltips and
shortcuts. It leaves out toasts, since a word about a stroke belongs in the line above the map,
where the painter is looking, and one about a drop, a trim or a move belongs above the list. A
move's year is picked with the browser's own select, since nine choices need no search or markup. It
leaves out panes, since the map's shape is fixed and the window's height sets its size.
