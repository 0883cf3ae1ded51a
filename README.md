# Fuel Break Planner

A wildfire prevention district has $80,000 a year to spend on a made-up valley. Paint grazing,
thinning and cleared strips on its hills, and see how many minutes they buy four neighborhoods and
three escape roads, against three lightning strikes in each of four winds.

1. **Choose a place** to see the fire that reaches it soonest, and the route that it takes.
2. **Drag on the map** to treat the ground. The fire changes course as you paint, and a dashed arrow
   shows its fastest way past each break.
3. **Move the year slider** to let the plants grow back, and to spend each year's budget.
4. **See what each job buys** in the work list. Open one by its number to see more or to move it to
   another year. Drop one, or trim all those that buy nothing.
5. **Take the work list** to the meeting, on paper or as CSV. A year that's folded in the list
   prints as its subtotal alone.

The page opens on an example plan, and keeps yours in the browser. Press `?` for the keys.

It's a toy for starting a discussion. Its numbers are invented, and its fire throws no embers.

    stet run --watch    # serves it at http://127.0.0.1:8080
    stet prove          # proves the claims
    stet test           # runs the tests, many of them in Chromium
    stet test --scripts # also runs the built site on the longest plan, and with broken workers
    stet release        # writes the site to site/dist

It's written in Stet, whose pages are experimental. It has been tried only in Chromium.

## The rules, and what's proved

The first four rules are the brief's. The files are in site/src/model, apart from work_list,
appraisal, trim and move.

| Rule | Proved, for every plan | Where |
|-|-|-|
| Treatment never makes fire arrive earlier. | No plan brings fire to any cell sooner than no treatment would. Adding work never brings it sooner either, or lowers a headline. Painting only adds work. A cell is slowed only if it has been treated by then, and always in the year that it's treated. | guarantees, painting, regrowth |
| Fire never slips diagonally through a continuous cleared strip. | Whatever a strip's shape, that year's fire never steps into it, or between two of its cells that touch at a corner, or between one and water. Nothing else stops a step. If cleared cells and water fence a strike in, nothing outside burns. In later years, a step between two cells is no quicker than one over ground like the quicker of them. | guarantees |
| Each cell is charged once per treatment year. | The work list's rows charge each treated cell once a year, at its treatment's price, and charge for no other. Their hectares and costs, the subtotals and the total are the plan's, and no year is over budget. Apart from quotes, the CSV is a heading and then those rows. Painting a cell again charges only for an upgrade. | jobs, plan, work_list |
| Each headline comes from the worst tested case. | None of the 12 fires reaches any part of a place sooner than its headline says, and the one that it names arrives just then. Times are rounded down to the minute. The gain is never negative, and is less than a minute from the true one, either way. Each of the ten figures beside it is the headline of its own year. | forecast, guarantees, outlook |
| A drag changes just what the brush sweeps. | The brush's trail has no gaps. Each cell under it is treated, unless it has as much already, can't be treated, or costs more than is left, and the stroke reports each kind of obstacle that it met. Erasing takes just those cells. No other cell or year changes. Repeating a year adds only last year's work, and all of it that can be done and paid for, and reports whether the money ran out. | line, stroke, painting |
| No work is where crews can't do it. | Neither a drag nor a saved plan puts work on homes, water, unsuited cover or roadless ground. The rest of a saved plan is kept. | workable, stroke |
| A route is the fire's fastest. | It runs from the strike to its goal, between neighbors, and never into or through that year's cleared cells. Its steps add up to the arrival time, and no other way is quicker. Finding and tracing it always end. | spread, route_guarantees |
| A break's verdict is true. | It says rightly whether fire reaches all, some or none of the ground behind the break, and whether the route crosses it. The route ends at the most sheltered spot of those reached, and has that spot's times. Ground that's closed off and spared is never overlooked, and a break that was all cleared this year is never burned through. One that "shelters nothing by itself" would, with no other work, delay that fire nowhere outside it. | breaks, route_guarantees |
| Dropping a job costs just what it was said to buy. | Each of a job's 70 figures is what that headline loses, in whole minutes, when the job's cells go from its own year and nothing else changes. None is negative, and "Held off" is on just those where fire comes only without the job. Its minutes are their sum, its places are those with any, and its cost per minute is to the nearest dollar, halves up. | appraisal, worth, survey, plan |
| Trimming loses no time, and leaves no idle job. | All 70 headlines keep their whole minutes. Each job either goes whole or stays whole, and nothing else changes. Each that stays would cost some headline a minute if it were dropped from the trimmed plan. | trim |
| A move takes the whole job or none of it. | All of the job's cells leave its old year and get its treatment in the new one. No other cell or year changes. No cell in the new year is left with weaker work, none is where crews can't work, and the year is within budget. A move is refused just when stronger work is in the way or the year can't pay for it. | move, plan |

**Where the proofs stop.** They're about the model's functions, and most say nothing about a call
that panics or never ends. Those about the work list's totals, its CSV, its figures and trimming
assume that the list, its sums and the fires that they're compared with return.
The claims take some things from the code as given, so those are only tested: the time of a step,
the rates of regrowth, the prices, and which cells make up each place. Wherever the page says that fire
doesn't get somewhere, that means within 24 hours. Years of thinning in one far corner can slow it
for longer than that.

**These are only tested too:**
- That a break or a job is one connected patch, and the words for where it is.
- That a line is straight, and which cells go without when the money runs out.
- The CSV's quotes, which keep a comma in a location from shifting the columns.
- That fire can't step between two cells of a road or a neighborhood without being in it.
- The order in which a trim takes the jobs, and that the list then has the jobs that stayed.
- That no figure outlives its plan, and that a trim which is stopped or overtaken drops nothing.
- The jobs' order and numbers after a move, the sums and the reason that the page gives for one, and
  that a list which is behind another tab's plan moves nothing.
- Undo, saving, and what becomes of a saved plan that can't be read.
- The page itself: what it passes to the rules, that it takes a saved plan only through the rule
  above, and all that it words and draws, such as the verdicts, the charts and the routes' curves.

Tests compare the arrival times, the fire's front, a drawn route, the jobs' figures and a trim with a
second model, in site/src/reference.tests, which shares only the valley and the list of jobs with the
first. The look of the page was checked by eye, and its speed by hand: 3,200 jobs take 3 to 7 seconds
to work out, and about 4 to trim. A move among 2,880 takes about half a second.

**Checked at run time.** Each time that a saved plan is read, it must have ten years, each within
budget, and no cell that's off the map or listed twice in a year.

## How the model works

- The valley is 96 by 64 cells of 50 m. Fire steps to any of a cell's eight neighbors, in a time
  that depends on the fuel, the slope and the wind. A diagonal step is no quicker than burning
  across the quicker of the two cells that it passes between.
- A fire is followed for 24 hours. It has reached a neighborhood or a road once it's in any cell of
  it, so a road is open until fire is in it, even while the next cell burns. A road is in every cell
  that it touches, even at a corner, so fire can't step over it.
- A place's worst case is the fire that arrives soonest, and its gain is that time less the soonest
  arrival with no treatment. The two may be different fires: in the example's first year, Lakeside
  has "+16 min" beside a fire that the plan doesn't delay there. "All 12 fires" shows each fire's own
  gain.
- Grazing suits grass and brush, thinning suits brush and timber, and clearing suits all three. A
  road's verges can be treated. Homes, water and the 400 m around each strike can't, since a tiny
  ring round a known strike would beat every honest plan.
- A cleared strip stops fire for one year, the one in which it's cut. From then on it only slows fire,
  as the other treatments do, and less each year, so a strip that's cut over two years is never a
  whole fence. Treatments don't add up: the best that's left counts.
- A cell has one treatment a year. A stronger one replaces a weaker, and a weaker one changes
  nothing, so erase a cell to downgrade it. Money that isn't spent doesn't carry over.
- A break is a connected patch where any work still counts. The ground behind it is the cells beside
  it that the untreated fire would come to across it, or across a corner of it. Its route ends at
  the one where the plan delays fire the most, of those that fire reaches, and goes through the break if
  that's faster than going round. If fire never reaches some of that ground, as inside a ring, the
  break's card says so, and gives a time only for the rest.

## What a job buys

- Take one job out, and leave the rest. At each of the seven places, in each of the ten years, the job
  buys the headline time with it less the headline time without it, both in whole minutes. "Not
  reached" counts as 1,440, and a figure is marked "Held off" if the job is what keeps fire out. A
  job's minutes are the sum of those 70 figures.
- Jobs lean on each other and cover for each other, so minutes have no subtotal or total.
- The cost per minute is to the nearest dollar, with halves going up. A job that buys nothing sorts as
  the dearest. A row that's still being worked out sorts last, and its three fields are empty in the
  CSV.
- No job's figure is shown, printed or downloaded for any plan but the current one. They're all worked
  out again after each change, once the ten-year charts are drawn, and off the page's thread.
- Dropping a job erases just its cells in its own year, as one step to undo. The other jobs keep their
  order. If the list turns out to be behind another tab's plan, nothing is dropped and the page says
  so, since the job may no longer buy what its row said.
- Trim takes the jobs dearest first, and of equal costs the higher number first. It drops each that
  buys nothing in the plan as it stands by then, all as one step to undo. If it's stopped, or the plan
  changes meanwhile in any tab, it drops nothing. If a stroke is under way, it waits to see whether
  that changes the plan.

## Moving a job

- An open job can be moved to any other year, with or without its figures. Nothing changes until the
  planner has picked the year and pressed "Move job".
- A move takes the whole job or none of it, changes no year but those two, and is one step to undo.
- The job keeps its cells and its treatment, and grows back from its new year. It's listed as the last
  of its treatment there, unless it touches work of that treatment and so joins that job. The other
  jobs keep their order.
- The job then closes, and the line above the list gives its old and new years and numbers. The focus
  goes to the job's number, or to the list if its year is folded. The slider and the fire stay where
  they were.
- A move overtakes a trim, as any change does, and the line then tells of both.

The ticket didn't say what happens in these cases, so they follow the rules for painting and dropping:
- **The new year already has the same or weaker work on some of its cells.** The job takes those cells
  over, which may shrink or split a weaker job. Each is charged once, so the plan gets cheaper, and the
  line says by how much. Undo brings that work back, but moving the job again doesn't.
- **It has stronger work on any of them.** The move is refused, since the job wouldn't arrive whole.
- **It would go over its budget.** The move is refused, and the page says by how much. After either
  refusal the job stays open, so that another year can be tried.
- **The list is behind another tab's plan.** Nothing is moved, the job closes, and the line says so.

## Saved plans

- There's one saved plan, which all tabs share. Each change starts from the newest that's saved, even
  in a tab that slept through another's work.
- It can't be saved as a file, and the CSV can't rebuild it. Clearing the browser's data loses it, and
  a browser that crashes may lose the last minute.
- A stroke is saved when it ends, or when the planner turns to anything else. Escape, Undo and a
  canceled touch drop it.
- "Example plan" and "Start over" replace that plan, so they ask first. Undo goes back 200 steps, and
  forgets them when the tab is reloaded or another tab saves.
- Saved work that crews couldn't do is left out, and the page says what it would have cost. The next
  change saves the plan without it.
- If the saved plan can't be read, the page says so and offers its text as a download. A tab that's
  open keeps its own plan, and a new one shows the example. The next change replaces the text, which
  is first copied to the browser's key "fuel-break-plan.unread".

## The code

In site/src, model/ has the rules, with no vars or views. state/ has what the page remembers, map/
draws the map in SVG, and panels/ has the rest of the page. The jobs' figures come from a worker that
keeps all ten years' fires, and for each job reruns only the parts that would burn sooner without it.

It uses Stet's look, icons, data_table, zoomable, undo, tabs, dialog, tooltips and shortcuts. It
leaves out toasts, since a word about a stroke belongs in the line above the map, where the painter
is looking, and one about a drop, a trim or a move above the list. A move's year is picked with
the browser's own select, since nine choices need no search or markup. It leaves out panes, since
the map's shape is fixed and the window's height sets its size.
