# Fuel Break Planner

A wildfire prevention district has $80,000 a year to spend on a made-up valley. Paint grazing,
thinning and cleared strips on its hills, and see how many minutes they buy four neighborhoods and
three escape roads, against three lightning strikes in each of four winds.

1. **Choose a place** to see the fire that reaches it soonest, and the route that it takes.
2. **Drag on the map** to treat the ground. The fire changes course as you paint, and a dashed arrow
   shows its fastest way past each break.
3. **Move the year slider** to let the plants grow back, and to spend each year's budget.
4. **Take the work list** to the meeting, on paper or as CSV.

The page opens on an example plan, and keeps yours in the browser. Press `?` for the keys.

It's a toy for starting a discussion. Its numbers are invented, and its fire throws no embers.

    stet run --watch    # serves it at http://127.0.0.1:8080
    stet prove          # proves the claims
    stet test           # runs the tests, many of them in Chromium
    stet release        # writes the site to site/dist

It's written in Stet, whose pages are experimental. It has been tried only in Chromium.

## An open question

The brief takes each headline from a neighborhood's "worst tested case". Here that's the fire that
**arrives soonest**, and the gain is that time less the soonest arrival with no treatment. The two
may be different fires. It could instead mean the fire with the smallest gain, but that's usually
one that the work isn't aimed at, so most plans would score zero. "All 12 fires" shows each fire's
own gain.

## The rules, and what's proved

| Rule | Proved, for every plan | In site/src/model |
|-|-|-|
| Treatment never makes fire arrive earlier. | No plan brings fire to any cell sooner than no treatment would. Adding work never brings it sooner either, or lowers a headline. Painting only adds work. | guarantees, painting |
| Fire never slips diagonally through a continuous cleared strip. | If a year's cleared cells and water fence a strike in, even touching only at corners, that year's fire reaches nothing outside the fence. The line between two positions of the pointer has no gaps. | guarantees, line |
| Each cell is charged once per treatment year. | A year's jobs charge each treated cell once, at its treatment's price, and charge for no other. They add up to the year's cost, which is never over budget. Painting a cell again charges only for an upgrade. | jobs, plan |
| Each headline comes from the worst tested case. | None of the 12 fires reaches any part of a place sooner than its headline says, and the one that it names arrives just then. The gain is never negative. | forecast, guarantees |

It's also proved that each arrival time is that of the fastest route, given the time of each step,
and that the search for it always ends. The claims use the code's own ideas of which cells are
neighbors, what each treatment costs and which is stronger, so those are only tested.

**The rest is only tested.** That's the time of a step and the rates of regrowth; finding the breaks
and tracing the routes; grouping cells into jobs, and turning those into the work list's rows and
CSV; joining a drag's lines into a stroke; undo and saving; and the page itself, with what it passes
to the rules and what it draws. Page tests compare the arrival times and the fire's front with a
second model, in site/src/reference.tests, which shares only the valley with the first. The look of
the page was checked by eye.

## How the model works

- The valley is 96 by 64 cells of 50 m. Fire steps to any of a cell's eight neighbors, in a time
  that depends on the fuel, the slope and the wind. A diagonal step is no quicker than burning
  across the quicker of the two cells that it passes between.
- A fire is followed for 24 hours. It has reached a neighborhood or a road once it's in any cell of
  it. Minutes are rounded down.
- Grazing suits grass and brush, thinning suits brush and timber, and clearing suits all three. A
  road's verges can be treated. Homes, water and the 400 m around each strike can't, since a tiny
  ring round a known strike would beat every honest plan.
- A cleared strip can't burn in the year that it's cut. From then on it only slows fire, as the
  other treatments do, and less each year. Treatments don't add up: the best that's left counts.
- A cell has one treatment a year. A stronger one replaces a weaker, and a weaker one changes
  nothing, so erase a cell to downgrade it. Money that isn't spent doesn't carry over.
- A break is a connected patch where any work still counts. Its route ends at the spot behind it
  where the plan delays fire the most, and goes through the break if that's faster than going round.

## The code

In site/src, model/ has the rules, with no vars or views. state/ has what the page remembers, map/
draws the map in SVG, and panels/ has the rest of the page.

It uses Stet's look, icons, data_table, zoomable, undo, tabs, dialog, tooltips and shortcuts. It
leaves out toasts, since a word about a stroke belongs in the line above the map, where the painter
is looking, and panes, since the map's shape is fixed and the window's height sets its size.
