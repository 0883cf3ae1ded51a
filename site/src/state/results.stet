// What the model says about the plan.
import worker
import ../model/forecast { Forecast, headline }
import ../model/breaks { Passage, breaks_in, passage }
import ../model/grid { Cell }
import ../model/patches { middle_of }
import ../model/places { Area, Place }
import ../words
import ../model/regrowth { fuel_in }
import ../model/spread { spread }
import ../model/valley { valley }
import ./document
import ./editing
import ./viewing
import ../model/outlook { Outlook }

pub live wild = Forecast(valley, valley.wild_fuel())
pub live wild_fire = @wild.fire(viewing.scenario)

// Twelve fires are too slow to run at each move of the brush, so these wait for a stroke to end.
pub live planned = Forecast(valley, fuel_in(valley, document.plan, editing.year))
pub live headlines = Place.all.map(place => headline(@planned, @wild, place.cells()))

// All ten years' headlines come a moment after each change to the plan.
pub var outlook: Outlook? = none
pub var is_outlook_stale = true

pub live is_looking_ahead = look_ahead.running

task look_ahead {
  restart on document.plan

  @is_outlook_stale = true

  // A run of quick changes, as when Undo is held down, starts only one search.
  await sleep(150ms)
  plan = document.plan
  @outlook = await worker.run(() => Outlook(valley, plan))
  @is_outlook_stale = false
}

// The fire on the map follows a stroke as it's drawn.
pub live draft_fuel = fuel_in(valley, editing.draft, editing.year)
pub live fire = spread(valley, @draft_fuel, viewing.scenario.wind, viewing.scenario.strike.cell())

pub data Break { letter: Text, cells: Area, middle: Cell, passage: Passage }

live standing = breaks_in(valley, @draft_fuel)

pub live breaks = List.filled_by(@standing.size, i => {
  cells = @standing[i]
  Break {
    letter: words.letter(i),
    middle: middle_of(cells),
    passage: passage(valley, cells, @fire, @wild_fire),
    cells,
  }
})
