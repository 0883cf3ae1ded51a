// What's known about the cell under the pointer.
import ../model/forecast { Delay }
import ../model/grid { Cell }
import ../model/places { is_roadless }
import ../model/regrowth { remnant }
import ../model/valley { valley }
import ../state/editing
import ../state/results
import ../words

fn ground(cell: Cell) -> Text {
  described = "{valley.covers[cell].label} at {valley.heights[cell]} m"
  if is_roadless(cell) { "{described}, roadless" } else { described }
}

fn work(cell: Cell) -> Text? {
  left = try remnant(valley.covers[cell], editing.draft, cell, editing.year)
  last_year = editing.year + left.years_left
  "{left.treatment.label} in {words.year_name(left.done)}, lasts through Year {last_year}"
}

fn fire(cell: Cell) -> Text {
  delay = Delay { planned: results.fire.times[cell], wild: results.wild_fire.times[cell] }
  if delay.is_held_off() { return "Fire doesn't get here" }
  arrival = "Fire in {words.arrival(delay.planned)}"
  if delay.minutes_gained() > 0 { "{arrival} ({words.gain(delay)})" } else { arrival }
}

pub view Readout() {
  if editing.cursor is some(cell) {
    <p class="readout">
      <span>{ground(cell)}</span>
      if work(cell) is some(described) { <span>{described}</span> }
      <strong>{fire(cell)}</strong>
    </p>
  }
}
