// Every tested fire's time to every place, which is what the headlines are chosen from.
import fields
import extra/data_table
import ../model/forecast { Delay, Scenario, scenarios }
import ../model/places { Place }
import ../state/editing
import ../state/results
import ../state/viewing
import ../words

// `index` is the fire's position in `scenarios`.
data Row { index: Int, fire: Text }
Row is fields.Fields

pub view FireTable() {
  live rows =
    List.filled_by(scenarios.size, index => Row { index, fire: words.scenario(scenarios[index]) })
  live columns = [data_table.column("fire", "Fire", sortable: false, width: 186)] + Place.all.map(
    place => data_table.column(
      place.name,
      place.label,
      sortable: false,
      width: 82,
      numeric: true,
      has_data: false,
    )
  )
  live table = data_table.table(@rows, row => row.fire, @columns, is_paged: false)

  <p class="caption">
    "Minutes until each fire arrives in {words.year_name(editing.year)}, and how many of them the plan gains. Each place's worst case is marked."
  </p>
  <data_table.Table
    table={@table}
    label="All tested fires"
    cards={false}
    class="fire-table pin-first"
  >
    view cell(row, field) {
      if Place.from_name(field) is some(place) {
        <Arrival scenario={scenarios[row.index]} place={place}/>
      } else {
        "{row.fire}"
      }
    }
  </data_table.Table>
}

view Arrival(scenario: Scenario, place: Place) {
  live delay = Delay {
    planned: results.planned.arrival(scenario, place.cells()),
    wild: results.wild.arrival(scenario, place.cells()),
  }

  live is_worst = results.headlines[Int(place)].worst == scenario and not @delay.is_held_off()

  <button
    class="plain arrival"
    class.worst={@is_worst}
    on.click={
      viewing.show_fire_at(place, scenario, @delay)
      viewing.return_to_map()
    }
  >
    if @is_worst { <span class="sr-only">"Worst case: "</span> }
    if @delay.is_held_off() {
      <small>"Held off"</small>
    } else {
      "{forecast.minutes(@delay.planned)}"
      if @delay.minutes_gained() > 0 { <small>" +{@delay.minutes_gained()}"</small> }
    }
  </button>
}
