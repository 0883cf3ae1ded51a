// A small bar chart of the minutes that a place gains in each year.
import ../model/forecast { Delay }
import ../model/places { Place }
import ../state/editing
import ../state/results
import ../words

const chart_height = 24

// Every chart has the same scale, so that places can be compared. A taller bar is cut off.
const minutes_at_top = 30

fn bar_height(delay: Delay) -> F64 {
  F64(min(delay.minutes_gained(), minutes_at_top) * chart_height) / minutes_at_top
}

pub view Decade(place: Place) {
  live delays = results.outlook?.by_year(place) else []
  live summary = "By year: " + @delays.map(delay => words.gain(delay).lower_ascii()).join(", ")

  <svg
    class="decade"
    viewBox="0 0 80 {chart_height + 3}"
    role="img"
    aria-label={@summary}
    aria-busy={results.is_outlook_stale}
    data-tip={@summary}
  >
    for year, delay in @delays key year {
      <g class.now={year == editing.year}>
        <rect
          class="gained"
          x={8 * year}
          y={F64(chart_height) - bar_height(delay)}
          width="6"
          height={bar_height(delay)}
        />
        <rect class="tick" x={8 * year} y={chart_height + 1} width="6" height="2"/>
      </g>
    }
  </svg>
}
