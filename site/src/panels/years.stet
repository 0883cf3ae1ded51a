// The year slider, with what's spent in each year.
import ../model/plan { Year, year_count, yearly_budget }
import ../model/treatment { Treatment }
import ../state/editing
import ../words

pub view Years() {
  live spent = editing.draft.seasons[editing.year].cost()

  <section class="panel years" aria-label="Year">
    <div class="summary">
      <h2>{words.year_name(editing.year)}</h2>
      <p class="money">
        <strong>{words.dollars(yearly_budget - @spent)}</strong>
        " left of {words.dollars(yearly_budget)}"
      </p>
    </div>
    <div class="timeline">
      <div class="bars">
        for year in 0..year_count { <YearBar year={year}/> }
      </div>
      <input
        type="range"
        aria-label="Year to show and paint"
        min="1"
        max={year_count}
        value={editing.year + 1}
        on.input={if Year.of(value - 1) is some(year) { editing.choose_year(year) }}
      />
    </div>
    <button class="small" disabled={not editing.can_repeat} on.click={editing.repeat_last_year()}>
      "Repeat last year"
    </button>
  </section>
}

view YearBar(year: Year) {
  live season = editing.draft.seasons[year]

  // The slider does the same for the keyboard.
  <button
    class="plain year"
    tabindex="-1"
    aria-pressed={year == editing.year}
    aria-label="{words.year_name(year)}: {words.dollars(@season.cost())}"
    on.click={editing.choose_year(year)}
  >
    <span class="number">"{year + 1}"</span>
    <span class="bar">
      for treatment in Treatment.all {
        cost = treatment.price * @season.cells_with(treatment).size
        <span class={treatment.name} style.width="{F64(cost) * 100.0 / yearly_budget}%"></span>
      }
    </span>
  </button>
}
