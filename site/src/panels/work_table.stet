// The work list, a year at a time.
import browser
import icons { Icon }
import extra/data_table
import ../state/document
import ../state/editing
import ../state/viewing
import ../words
import ../work_list { Item, as_csv, subtotal, total, work_list }

fn show_on_map(item: Item) {
  editing.choose_year(item.year)
  viewing.show_break(item.middle, none)
  viewing.return_to_map()
}

pub view WorkTable() {
  live items = work_list(document.plan)
  live whole = total(@items)
  live columns = [
    data_table.column("number", "Job", width: 72),
    data_table.column("year_name", "Year", hidden: true),
    data_table.column("treatment", "Treatment", width: 170),
    data_table.column("location", "Where"),
    data_table.column("hectares", "Hectares", width: 110, numeric: true),
    data_table.column("cost", "Cost", width: 120, numeric: true),
  ]
  live table = data_table.table(@items, item => "{item.number}", @columns, is_paged: false)

  <div class="table-heading">
    <p class="total">
      <strong>{words.dollars(@whole.cost)}</strong>
      " for {@items.size.with_noun("job", "jobs")}, treating {@whole.hectares} ha"
    </p>
    <button
      class="small"
      disabled={@items.is_empty()}
      on.click={Files.download(File([as_csv(@items)], "work-list.csv"))}
    >
      <Icon name={icons.download}/>
      "Download CSV"
    </button>
    <button class="small" disabled={@items.is_empty()} on.click={Window.print()}>
      <Icon name={icons.printer}/>"Print"
    </button>
  </div>
  <data_table.GroupedTable
    table={@table}
    label="Work list"
    group_by="year_name"
    class="work-table"
    empty="There's no work yet. Whatever you paint on the map is costed here."
  >
    view cell(item, field) {
      match field {
        "treatment" => <span class="treatment">
          <span class="swatch {item.treatment.name}"></span>{item.treatment.label}
        </span>
        "location" => <button class="link" data-tip="Show on the map" on.click={show_on_map(item)}>
          {item.location}
        </button>
        "cost" => "{words.dollars(item.cost)}"
        else => "{@table.cell_text(item, field)}"
      }
    }
    view subtotal(group, field) {
      first = @table.rows_at(group.positions).first() else return
      in_year = subtotal(@items, first.year)
      match field {
        "hectares" => "{in_year.hectares}"
        "cost" => "{words.dollars(in_year.cost)}"
        else => ""
      }
    }
  </data_table.GroupedTable>
}
