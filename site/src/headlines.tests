import test_tabs { css, open_tab, wait }
import ./model/places { Place }
import ./test_helpers/browsing {
  cells_in, cleared, draw, ends_of, go_to_year, open_empty, route_of,
}
import ./test_helpers/plans { Corners, ring }
import ./test_helpers/reference { Work }

with test_tabs

// This lies between Raven Peak and Alder Flat.
const across_the_gale: Corners = [(53, 20), (60, 26), (65, 32)]

test "with no treatment, every place has its worst case and no gain" {
  expect open_empty().texts(css(".place")) == reference.headlines([])
}

test "the headlines agree with the second model, as the work is done and as it grows back" {
  set_time_limit(120s)
  tab = open_empty()
  draw(tab, across_the_gale)
  tab.click("Graze")
  draw(tab, [(44, 38), (56, 37), (61, 36)])
  tab.click("Thin")
  draw(tab, [(28, 9), (27, 17)])
  painted = ["graze", "thin", "clear"].map(name => (name, cells_in(tab, ".fresh.{name} .fill")))
  for age in [0, 1, 3] {
    go_to_year(tab, age + 1)
    expect tab.texts(css(".place"))
      == reference.headlines(painted.map(((name, cells)) => Work { name, age, cells }))
    expect age == 3 or tab.count(css(".place .gain.some")) >= 2
  }
}

test "choosing a place shows its worst fire as it arrives, and the route that it takes" {
  tab = open_empty()
  tab.click(css(".place.lakeside button"))
  expect tab.texts(css(".place.lakeside .detail")) == ["Coyote Knob, west breeze"]
  expect tab.texts(css(".sidebar .segmented [aria-pressed=true]")) == ["Coyote Knob", "West breeze"]
  expect tab.texts(css(".label.lakeside .when")) == ["58 min"]
    and tab.texts(css(".minute")) == ["59 min"]
  (start, (column, row)) = ends_of(tab, ".to-place .route")
  expect start == (58, 53) and Place.lakeside.cells().has(96 * row + column)
}

test "the route that's drawn to a place goes round a strip, a cell at a time, in the time shown" {
  tab = open_empty()
  draw(tab, across_the_gale)
  strip = cleared(tab)
  tab.click(css(".place.alder_flat button"))
  tab.click(css(".sidebar .segmented button", text: "Raven Peak"))
  tab.click(css(".sidebar .segmented button", text: "Northeast gale"))
  route = route_of(tab, ".to-place .route")
  all_times = reference.times_of([Work { name: "clear", age: 0, cells: strip }], 0, 0)
  times = route.map(((column, row)) => all_times[96 * row + column])
  expect route[0] == (78, 11) and route.any(((column, row)) => column < 53 and row <= 20)
  for i in 1..route.size {
    ((from_x, from_y), (x, y)) = (route[i - 1], route[i])
    expect max((x - from_x).abs(), (y - from_y).abs()) == 1 and times[i - 1] < times[i]
    expect not strip.has((x, y)) and not (strip.has((from_x, y)) and strip.has((x, from_y)))
  }

  expect times.last() == Place.alder_flat.cells().map(cell => all_times[cell]).min()
  expect tab.texts(css(".label.alder_flat .when"))[0]
    .starts_with("{times[times.size - 1] / 60} min +")
}

test "the map's labels are for the fire that's shown, and not for the worst" {
  tab = open_empty()
  draw(tab, across_the_gale)
  planned = reference.arrivals([Work { name: "clear", age: 0, cells: cleared(tab) }])[0]
  wild = reference.arrivals([])[0]
  expect tab.texts(css(".label .when")) == List.filled_by(7, i => {
    gain = planned[i] / 60 - wild[i] / 60
    "{planned[i] / 60} min" + if gain > 0 { " +{gain}" } else { "" }
  })

  expect planned[0] > wild[0] + 600
}

test "a diamond of cleared cells holds every fire off a neighborhood, for one year" {
  tab = open_empty()
  draw(tab, ring)
  expect cleared(tab).size == 32
  expect tab.texts(css(".place.alder_flat"))
    == ["Alder Flat Not reached Held off By any tested fire worst was 48 min"]
  tab.click(css(".place.alder_flat button"))
  expect tab.attribute(css(".to-place .route"), "d") == ""
  go_to_year(tab, 2)
  expect not tab.has_text(css(".place.alder_flat"), "Not reached")
}

test "the table of all the fires agrees with the second model, and marks each worst case" {
  tab = open_empty()
  draw(tab, across_the_gale)
  tab.click("All 12 fires")
  planned = reference.arrivals([Work { name: "clear", age: 0, cells: cleared(tab) }])
  wild = reference.arrivals([])
  var expected = List<Text>()
  for fire, times in planned {
    var row = "{reference.strikes[fire / 4].0}, {reference.winds[fire % 4].0}"
    for place, time in times {
      is_worst = planned.all(other => other[place] >= time)
      gain = time / 60 - wild[fire][place] / 60
      row.add(if is_worst { " Worst case: {time / 60}" } else { " {time / 60}" })
      if gain > 0 { row.add(" +{gain}") }
    }

    expected.push(row)
  }

  expect tab.texts(css(".fire-table tbody tr")) == expected
}

test "a figure in that table shows its fire on the map" {
  tab = open_empty()
  tab.click("All 12 fires")
  minutes = reference.arrivals([])[7][1] / 60
  tab.click(test_tabs.in_row("Lookout Ridge, still air", "{minutes}"))
  expect tab.texts(css(".sidebar .segmented [aria-pressed=true]")) == ["Lookout Ridge", "Still air"]
  expect tab.texts(css(".label.pinecrest .when")) == ["{minutes} min"]
  expect ends_of(tab, ".to-place .route").0 == (11, 22)
}

test "a place's chart has the gain of each year's headline, and is dimmed until it's up to date" {
  set_time_limit(120s)
  tab = open_empty()
  wait(1s)
  chart = css(".place.lakeside .decade")
  go_to_year(tab, 2)
  tab.click("Graze")
  draw(tab, [(72, 42), (73, 45), (77, 48)])
  expect tab.attribute(chart, "aria-busy") == "true"
  wait(1s)
  expect tab.attribute(chart, "aria-busy") == "false"

  cells = cells_in(tab, ".fresh.graze .fill")
  [fresh, regrown, wild] = [0, 1, 9].map(age => {
    (reference.arrivals([Work { name: "graze", age, cells }]).map(row => row[3]).min() else 0) / 60
  }) else panic("there are three ages")

  gains = "no gain, +{fresh - wild} min, +{regrown - wild} min" + ", no gain".repeat(7)
  expect tab.attribute(chart, "aria-label") == "By year: {gains}"
  height = tab.attribute(css(".place.lakeside .now .gained"), "height")?.to_float()
  expect height == F64(24 * (fresh - wild)) / 30.0
}

test "every place's chart agrees with its own card in each of the example's ten years" {
  set_time_limit(120s)
  tab = open_tab("/")
  wait(1s)
  var gains = List<List<Text>>()
  for year in 1..=10 {
    go_to_year(tab, year)
    gains.push(tab.texts(css(".place .gain")).map(gain => gain.lower_ascii()))
  }

  for i, place in Place.all {
    expect tab.attribute(css(".place.{place.name} .decade"), "aria-label")
      == "By year: " + gains.map(year => year[i]).join(", ")
  }

  expect gains[0] != gains[1] and gains[0][0] != gains[0][1]
}
