// A second, slow model, for checking the figures on the page. It takes the valley, with its places,
// and the list of jobs from the real one. Its rules and its numbers are written out again.
import ../model/places { Place }
import ../model/valley { valley }
import ../work_list { ListedJob }

// Some cells that were treated so many years ago.
pub data Work { name: Text, age: Int, cells: List<(Int, Int)> }

pub const not_reached = 86_400

pub const strikes: List<(Text, Int, Int)> = [
  ("Raven Peak", 78, 11), ("Lookout Ridge", 11, 22), ("Coyote Knob", 58, 53),
]

// The percentages are for heading north, northeast and so on.
pub const winds: List<(Text, List<Int>)> = [
  ("northeast gale", [180, 220, 180, 110, 45, 25, 45, 110]),
  ("south gusts", [35, 55, 105, 160, 190, 160, 105, 55]),
  ("west breeze", [100, 60, 45, 60, 100, 140, 160, 140]),
  ("still air", [100, 100, 100, 100, 100, 100, 100, 100]),
]

const steps: List<(Int, Int)> = [
  (0, -1), (1, -1), (1, 0), (1, 1), (0, 1), (-1, 1), (-1, 0), (-1, -1),
]

const bare = 1_000_000

fn paces_after(works: [Work]) -> List<Int> {
  wild = valley.covers.map(cover => [200, 300, 400, 500, bare][Int(cover)])
  var paces = copy wild
  for work in works {
    for (x, y) in work.cells {
      cell = 96 * y + x
      growth = work.age * [3, 2, 1][Int(valley.covers[cell])]
      percent = match work.name {
        "graze" => 400 - 75 * growth
        "thin" => 600 - 50 * growth
        else => if work.age == 0 { bare } else { 1000 - 75 * growth }
      }

      paces[cell] = max(paces[cell], wild[cell] * percent / 100)
    }
  }

  paces
}

// A cell goes back in the queue each time that a quicker way to it is found.
pub fn times_of(works: [Work], strike: Int, wind: Int) -> List<Int> {
  paces = paces_after(works)
  var times = List.filled(96 * 64, not_reached), queue = Deque<(Int, Int)>()
  (_, start_x, start_y) = strikes[strike]
  times[96 * start_y + start_x] = 0
  queue.push_back((start_x, start_y))
  while queue.pop_front() is some((x, y)) {
    for heading, (dx, dy) in steps {
      if not (0 <= x + dx < 96 and 0 <= y + dy < 64) { continue }
      (from, to) = (96 * y + x, 96 * (y + dy) + x + dx)
      var pace = paces[to], length = 100
      if dx != 0 and dy != 0 {
        (pace, length) = (max(pace, min(paces[from + dx], paces[from + 96 * dy])), 141)
      }

      slope = (100 - 2 * (valley.heights[to] - valley.heights[from])).clamp(50, 150)
      time = times[from] + pace * (winds[wind].1[heading] * slope * length / 10_000) / 100
      if pace < bare and time < times[to] {
        times[to] = time
        queue.push_back((x + dx, y + dy))
      }
    }
  }

  times
}

// The seconds until each place is reached, for each strike in turn and each wind in turn.
pub fn arrivals(works: [Work]) -> List<List<Int>> {
  List.filled_by(12, i => {
    times = times_of(works, i / 4, i % 4)
    Place.all.map(place => place.cells().map(cell => times[cell]).min() else not_reached)
  })
}

// What each place's card should say, as long as some fire reaches it.
pub fn headlines(works: [Work]) -> List<Text> {
  (planned, wild) = (arrivals(works), arrivals([]))
  Place.all.map(place => {
    times = planned.map(row => row[Int(place)])
    soonest = times.min() else 0
    worst = times.find(soonest) else 0
    before = (wild.map(row => row[Int(place)]).min() else 0) / 60
    gain = if soonest / 60 == before { "No gain" } else { "+{soonest / 60 - before} min" }
    "{place.label} {soonest / 60} min {gain} {strikes[worst / 4].0}, {winds[worst % 4].0} worst was {before} min"
  })
}

// Each place's soonest arrival in each year, in whole minutes, if just these jobs are done.
pub fn minutes_by_year(jobs: [ListedJob]) -> List<List<Int>> {
  wild = arrivals([])
  List.filled_by(10, year => {
    works = jobs.filter(job => job.year <= year).map(job => Work {
      name: job.treatment.name,
      age: year - job.year,
      cells: job.cells.map(cell => (cell % 96, cell / 96)),
    })

    rows = if works.is_empty() { wild } else { arrivals(works) }
    Place.all.map(place => (rows.map(row => row[Int(place)]).min() else 0) / 60)
  })
}
