// Plans that several files' tests start from, and what their jobs buy.
import random
import ../appraisal { Appraisal }
import ../model/grid { cell_at }
import ../model/painting
import ../model/plan { Plan, Year }
import ../model/stroke { Stroke, Width }
import ../model/treatment { Treatment }
import ../model/valley { valley }
import ../model/worth { Worth }
import ../work_list { ListedJob }

// The column and the row of each turn of a drag.
pub type Corners = List<(Int, Int)>

// Either of these gives Lakeside as long as both do.
pub const twin_strips: List<Corners> = [[(72, 42), (72, 48)], [(74, 42), (74, 48)]]

// This goes all the way round Alder Flat.
pub const ring: Corners = [(51, 21), (59, 29), (51, 37), (43, 29), (51, 21)]

fn paint(edit plan: Plan, year: Year, treatment: Treatment, width: Width, corners: Corners) {
  cells = corners.map(((column, row)) => cell_at(column, row))
  var stroke = Stroke(:treat(treatment), year, width, cells[0])
  for cell in cells { stroke.extend_to(cell) }
  plan = stroke.applied_to(plan, valley).plan
}

// Clears a 50 m strip along each line, in Year 10.
pub fn plan_of_strips(lines: [Corners]) -> Plan {
  var plan = Plan.empty()
  for line in lines { paint(edit plan, 9, :clear, :narrow, line) }
  plan
}

// A few strokes across the way to Lakeside, in the last three years. They often overlap.
pub fn scattered_plan(seed: u8) -> Plan {
  var rng = random.new(seed), plan = Plan.empty()
  for _ in 0..5 {
    line: Corners = [(71 + rng.below(4), 41 + rng.below(2)), (72 + rng.below(5), 45 + rng.below(5))]
    paint(edit plan, 7 + rng.below(3), Treatment.all[rng.below(3)], Width.all[rng.below(2)], line)
  }

  plan
}

// Each year's whole budget goes on 320 grazed cells, none of which touches another.
pub fn longest_plan() -> Plan {
  spots = List.filled_by(48 * 32, i => cell_at(2 * (i % 48), 2 * (i / 48)))
  var plan = Plan.empty()
  for year in 0..10 { _ = painting.paint(edit plan, valley, year, :graze, spots) }
  plan
}

// The text of a saved plan with this work, in this order, and only in its first year. It's written
// by hand, so it can hold what the page would never save.
pub fn saved_with(work: [(Int, Text)]) -> Text {
  entries = work.map(((cell, name)) => "[{cell},\"{name}\"]").join(",")
  `{"seasons":[{"work":[` + entries + "]}" + `,{"work":[]}`.repeat(9) + "]}"
}

pub fn appraise(plan: Plan) -> List<(ListedJob, Worth)> {
  var appraisal = Appraisal(valley, plan), found = List<(ListedJob, Worth)>()
  while appraisal.next() is some(job) { found.push(job) }
  found
}

pub fn minutes_bought(plan: Plan) -> List<Int> { appraise(plan).map(((_, worth)) => worth.minutes) }
