// How the page writes its figures, and what it says about a change.
import ./model/forecast { Delay, Scenario, minutes }
import ./model/step { Seconds, unreached }
import ./model/grid { Cell }
import ./model/patches { bearing_of }
import ./model/painting { Obstacle }
import ./model/places { Place }
import ./model/plan { Year, yearly_budget }
import ./model/treatment { Treatment }
import ./move { Refusal }
import ./work_list { ListedJob }

pub fn dollars(amount: Int) -> Text { "${amount.with_commas()}" }

pub fn year_name(year: Year) -> Text { "Year {year + 1}" }

pub fn arrival(time: Seconds) -> Text {
  if time == unreached { "Not reached" } else { "{minutes(time).with_commas()} min" }
}

pub fn gain(delay: Delay) -> Text {
  if delay.minutes_gained() == 0 { return "No gain" }
  if delay.is_held_off() { "Held off" } else { "+{delay.minutes_gained().with_commas()} min" }
}

pub fn scenario(shown: Scenario) -> Text {
  "{shown.strike.label}, {shown.wind.label.lower_ascii()}"
}

pub fn places(named: [Place]) -> Text { named.map(place => place.label).join(", ") }

// Breaks are lettered as a spreadsheet's columns are.
pub fn letter(index: Int) -> Text {
  last = "{Char(u8(65 + index % 26))}"
  if index < 26 { last } else { letter(index / 26 - 1) + last }
}

expect [0, 25, 26, 27, 702].map(letter) == ["A", "Z", "AA", "AB", "AAA"]

pub fn whereabouts(cell: Cell) -> Text {
  bearing = bearing_of(cell)
  "{bearing.meters.with_commas()} m {bearing.direction.name} of {bearing.from.label}"
}

// A sentence for each kind of obstacle that a stroke met, or none if it met none.
pub fn skipped(obstacles: Set<Obstacle>, treatment: Treatment) -> Text? {
  if obstacles.is_empty() { return none }
  Obstacle.all.filter(it => obstacles.has(it)).map(it => why_skipped(it, treatment)).join(" ")
}

table why_skipped(obstacle: Obstacle, treatment: Treatment) -> Str {
  :over_budget | _      => "This year's budget ran out. Erase something, or move on to another year."
  :roadless    | _      => "Crews can't reach the roadless ground around a strike, so it was skipped."
  :unsuited    | :graze => "Goats only graze grass and brush, so the rest was skipped."
  :unsuited    | :thin  => "Only brush and timber can be thinned, so the rest was skipped."
  :unsuited    | :clear => "Homes and water can't be cleared, so they were skipped."
}

pub fn nothing_to_erase(year: Year) -> Text {
  "There's no {year_name(year)} work there. Each year's work is erased in its own year."
}

pub const repeated_in_part = "This year's budget only covered some of last year's work."

pub fn started_over(can_undo: Bool) -> Text {
  "All ten years are empty now." + if can_undo { " Undo brings the plan back." } else { "" }
}

pub fn took_example(can_undo: Bool) -> Text {
  "This is the example plan." + if can_undo { " Undo brings yours back." } else { "" }
}

pub fn dropped(job: ListedJob) -> Text {
  "Dropped job {job.number}, which saves {dollars(job.cost)}. Undo brings it back."
}

pub const too_late_to_drop = "The plan had just changed, so nothing was dropped."

pub fn trimmed(jobs: Int, saved: Int) -> Text {
  if jobs == 0 {
    return "There's nothing to trim, since every job buys some time."
  }

  "The trim dropped {jobs.with_noun("job", "jobs")} and saved {dollars(saved)}. No headline changed."
}

pub const trim_overtaken = "The plan changed during the trim, so it dropped nothing."
pub const trim_stopped = "The trim was stopped, so it dropped nothing."
pub const trim_failed = "The trim couldn't be worked out, so it dropped nothing."

// A move only saves money where the job lands on work that its new year already had.
pub fn moved(job: ListedJob, now: ListedJob, saved: Int) -> Text {
  news =
    "Moved job {job.number} from {job.year_name} to {now.year_name}. It's now job {now.number}."
  if saved == 0 { return news }
  "{news} It takes the place of {dollars(saved)} of that year's work on the same ground."
}

pub fn not_moved(refusal: Refusal, year: Year) -> Text {
  match refusal {
    :stronger_work => "Nothing was moved. {year_name(year)} already has a stronger treatment on this job's ground, so the job can't go there whole."
    :over_budget(excess) => "Nothing was moved. {year_name(year)} would be {dollars(excess)} over its budget of {dollars(yearly_budget)}."
  }
}

pub const too_late_to_move = "The plan had just changed, so nothing was moved."
