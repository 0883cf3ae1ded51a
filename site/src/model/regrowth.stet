// The fuel that a plan leaves standing in a given year.
import ./grid { Cell, cell_count }
import ./land { Cover, Fuel, Land, Pace }
import ./plan { Plan, Year }
import ./treatment { Treatment, treated_pace, years_lasting }

// What's left in `now` of the work that was done on a cell in the year `done`.
pub fn pace_left(cover: Cover, plan: Plan, cell: Cell, done: Year, now: Year) -> Pace {
  if done > now { return cover.pace }
  treatment = plan.seasons[done].work.get(cell) else return cover.pace
  treated_pace(cover, treatment, now - done)
}

// Treatments don't add up, and a later one doesn't wipe out an earlier. The best of them counts.
pub fn pace_in(cover: Cover, plan: Plan, cell: Cell, now: Year) -> Pace {
  claim every done: Year { result >= pace_left(cover, plan, cell, done, now) }
  claim any done: Year { result == pace_left(cover, plan, cell, done, now) }

  var slowest = pace_left(cover, plan, cell, now, now)
  for done in 0..now {
    slowest = max(slowest, pace_left(cover, plan, cell, done, now))
  }

  slowest
}

pub fn fuel_in(land: Land, plan: Plan, now: Year) -> Fuel {
  claim every cell: Cell { result[cell] == pace_in(land.covers[cell], plan, cell, now) }

  List.filled_by(cell_count, cell => pace_in(land.covers[cell], plan, cell, now))
}

// Only ground that has been paid for slows a fire, and not before the work is done. Fresh work
// always does, so a model that ignored the plan wouldn't pass.
pub proof fn only_work_slows_fire(land: Land, plan: Plan, now: Year, cell: Cell) {
  spec cover = land.covers[cell]
  spec pace = fuel_in(land, plan, now)[cell]
  claim if pace != cover.pace {
    any done: Year { done <= now and plan.seasons[done].work.has(cell) }
  }

  claim if plan.seasons[now].work.has(cell) and cover != :water { pace > cover.pace }
}

// The work that still sets a cell's pace, and how many more years it will have any effect for.
pub data Remnant { treatment: Treatment, done: Year, years_left: Int }

pub fn remnant(cover: Cover, plan: Plan, cell: Cell, now: Year) -> Remnant? {
  pace = pace_in(cover, plan, cell, now)
  if pace == cover.pace { return none }
  for done in reverse 0..=now {
    treatment = plan.seasons[done].work.get(cell) else continue
    if pace_left(cover, plan, cell, done, now) == pace {
      return Remnant { treatment, done, years_left: done + years_lasting(cover, treatment) - now }
    }
  }

  panic("some year's work set the pace")
}
