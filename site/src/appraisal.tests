import ./model/example { example }
import ./model/places { Place }
import ./test_helpers/plans { appraise, plan_of_strips, ring, scattered_plan, twin_strips }
import ./test_helpers/reference

// Each figure that isn't a plain zero.
fn gains(worth: Worth) -> List<Text> {
  Place.all.flat_map(
    place => List
      .filled_by(10, year => (year, worth.at(place, year)))
      .filter_map(((year, figure)) => {
        if figure.minutes == 0 and not figure.is_held_off { return none }
        "{place.label} {year + 1}: {figure.minutes}"
          + if figure.is_held_off { " held off" } else { "" }
      })
  )
}

test "what the example's jobs buy" {
  set_time_limit(120s)
  jobs = appraise(example)
  expect jobs.map(((_, worth)) => worth.minutes)
    == [20, 80, 29, 21, 50, 62, 1, 18, 3, 18, 21, 50, 8, 0, 18, 1, 26, 21, 33]

  // Job 2's is 112.50 before it's rounded.
  prices = jobs.map(((job, worth)) => worth.cost_per_minute(job.cost))
  expect prices[0] == 1400 and prices[1] == 113 and prices[2] == 466 and prices[13] is none
  expect jobs[0].1.places_helped() == [:alder_flat, :valley_road]
  expect jobs[2].1.places_helped() == [:alder_flat, :north_grade, :valley_road]
  expect gains(jobs[5].1) == [
    "Quail Hollow 2: 14", "Quail Hollow 3: 14", "Quail Hollow 4: 14", "Quail Hollow 5: 13",
    "Quail Hollow 6: 7",
  ]
  expect gains(jobs[16].1)
    == ["Alder Flat 5: 9", "Alder Flat 6: 3", "Valley Road 5: 9", "Valley Road 6: 5"]
}

test "two strips that cover for each other buy nothing" {
  expect appraise(plan_of_strips(twin_strips)).map(((_, worth)) => gains(worth)) == [[], []]
}

test "a ring that keeps fire out buys the rest of the day" {
  [(job, worth)] = appraise(plan_of_strips([ring])) else panic("a ring is one job")
  expect gains(worth) == ["Alder Flat 10: 1392 held off", "Valley Road 10: 1"]
  expect worth.minutes == 1393 and job.cost == 64_000 and worth.cost_per_minute(job.cost) == 46
}

test "a job beside the ring that keeps fire out isn't said to hold it off" {
  jobs = appraise(plan_of_strips([ring, twin_strips[0]]))
  expect gains(jobs[1].1) == ["Lakeside 10: 3"]
}

test "every figure is the second model's" {
  set_time_limit(240s)
  plan = scattered_plan(u8(each(0..3)))
  with_all = reference.minutes_by_year(work_list(plan))
  jobs = appraise(plan)
  expect jobs.any(((_, worth)) => worth.minutes > 0)
  for (job, worth) in jobs {
    without = reference.minutes_by_year(work_list(plan).filter(other => other != job))
    for year in 0..10 {
      expect Place.all.map(place => worth.at(place, year).minutes)
        == Place.all.map(place => with_all[year][Int(place)] - without[year][Int(place)])
    }
  }
}
