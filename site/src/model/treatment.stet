// What a crew can do to a cell, what that costs, and how it wears off.
import fields
import json { Json }
import ./land { Cover, Pace, fireproof }

// `slowdown` is a percentage of the wild pace. It loses `fading` with each stage of regrowth.
// The rows go from the weakest treatment to the strongest.
pub table Treatment | label: Str      | price: Int | slowdown: Int | fading: Int {
  graze             | "Grazing"       | 250        | 400           | 75
  thin              | "Thinning"      | 500        | 600           | 50
  clear             | "Cleared strip" | 2000       | 1000          | 75
}

pub Treatment is Json, fields.Fields

pub fn Treatment.is_at_least(self, other: Treatment) -> Bool { Int(self) >= Int(other) }

pub table suits(treatment: Treatment, cover: Cover) -> Bool {
  _      | :homes or :water => false
  :graze | :timber          => false
  :thin  | :grass           => false
  _      | _                => true
}

// Light fuels grow back first.
table stages_a_year(cover: Cover) -> Int {
  :grass => 3
  :brush => 2
  else   => 1
}

// How many years ago the work was done.
pub type Age = Int where 0 <= it <= 100

// A cleared strip is bare soil in the year that it's cut. After that it only slows a fire.
pub fn treated_pace(cover: Cover, treatment: Treatment, age: Age) -> Pace {
  claim result >= cover.pace
  claim (result == fireproof) == (cover == :water or treatment == :clear and age == 0)

  if cover == :water or treatment == :clear and age == 0 { return fireproof }
  slowdown = treatment.slowdown - treatment.fading * stages_a_year(cover) * age
  cover.pace * max(slowdown, 100) / 100
}

// How many years a treatment has any effect for, counting the one in which it's done.
pub fn years_lasting(cover: Cover, treatment: Treatment) -> Int {
  (treatment.slowdown - 100).ceil_div(treatment.fading * stages_a_year(cover))
}

pub proof fn stronger_is_slower(cover: Cover, weaker: Treatment, stronger: Treatment, age: Age) {
  require stronger.is_at_least(weaker)
  claim treated_pace(cover, stronger, age) >= treated_pace(cover, weaker, age)
}

pub proof fn regrowth_only_fades(cover: Cover, treatment: Treatment, age: Age, later: Age) {
  require later >= age
  claim treated_pace(cover, treatment, later) <= treated_pace(cover, treatment, age)
}
