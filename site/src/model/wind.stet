// The winds that every plan is tested under.
import ./grid { Direction }

// `drags` are percentages of the time that fire takes in still air. The first is for running with
// the wind, and each after it is for another eighth of a turn away, until fire backs into the wind.
pub table Wind | label: Str       | speed: Int | toward: Direction | drags: [Int; 5] {
  northeast    | "Northeast gale" | 60         | :southwest        | [25, 45, 110, 180, 220]
  south        | "South gusts"    | 40         | :north            | [35, 55, 105, 160, 190]
  west         | "West breeze"    | 25         | :east             | [45, 60, 100, 140, 160]
  calm         | "Still air"      | 0          | :north            | [100, 100, 100, 100, 100]
}

pub fn Wind.drag(self, heading: Direction) -> Int { @drags[@toward.eighths_to(heading)] }
