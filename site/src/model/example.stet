// A first draft of a plan, so that a visitor has something to look at and improve on.
import ./grid { Column, Row, cell_at }
import ./plan { Plan, Year }
import ./stroke { Stroke, Width }
import ./treatment { Treatment }
import ./valley { valley }

data Sketch { years: List<Year>, treatment: Treatment, width: Width, corners: List<(Column, Row)> }

const sketches = [
  // A strip from the lake turns the gale away from Alder Flat, and goats guard its south side.
  Sketch {
    years: [0, 3],
    treatment: :clear,
    width: :narrow,
    corners: [(64, 30), (58, 24), (51, 21)],
  },
  Sketch {
    years: [1, 2, 4],
    treatment: :graze,
    width: :wide,
    corners: [(62, 29), (57, 24), (52, 22)],
  },
  Sketch {
    years: [0, 1, 2, 3, 4],
    treatment: :graze,
    width: :medium,
    corners: [(61, 35), (55, 36), (47, 37)],
  },

  // Lakeside and Pinecrest are open to the west wind.
  Sketch {
    years: [0, 2, 4],
    treatment: :graze,
    width: :medium,
    corners: [(72, 42), (73, 45), (77, 48)],
  },
  Sketch {
    years: [0, 2, 4],
    treatment: :graze,
    width: :medium,
    corners: [(29, 16), (31, 19), (35, 20)],
  },
  Sketch { years: [0], treatment: :thin, width: :medium, corners: [(28, 11), (28, 15)] },

  // Thinning lasts, so it's done a patch at a time.
  Sketch { years: [1], treatment: :thin, width: :medium, corners: [(34, 44), (35, 50), (34, 54)] },
  Sketch { years: [3], treatment: :thin, width: :medium, corners: [(37, 19), (41, 17), (42, 13)] },
]

fn drawn() -> Plan {
  var plan = Plan.empty()
  for sketch in sketches {
    corners = sketch.corners.map(((column, row)) => cell_at(column, row))
    for year in sketch.years {
      var stroke = Stroke(:treat(sketch.treatment), year, sketch.width, corners[0])
      for corner in corners { stroke.extend_to(corner) }
      plan = stroke.applied_to(plan, valley).plan
    }
  }

  plan
}

pub const example = drawn()
