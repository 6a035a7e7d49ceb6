// Where a pearl's two beads go, so that each is on its own chamber and neither hides the other.
import ./spiral { Cell, Point, arc, line_between, mix, point_at }

// These are shares of a ring's thickness.
const resting_height = 0.12
const usual_radius = 0.27
const lift = 0.02

const black_size = 0.72  // As a share of a white bead's.
const clearance = 2.0

pub data Bead { at: Point, radius: F64 }
pub data Strand { white: Bead, black: Bead, thread: Text }

// The beads grow with the smallest name, so that they can be seen on a small screen.
pub fn strand(better: Cell, worse: Cell, smallest_name: F64) -> Strand {
  (white_turn, black_turn) = (turn_toward(better, worse), turn_toward(worse, better))
  white_height = mix(better.inner, better.outer, resting_height)
  var white = Bead {
    at: point_at(white_turn, white_height),
    radius: radius_on(better, smallest_name),
  }

  var black_height = mix(worse.inner, worse.outer, resting_height)
  var black = Bead {
    at: point_at(black_turn, black_height),
    radius: black_size * radius_on(worse, smallest_name),
  }

  if are_apart(white, black) {
    return Strand { white, black, thread: arc(white_turn, black_turn, better.inner) }
  }

  // There's no room along the ring, so they shrink to fit across it, and the black one moves out.
  white.radius = min(white.radius, usual_radius * better.thickness())
  black.radius = min(black.radius, black_size * usual_radius * worse.thickness())
  while not are_apart(white, black) and black_height < worse.outer {
    black_height += lift * (worse.outer - worse.inner)
    black.at = point_at(black_turn, black_height)
  }

  Strand { white, black, thread: line_between(white_turn, white_height, black_turn, black_height) }
}

// A bead sits toward the move that it's compared with, which keeps it clear of the name.
fn turn_toward(cell: Cell, other: Cell) -> F64 {
  mix(cell.from, cell.to, if other.from < cell.from { 0.22 } else { 0.78 })
}

fn radius_on(cell: Cell, smallest_name: F64) -> F64 {
  (usual_radius * cell.thickness()).clamp(0.85 * smallest_name, 1.4 * smallest_name)
}

fn are_apart(one: Bead, other: Bead) -> Bool {
  (one.at.x - other.at.x).hypot(one.at.y - other.at.y) >= one.radius + other.radius + clearance
}
