// The shape of a nautilus. A place on it is given by how many turns it lies back from the shell's
// mouth, and by its height in the whorl, from 0 at the inner wall to 1 at the outer. Each whorl
// rests exactly on the one before, so the heart is the same spiral after its first turn.

const radius = 600.0
const growth = 2.6  // How many times wider the shell is after each turn.
const mouth_degrees = 30.0
const wall_bow = 0.013  // How far a wall curves away from the mouth, in turns.
const steps_per_turn = 120.0
const corner = 9.0

pub data Point { x: F64, y: F64 }

// A piece of the whorl. `from` is the edge that's nearer the mouth.
pub data Cell { from: F64, to: F64, inner: F64, outer: F64 }

// The turn at which this share of the outer whorl's area has gone by. The whorl narrows, so equal
// angles would flatter the moves near the mouth.
pub fn turn_at(share: F64) -> F64 {
  area_left = 1.0 - share * (1.0 - 1.0 / (growth * growth))
  -area_left.ln() / (2.0 * growth.ln())
}

fn bowed(turn: F64, height: F64) -> F64 { turn + wall_bow * 4.0 * height * (1.0 - height) }

fn degrees_at(turn: F64, height: F64) -> F64 { mouth_degrees - 360.0 * bowed(turn, height) }

// The way that a wall faces. The spiral widens as it turns, so that's not quite straight outward.
pub fn facing_degrees(turn: F64, height: F64) -> F64 {
  degrees_at(turn, height) - (growth.ln() / 360.0.to_radians()).atan().to_degrees()
}

pub fn distance_at(turn: F64, height: F64) -> F64 {
  radius * growth.pow(-bowed(turn, height)) * (1.0 + height * (growth - 1.0)) / growth
}

pub fn point_at(turn: F64, height: F64) -> Point {
  (angle, distance) = (degrees_at(turn, height).to_radians(), distance_at(turn, height))
  Point { x: distance * angle.cos(), y: distance * angle.sin() }
}

pub fn Cell.turn(self) -> F64 { (@from + @to) / 2.0 }
pub fn Cell.height(self) -> F64 { (@inner + @outer) / 2.0 }
pub fn Cell.center(self) -> Point { point_at(@turn(), @height()) }

// Its size through the middle, round the spiral and across it.
pub fn Cell.length(self) -> F64 {
  distance_at(@turn(), @height()) * (360.0 * (@to - @from)).to_radians()
}

pub fn Cell.thickness(self) -> F64 {
  distance_at(@turn(), 1.0) * (1.0 - 1.0 / growth) * (@outer - @inner)
}

pub fn Cell.is_empty(self) -> Bool { @to - @from < 0.00001 or @outer - @inner < 0.00001 }

// The cell as an SVG path, with rounded corners.
pub fn Cell.outline(self) -> Text {
  if @is_empty() { return "" }
  turns = (@to - @from) * min(corner / @length(), 0.5)
  heights = (@outer - @inner) * min(corner / @thickness(), 0.5)
  (from, to, inner, outer) = (@from + turns, @to - turns, @inner + heights, @outer - heights)

  "M{place(from, @inner)}"
    + side(from, @inner, to, @inner)
    + "Q{place(@to, @inner)} {place(@to, inner)}"
    + side(@to, inner, @to, outer)
    + "Q{place(@to, @outer)} {place(to, @outer)}"
    + side(to, @outer, from, @outer)
    + "Q{place(@from, @outer)} {place(@from, outer)}"
    + side(@from, outer, @from, inner)
    + "Q{place(@from, @inner)} {place(from, @inner)}Z"
}

// A line round the spiral, as an SVG path.
pub fn arc(from: F64, to: F64, height: F64) -> Text { line_between(from, height, to, height) }

pub fn line_between(turn: F64, height: F64, end_turn: F64, end_height: F64) -> Text {
  "M{place(turn, height)}" + side(turn, height, end_turn, end_height)
}

fn side(turn: F64, height: F64, end_turn: F64, end_height: F64) -> Text {
  extent = (end_turn - turn).abs() * steps_per_turn + (end_height - height).abs() * 24.0
  steps = extent.ceil().to_int_clamped(1, 1000)
  var path = ""
  for step in 1..=steps {
    part = F64(step) / F64(steps)
    path.add("L{place(mix(turn, end_turn, part), mix(height, end_height, part))}")
  }

  path
}

fn place(turn: F64, height: F64) -> Text {
  point = point_at(turn, height)
  "{point.x.to_fixed(1)} {point.y.to_fixed(1)}"
}

pub fn mix(from: F64, to: F64, part: F64) -> F64 { from + (to - from) * part }
