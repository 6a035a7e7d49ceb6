// Fits a move's name into its chamber.
import unicode
import ./spiral { Cell, Point, facing_degrees, distance_at }

const size_range = 1.8     // How many times the smallest name the largest may be.
const letter_width = 0.62  // In font sizes, and on the generous side.
const line_height = 1.0
const padding = 9.0

pub data Label { at: Point, degrees: F64, size: F64 }

// Level text is easiest to read, so a name is only turned if that lets it be much larger. It's
// none if the name would be smaller than `smallest` every way.
pub fn fit(name: Str, cell: Cell, smallest: F64) -> Label? {
  outward = facing_degrees(cell.turn(), cell.height())
  largest = smallest * size_range
  level = fit_at(name, cell, 0.0, largest)
  along = fit_at(name, cell, upright(outward + 90.0), largest)
  across = fit_at(name, cell, upright(outward), largest)
  turned = if along.size >= across.size { along } else { across }
  best = if level.size >= max(smallest, 0.75 * turned.size) { level } else { turned }
  if best.size >= smallest { best } else { none }
}

fn fit_at(name: Str, cell: Cell, degrees: F64, largest: F64) -> Label {
  width = letter_width * F64(max(unicode.display_width(name), 1))
  slant = (degrees - facing_degrees(cell.turn(), cell.height())).to_radians()
  (cos, sin) = (slant.cos().abs(), slant.sin().abs())

  // A long chamber curves away from straight text, so only some of its length is of use.
  length = min(cell.length(), 0.6 * distance_at(cell.turn(), cell.height()))
  by_thickness = (cell.thickness() - padding) / (width * cos + line_height * sin)
  by_length = (length - padding) / (width * sin + line_height * cos)
  Label { at: cell.center(), degrees, size: min(largest, min(by_thickness, by_length)) }
}

fn upright(degrees: F64) -> F64 { (degrees + 90.0).floor_mod(180.0) - 90.0 }

test "a name shrinks to fit, and is left out if it can't be read" {
  roomy = Cell { from: 0.0, to: 0.2, inner: 0.5, outer: 0.7 }
  expect fit("e4", roomy, 10.0)?.size == 18.0 and fit("e4", roomy, 10.0)?.degrees == 0.0
  expect (fit("build the long hall by the river", roomy, 10.0)?.size else 18.0) < 18.0
  expect fit("e4", Cell { ..roomy, to: 0.002 }, 10.0) is none
}
