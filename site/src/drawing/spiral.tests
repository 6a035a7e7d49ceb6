// The area inside a cell's path, by the shoelace formula.
fn area(cell: Cell) -> F64 {
  var text = cell.outline()
  for letter in ["M", "L", "Q", "Z"] { text = text.replace(letter, " ") }
  numbers = text.words().list().map(word => word.to_float() else panic("not a number"))
  var twice = 0.0
  for at in 0..numbers.size by 2 {
    next = (at + 2) % numbers.size
    twice += numbers[at] * numbers[next + 1] - numbers[next] * numbers[at + 1]
  }

  twice.abs() / 2.0
}

test "within a ring, a chamber's area is in proportion to its games" {
  (tenth, ring) = (F64(each(0..10)), F64(each(0..6)))
  whole = Cell {
    from: turn_at(0.0),
    to: turn_at(1.0),
    inner: ring / 6.0,
    outer: (ring + 1.0) / 6.0,
  }

  part = Cell { ..whole, from: turn_at(tenth / 10.0), to: turn_at((tenth + 1.0) / 10.0) }
  expect (area(part) / area(whole) - 0.1).abs() < 0.001
}

test "each whorl rests on the one before" {
  turn = each(0.0, 0.3, 1.7)
  (above, below) = (point_at(turn, 0.0), point_at(turn + 1.0, 1.0))
  expect (above.x - below.x).hypot(above.y - below.y) < 0.001
}
