import ../rules/helpers { moves, trunk_of }
import ../rules/shell { grow }

fn shell_after(text: Str) -> Shell {
  grow(
    trunk_of([
      ("a x", 3, 0, 0), ("a", 1, 0, 0), ("b x p", 2, 0, 0), ("b y", 1, 0, 0), ("c", 1, 0, 0),
    ]),
    moves(text),
    6,
  )
}

fn is_at(cell: Cell, shares: (F64, F64), heights: (F64, F64)) -> Bool {
  errors = [
    cell.from - turn_at(shares.0),
    cell.to - turn_at(shares.1),
    cell.inner - heights.0,
    cell.outer - heights.1,
  ]
  errors.all(error => error.abs() < 0.000001)
}

fn chamber_in(shell: Shell, text: Str) -> Chamber {
  shell.chambers.first_where(chamber => chamber.sequence == moves(text))
    else panic("no such chamber")
}

test "a chamber gets its share of the games, in the ring of its move" {
  shell = shell_after("")
  expect is_at(camera_on(shell).cell(chamber_in(shell, "b x")), (0.5, 0.75), (1.0 / 3.0, 2.0 / 3.0))
  expect is_at(camera_on(shell).ending(chamber_in(shell, "a")), (0.375, 0.5), (0.0, 1.0 / 3.0))
}

test "an unfurled chamber's games fill the whorl, and the others fold away" {
  (whole, unfurled) = (shell_after(""), shell_after("b"))
  camera = camera_on(whole).toward(camera_on(unfurled), 1.0)
  expect is_at(camera.cell(chamber_in(unfurled, "b x")), (0.0, 2.0 / 3.0), (0.0, 0.5))
  expect is_at(camera.cell(chamber_in(unfurled, "b y")), (2.0 / 3.0, 1.0), (0.0, 0.5))
  expect ["a x", "b", "c"].all(text => camera.cell(chamber_in(whole, text)).is_empty())
}
