// What divides a line's moves: spaces, commas, or the cells of a row.
import ../helpers { summary }
import ../reading { read_games }
import ./drawn { Drawn, numbered }

test "moves are separated by spaces or commas" {
  expect summary("take wood, build  hut, 1-0") == ["?/?: take wood|build hut > first"]
  expect summary("e4,e5,1-0") == ["?/?: e4|e5 > first"]
  expect summary("3,4 5,5 1-0") == ["?/?: 3,4|5,5 > first"]
}

test "each cell of a spreadsheet's row is one move" {
  expect summary("chop wood,fish,build hut,loss") == ["You/?: chop wood|fish|build hut > second"]
  expect summary("chop wood\tfish\tbuild hut\tloss") == ["You/?: chop wood|fish|build hut > second"]
  expect summary("chop\twood,fish,win") == ["You/?: chop wood|fish > first"]
  expect summary("e4,e5,win,,,") == ["You/?: e4|e5 > first"]
  expect summary("3,4\t5,5\twin") == ["You/?: 3,4|5,5 > first"]
  expect summary("e4,d5,ed:  ,win") == ["You/?: e4|d5|ed: > first"]
}

test "a lone cell's words are separate moves" {
  expect summary("e4 e5 Nf3{each(",", "\t", ", ", ",,", "\t \t", ",\t")}win")
    == ["You/?: e4|e5|Nf3 > first"]
  expect summary("chop wood,loss,,") == ["You/?: chop|wood > second"]
  expect summary("chop wood, fish\twin") == ["You/?: chop wood|fish > first"]
  expect summary("e4 e5\tNf3,\twin") == ["You/?: e4|e5|Nf3 > first"]
}

test "a line is only a row if its result comes after a tab, or straight after a comma" {
  expect summary(each("3,4 5,5 win", "3,4, 5,5, win")) == ["You/?: 3,4|5,5 > first"]
  expect summary("e4 e5\tNf3 win") == ["You/?: e4|e5|Nf3 > first"]
  expect summary("e4 e5\tNf3\t win") == ["You/?: e4 e5|Nf3 > first"]
  expect summary(each("e4 e5 win,,", "e4, e5, win,", "e4\te5\twin,", ",,,"))
    == ["line 1: no_result"]
}

expect summary("chop wood\tfish\t win") == ["You/?: chop wood|fish > first"]

test "a game is the same with commas and spaces, bare commas or tabs" (
  drawn: Drawn,
  has_numbers: Bool,
) {
  moves = if has_numbers { numbered(drawn.moves()) } else { drawn.moves() }
  for divider in [", ", ",", "\t"] {
    line = "{drawn.heading()} {moves.join(divider)}{divider}{drawn.result()}"
    expect read_games(line) == drawn.reading(drawn.moves())
  }
}

type Slack = tight | spaces | no_break_spaces | empty_cell | blank_cell

fn Slack.text(self, divider: Str) -> Text {
  match self {
    :tight => ""
    :spaces => "  "
    :no_break_spaces => "\u{a0}"
    :empty_cell => divider
    :blank_cell => "{divider} {divider}"
  }
}

test "empty cells, and spaces around a cell, change nothing" (
  drawn: Drawn,
  before: Slack,
  after: Slack,
) {
  for divider in [",", "\t"] {
    (left, right) = (before.text(divider), after.text(divider))
    cells = drawn.moves().map(move => "{left}{move}{right}{divider}").join("")
    line = "{left}{drawn.heading()}{cells}{drawn.result()}{right}"
    expect read_games(line) == drawn.reading(drawn.moves())
  }
}

test "spaces between a tab and the result change nothing" (drawn: Drawn, slack: Slack) {
  line = "{drawn.heading()} {drawn.moves().join("\t")}\t{slack.text("\t")}{drawn.result()}"
  expect read_games(line) == drawn.reading(drawn.moves())
}
