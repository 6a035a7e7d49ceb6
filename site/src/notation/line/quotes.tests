// A spreadsheet's quoted cells.
import ../helpers { lines, summary }
import ../reading { read_games }
import ./drawn { Drawn, Note, annotated, exported, numbered }

test "a quoted cell is one move, without its marks" {
  row = each(`chop wood,"fish, twice",win`, "\"chop wood\"\t\"fish, twice\"\t\"win\"")
  expect summary(row) == ["You/?: chop wood|fish, twice > first"]
  expect summary(`"e4","e5","win"`) == ["You/?: e4|e5 > first"]
  expect summary(`"Ada vs Ben: e4","e5","0-1","",""`) == ["Ada/Ben: e4|e5 > second"]
  expect summary(`"chop wood",loss`) == ["You/?: chop wood > second"]
}

test "a doubled mark stands for one, and a mark in an unquoted cell stays" {
  expect summary(each(`"say ""go""",fish,win`, `say "go",fish,win`))
    == [`You/?: say "go"|fish > first`]
}

test "a row whose quoted cell isn't closed is left out, and the next is read" {
  expect summary(lines([`fish,"chop wood,win`, "fish,plow,win"]))
    == ["You/?: fish|plow > first", "line 1: unclosed_cell"]
}

test "a mark only opens a cell at its start, or after the names" {
  expect summary(`"go" now,6" move,win`) == [`You/?: "go" now|6" move > first`]
  expect summary(`plow, "fish, twice" ," win "`) == ["You/?: plow|fish, twice > first"]
  expect summary(`Ada vs Ben: "fish, twice",plow,1-0`) == ["Ada/Ben: fish, twice|plow > first"]
  expect summary("a,\"b\tc\twin") == [`You/?: a,"b|c > first`]
}

test "marks are part of their moves on a line that isn't a row" {
  expect summary(each(`"e4" "e5" win`, `"e4", "e5", win`)) == [`You/?: "e4"|"e5" > first`]
  expect summary(each(`"e4 e5 win`, `"e4, e5, win`)) == [`You/?: "e4|e5 > first`]
}

test "a lone move is only kept whole by its own marks" {
  expect summary(each(`chop wood,"loss"`, `"",chop wood,loss`)) == ["You/?: chop|wood > second"]
  expect summary(`"Ada vs Ben:",1. e4 e5,"{a, b}",1-0`) == ["Ada/Ben: e4|e5 > first"]
  expect summary("\"Ada vs Ben:\"{each(",", "\t")}\"1-0\"") == ["Ada/Ben:  > first"]
  expect summary("\"chop wood\"\tfish,\twin") == ["You/?: chop wood|fish, > first"]
}

expect summary(`"Ito, Ben vs Ada: e4",e5,"Ito, Ben lost"`) == ["Ito, Ben/Ada: e4|e5 > second"]

test "marks don't hide a row's mistake" {
  expect summary(`"Ada vs ada: e4",e5,1-0`) == ["line 1: same_names"]
  expect summary("\"Game 7:\"\te4\te5\t1-0") == ["line 1: unclear_names"]
  expect summary(`Ada vs Ben: e4,"e5,Ben won"`) == ["line 1: unclear_win"]
  expect summary(each(`e4,"e5,win"`, `"e4","e5"`, "e4\t\"e5\twin\"")) == ["line 1: no_result"]
  expect summary(each(`"e4","e5","win`, `a,"b,"c",win`, `a,"b"",win`, "a\t\"b\twin"))
    == ["line 1: unclosed_cell"]
}

test "a comment may stand beside a quoted cell, and have marks of its own" {
  expect summary(`1. plow {so,"},"fish, twice" {a},1-0`) == ["?/?: plow|fish, twice > first"]
  expect summary(`"1. plow","{a} fish, twice","$2 1-0"`) == ["?/?: plow|fish, twice > first"]
}

expect summary(`1. a, "b, c", 1-0, ,`) == ["line 1: no_result"]

table Awkward    | text: Str {
  comma          | "fish, twice"
  bare_comma     | "3,4"
  first_comma    | ",a"
  last_comma     | "a,b,"
  like_a_row     | "a,b,win"
  tab            | "rest\ta while"
  speech         | `say "go"`
  quotation      | `"go"`
  lone_mark      | `"`
  like_two_cells | `a","b`
}

test "a spreadsheet's row is read back, whatever its cells hold" (
  drawn: Drawn,
  awkward: List<Awkward>,
  is_quoted: [Bool; 5],
  has_numbers: Bool,
  are_names_apart: Bool,
) {
  moves =
    awkward.map(move => Text(move.text)) + drawn.moves() + awkward.map(move => Text(move.text))
  var cells = if has_numbers { numbered(moves) } else { copy moves }
  if are_names_apart {
    cells.insert(0, drawn.heading())
  } else {
    cells[0] = "{drawn.heading()} {cells[0]}"
  }

  cells += [drawn.result(), "", ""]
  for divider in [",", "\t"] {
    expect read_games(exported(cells, divider, is_quoted))
      == drawn.reading(moves.map(move => move.replace("\t", " ")))
  }
}

test "a quoted move stays whole even if it's the only one" (
  drawn: Drawn,
  awkward: Awkward,
  has_number: Bool,
) {
  for move in ["chop wood", awkward.text] {
    cells = ["{drawn.heading()} {if has_number { `1. {a, b}` } else { "" }} {move}", drawn.result()]
    for divider in [",", "\t"] {
      expect read_games(exported(cells, divider, [true, false]))
        == drawn.reading([move.replace("\t", " ")])
    }
  }
}

// The spreadsheet divides the row wherever it can, even inside a name or a comment.
test "a row is the same after a spreadsheet has opened it and quoted its cells" (
  drawn: Drawn,
  notes: List<Note>,
  is_quoted: [Bool; 5],
) {
  parts = annotated([drawn.heading()] + numbered(drawn.moves()) + [drawn.result()], notes)
  for divider in [",", "\t"] {
    cells = "{parts[0]} {parts[1..].join(divider)}".split_text(divider).map(cell => Text(cell))
    expect read_games(exported(cells, divider, is_quoted)) == drawn.reading(drawn.moves())
  }
}
