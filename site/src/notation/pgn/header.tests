// What a PGN game's tags say about it.
import ../helpers { lines, summary }
import ../reading { read_games }
import ./drawn { Drawn, Ending }

test "PGN tags may share a line with each other, or with the moves" {
  text = each(
    lines([`[White "Ada"] [Black "Ben"]`, "1. e4 e5 1-0"]),
    `[White "Ada"] [Black "Ben"] 1. e4 e5 1-0`,
    lines([`[White "Ada" ]`, `[Black "Ben"] 1. e4 e5 1-0`]),
  )
  expect summary(text) == ["Ada/Ben: e4|e5 > first"]
}

test "a PGN game from a set-up position, or against oneself, is left out" {
  expect summary(lines([`[FEN "8/8/8/8/8/8/k7/7K w - - 0 1"]`, "1. Kg1 1/2-1/2"]))
    == ["line 1: set_up"]
  expect summary(lines([`[White "Ada"]`, `[Black "ada"]`, "1. e4 1-0"])) == ["line 1: same_names"]
}

test "a PGN game from the usual position is read" {
  position = "rnbqkbnr/pppppppp/8/8/8/8/PPPPPPPP/RNBQKBNR w KQkq - 0 1"
  expect summary(lines(["[FEN \"{position}\"]", "1. e4 1-0"])) == ["?/?: e4 > first"]
}

test "a game is only read if its Result tag agrees, or says nothing" (drawn: Drawn, tag: Ending) {
  text = drawn.one_line(true)
  is_contradicted = tag != :unfinished and tag != drawn.ending
  expect read_games("[Result \"{tag.text}\"] {text}").games
    == if is_contradicted { [] } else { read_games(text).games }
}
