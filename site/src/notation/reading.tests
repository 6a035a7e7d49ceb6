// What holds for any text. The tests of each notation are in line/ and pgn/.
import ../rules/games { Seat }
import ./helpers { summary }

expect summary("Ada vs Ben: e4 e5 1-0") == ["Ada/Ben: e4|e5 > first"]
expect summary("e4 e5 0-1\r\n\n# A note\n  d4 ½-½") == ["?/?: e4|e5 > second", "?/?: d4 > draw"]
expect summary("Ada vs Ben: 0-1") == ["Ada/Ben:  > second"]
expect summary("\u{feff}1. e4\u{a0}e5 2.Nf3\t2... Nc6 1/2-1/2") == ["?/?: e4|e5|Nf3|Nc6 > draw"]

test "a name is the same in any case" {
  expect summary("Zoë vs Ben: a 1-0\nben vs ZOË: b 1-0")
    == ["Zoë/Ben: a > first", "Ben/Zoë: b > first"]
}

test "a line that's unclear is reported, and the rest are still read" {
  expect summary("e4 e5\n\nd4 1-0") == ["?/?: d4 > first", "line 1: no_result"]
  expect summary("e4 e5 Black {each("won", "wins", "lost", "loses")}") == ["line 1: no_result"]
  expect summary("Ada vs Ben: e4 win") == ["line 1: unclear_win"]
  expect summary("Ada vs Ben e4 1-0") == ["line 1: unclear_names"]
  expect summary("Ada vs: e4 1-0") == ["line 1: unclear_names"]
  expect summary("Game 7: e4 1-0") == ["line 1: unclear_names"]
  expect summary("Ada vs ada: e4 1-0") == ["line 1: same_names"]
  expect summary("Nf6 21. Qd2 1-0") == ["line 1: starts_midway"]
}

type Name = e4 | d5 | pass | draw

test "written games are read back" (written: List<(List<Name>, Seat?)>, has_commas: Bool) {
  lines = written.map(((moves, winner)) => {
    score = match winner {
      none => "draw"
      some(:first) => "1-0"
      some(:second) => "0-1"
    }

    "Ada vs Ben: {moves.map(move => Text(move.name)).join(if has_commas { ", " } else { " " })} {score}"
  })

  games = read_games(lines.join("\n")).games
  expect games.map(game => (game.moves.value, game.winner))
    == written.map(((moves, winner)) => (moves.map(move => Text(move.name)), winner))
}

test "no text makes a game with one player on both sides, or an empty move" (text: Text) {
  for game in read_games("{text} 1-0\nAda vs {text}: {text} 1-0").games {
    expect game.first is none or game.first != game.second
    expect game.moves.all(move => not move.is_empty())
  }
}

// An address, and a chamber's id, have a line for each move.
test "no move has a line break in it" (text: Text) {
  gap = each("\r", "\u{b}", "\u{85}", "\u{2028}")
  moves = "a{gap}, b{gap}{text}, c{gap}, 1-0"
  for game in read_games("{moves}\n[Event \"x\"]\n{moves}").games {
    expect game.moves.join("\n").lines().map(line => Text(line)) == game.moves.value
  }
}
