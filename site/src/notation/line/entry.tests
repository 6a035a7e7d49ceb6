// A line's names, and its result.
import ../helpers { summary }
import ../reading { Problem, Reading, read_games }
import ./drawn { Drawn, Players }

test "only the last word is the result, and any word can be a move" {
  expect summary("0-1 draw c3:e5 1-0") == ["?/?: 0-1|draw|c3:e5 > first"]
  expect summary("#3 #5 1-0") == ["?/?: #3|#5 > first"]
  expect summary("bxc4 Bxc4 1-0") == ["?/?: bxc4|Bxc4 > first"]
}

test "a result can name a player" {
  expect summary("Ada vs Ben: e4 ben won.") == ["Ada/Ben: e4 > second"]
  expect summary("Ada vs Ben: e4, e5, Ben lost") == ["Ada/Ben: e4|e5 > first"]
  expect summary("Ann vs Mary Ann: e4 Mary Ann wins") == ["Ann/Mary Ann: e4 > second"]
  expect summary("Ada VS. Ben: e4 Draw") == ["Ada/Ben: e4 > draw"]
}

test "a game with no names is its writer's, whoever moved first" {
  text = "e4 win\nd4 loss\nc4 draw"
  expect summary(text) == ["You/?: e4 > first", "You/?: d4 > second", "You/?: c4 > draw"]
  expect read_games(text).games.all(game => not game.is_order_known)
}

test "a row's names are read as any line's are" {
  expect summary("Ann vs Mary Ann: e4,e5,Mary Ann won") == ["Ann/Mary Ann: e4|e5 > second"]
  expect summary("Ann vs Mary Ann: e4\tvisit Mary\tAnn won")
    == ["Ann/Mary Ann: e4|visit Mary > first"]
  expect summary("Ada\tvs\tBen:\tchop wood\tfish\tBen\twon") == ["Ada/Ben: chop wood|fish > second"]
  expect summary("Ada vs Ben: ed:\tvs\t1-0") == ["Ada/Ben: ed:|vs > first"]
  expect summary("Ada vs Ben: e4,e5,win,,") == ["line 1: unclear_win"]
  expect summary(each("Game 7:\te4\te5\t1-0", "Ada\tBen:\te4 e5 1-0", "Ada vs Ben,e4,e5,1-0"))
    == ["line 1: unclear_names"]
}

test "a player's name isn't taken for a move, nor a move's last word for the winner" {
  expect summary("Ada vs Ben: chop wood\trob Ben\twin") == ["line 1: unclear_win"]
  expect summary("Ada vs Ben: e4 e5 Ada drew") == ["Ada/Ben: e4|e5 > draw"]
  expect summary("e4 e5 Black drew") == ["line 1: no_result"]
}

test "a move that ends with a player's name never says who won" (
  drawn: Drawn,
  players: Players,
  is_about_first: Bool,
) {
  moves =
    drawn.moves() + [Text("rob {if is_about_first { players.first } else { players.second }}")]
  for divider in [", ", ",", "\t", "\t\t", " \t "] {
    for word in ["win", "won", "loss", "lost"] {
      line = "{players.first} vs {players.second}: {moves.join(divider)}{divider}{word}"
      expect read_games(line) == Reading { problems: [Problem { line: 1, mistake: :unclear_win }] }
    }
  }
}
