// Changes the games under a player who's being looked at.
import test_tabs { css, wait }
import ./helpers { chambers, open_with, paste_games }

with test_tabs

test "adding games keeps a player who was shown without being chosen" {
  tab = open_with("Ada vs Ben: e4 1-0")
  paste_games(tab, "Ada vs Ben: e4 1-0\nBen vs Cy: d4 1-0")
  expect chambers(tab) == ["e4: 1 game, 100%"]
}

test "mending a name's case keeps that player" {
  tab = open_with("Ada vs ben: e4 1-0")
  tab.type("Results for", "ben (1 game)")
  paste_games(tab, "Ada vs Ben: e4 1-0")
  expect chambers(tab) == ["e4: 1 game, 0%"]
}

test "undoing a removal brings back the player too" {
  tab = open_with("Ada vs Ben: e4 1-0")
  tab.type("Results for", "Ben (1 game)")
  tab.click("Edit my games")
  tab.type("Games", "")
  tab.click("Remove my games")
  tab.click("Undo")
  wait(1s)
  expect chambers(tab) == ["e4: 1 game, 0%"]
}
