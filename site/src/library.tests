// Changes the games under a player who's being looked at.
import test_tabs { BrowserTab, css, open_tab, wait }
import unicode
import ./helpers { chambers, click_save, open_with, paste_games }

with test_tabs

test "adding games keeps a player who was shown without being chosen" {
  tab = open_with("Ada vs Ben: e4 1-0")
  paste_games(tab, "Ada vs Ben: e4 1-0\nBen vs Cy: d4 1-0")
  expect chambers(tab) == ["e4: 1 game, 100%"]
}

test "mending a name's case keeps that player" {
  tab = open_with("Ada vs ben: e4 1-0")
  tab.type("Results for", "ben (1 game)")
  paste_games(tab, "Ada vs Ben: e4 1-0")
  expect chambers(tab) == ["e4: 1 game, 0%"]
}

test "undoing a removal brings back the player too" {
  tab = open_with("Ada vs Ben: e4 1-0")
  tab.type("Results for", "Ben (1 game)")
  tab.click("Edit my games")
  tab.type("Games", "")
  tab.click("Remove my games")
  tab.click("Undo")
  wait(1s)
  expect chambers(tab) == ["e4: 1 game, 0%"]
}

const club = "Ada vs ben: e4 1-0\nben vs Ada: d4 1-0"

table Change | text: Str {
  busier     | "Cy vs Di: a 1-0\nCy vs Di: a 1-0\nCy vs Ada: a 1-0\nAda vs ben: a 1-0\nben vs Ada: a 1-0"
  respelled  | "Cy vs BEN: a 1-0\nBEN vs Cy: a 1-0\nCy vs ADA: a 1-0"
  unrelated  | "Cy vs Di: a 1-0"
  removed    | ""
}

fn side_shown(tab: BrowserTab) -> (Text, List<Text>) {
  (unicode.lower(tab.value("Results for")), tab.texts(css(`.segmented [aria-pressed="true"]`)))
}

test "a side that still has games outlasts any change, and Undo brings it back" {
  set_time_limit(240s)
  (is_chosen, change) = (each(false, true), each(Change.all))
  tab = open_with(club)
  if is_chosen {
    tab.type("Results for", "ben (2 games)")
    tab.click("Moving second")
  }

  before = side_shown(tab)
  tab.click("Edit my games")
  tab.type("Games", change.text)
  click_save(tab)
  if change is :busier | :respelled { expect side_shown(tab) == before }
  tab.click("Undo")
  expect side_shown(tab) == before
}

test "adding games keeps the side that was chosen" {
  set_time_limit(120s)
  tab = open_tab("/")
  paste_games(tab, "Ada vs Ben: e4 1-0")
  tab.type("Results for", "Ben (1 game)")
  paste_games(tab, "Ada vs Ben: e4 1-0\nAda vs Cy: d4 1-0")
  expect chambers(tab) == ["e4: 1 game, 0%"]
}
