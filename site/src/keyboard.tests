// Uses the page with no mouse.
import test_tabs { BrowserTab, css, open_tab, wait }
import ./helpers { chambers, open_with, season, showing }

with test_tabs

test "games can be typed and saved by keyboard" {
  tab = open_tab("/")
  tab.set_frame_rate(4)
  tab.press_in("Paste your games", "enter")
  tab.type("Games", "e4 1-0")
  for _ in 0..4 { tab.press("tab") }
  expect tab.is_focused("Grow the shell")
  tab.press("enter")
  wait(1s)
  expect chambers(tab) == ["e4: 1 game, 100%"]
}

// Goes round the page or its dialog, and gives the name of each control that gets the focus.
fn reached_by(tab: BrowserTab, key: Str) -> Set<Text> {
  var names = Set<Text>()
  for _ in 0..30 {
    tab.press(key)
    if tab.count(css(":focus")) == 1 { names.add(tab.name_of(css(":focus"))) }
  }

  names
}

test "Tab and Shift+Tab reach every control, and change nothing" {
  set_time_limit(120s)
  key = each("tab", "shift+tab")
  games = "Ada vs Ben: e4 e5 1-0\n  Ben vs Ada: e4 c5 1-0\nunfinished"
  tab = open_with(games)
  on_page = [
    "Collection", "Edit my games", "Start", "e4: 2 games, 50%", "Results for", "Either way",
    "Moving first", "Moving second", "See why", "Next moves", "Score", "e4",
  ]
  reached = reached_by(tab, key)
  expect on_page.filter(name => not reached.has(name)) == []

  tab.press_in("Edit my games", "enter")
  in_dialog = ["Games", "Left out", "Add a file", "Download", "Cancel", "Grow the shell"]
  reached_in_dialog = reached_by(tab, key)
  expect in_dialog.filter(name => not reached_in_dialog.has(name)) == []
  expect tab.value("Games") == games
}

test "the games can be narrowed and cleared by keyboard" {
  set_time_limit(120s)
  tab = open_with(season)
  tab.press_in("Narrow or compare", "enter")
  tab.press("tab")

  // The month and the day are the same, whichever the browser asks for first.
  for digit in "03032026".chars { tab.press("{digit}") }
  expect showing(tab)[0] == "Showing 2 of 8 games"
  controls = ["From", "To", "Opponent", "Variant", "Time control", "Compare at", "Clear"]
  tab.focus("Narrow or compare")
  reached = reached_by(tab, "tab")
  expect controls.filter(name => not reached.has(name)) == []
  tab.press_in("Opponent", "down")
  expect showing(tab)[0] == "Showing 1 of 8 games"
  tab.press_in("Clear", "enter")
  expect showing(tab) == [] and tab.is_focused("Narrow or compare")
}
