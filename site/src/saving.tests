// Saves games while storage fills up, and while another tab saves too.
import test_tabs { BrowserTab, css, open_tab, wait }
import ./helpers { chambers, paste_games }

with test_tabs

const question = "Replace the games from another tab?"

test "a save that didn't fit doesn't let the next one replace another tab's games unasked" {
  set_time_limit(240s)
  is_accepted = each(false, true)
  (tab, other) = (open_tab("/"), open_tab("/"))
  paste_games(tab, "Ada vs Ben: e4 1-0")
  tab.set_storage_full(true)
  paste_games(tab, "Ada vs Ben: e4 1-0\nAda vs Ben: f4 1-0")
  tab.set_storage_full(false)
  paste_games(other, "Ada vs Ben: e4 1-0\nAda vs Cy: d4 0-1")
  paste_games(tab, "Ada vs Ben: c4 1-0")
  expect tab.is_visible(question)
  tab.press_in("Replace them", if is_accepted { "enter" } else { "escape" })
  wait(1s)
  other.reload()
  if is_accepted {
    expect chambers(tab) == ["c4: 1 game, 100%"] and chambers(other) == ["c4: 1 game, 100%"]
  } else {
    expect chambers(other) == ["d4: 1 game, 0%", "e4: 1 game, 100%"]
    expect tab.value("Games") == "Ada vs Ben: c4 1-0"
  }
}

test "a save that didn't fit isn't taken for another tab's" {
  set_time_limit(120s)
  tab = open_tab("/")
  paste_games(tab, "Ada vs Ben: e4 1-0")
  tab.set_storage_full(true)
  paste_games(tab, "Ada vs Ben: e4 1-0\nAda vs Ben: f4 1-0")
  tab.set_storage_full(false)
  paste_games(tab, "Ada vs Ben: c4 1-0")
  expect not tab.is_visible(question)
  tab.reload()
  expect chambers(tab) == ["c4: 1 game, 100%"]
}
