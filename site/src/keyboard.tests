// Uses the page with no mouse.
import test_tabs { css, open_tab, wait }
import ./helpers { chambers }

with test_tabs

test "games can be typed and saved by keyboard" {
  tab = open_tab("/")
  tab.set_frame_rate(4)
  tab.press_in("Paste your games", "enter")
  tab.type("Games", "e4 1-0")
  for _ in 0..4 { tab.press("tab") }
  expect tab.is_focused("Grow the shell")
  tab.press("enter")
  wait(1s)
  expect chambers(tab) == ["e4: 1 game, 100%"]
}
