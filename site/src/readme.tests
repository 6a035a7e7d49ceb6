// Follows "Your first shell" in README.md, so change the two together.
import test_tabs { open_tab }
import ./helpers {
  cells, habit, headline, paste_games, paste_on_page, pearl_choices, pearls_drawn, unfurl, verdict,
}

with test_tabs

test "the first five games give the figures that README.md shows" {
  set_time_limit(120s)
  tab = open_tab("/")
  paste_games(tab, """
    Ada vs Ben: e4 e5 Nf3 1-0
    Ada vs Cy: e4 e5 Bc4 1-0
    Ada vs Ben: e4 c5 draw
    Ada vs Cy: d4 d5 0-1
    Ada vs Ben: d4 Nf6 Ben won
    """)
  expect tab.value("Results for") == "Ada" and headline(tab) == "50% of the points in 5 games"
  expect cells(tab) == ["e4", "3", "", "83%", "d4", "2", "", "0%"] and habit(tab) == "e4 › e5"
  tab.click("Pearls (0)")
  tab.type("Games for each move", "2")
  expect pearl_choices(tab) == ["On the first move", "e4 3 games 83%", "d4 2 games 0%"]
  expect pearls_drawn(tab) == 1
  unfurl(tab, "e4: 3 games, 83%")
  expect headline(tab) == "83% of the points in 3 games"
  tab.type("Results for", "Ben (3 games)")
  expect headline(tab) == "25% of the points in 2 games"
}

test "each of the other lines that README.md shows can be read" {
  tab = open_tab("/")
  paste_on_page(tab, """
    # A line that begins like this is a note.
    2026-03-01 Ben vs AdaL: 1. d4 d5 2. c4 AdaL won
    e4 c5 1/2-1/2
    chop wood, fish, build hut, loss
    chop wood,fish,plow,win,,
    Same player: Ada = AdaL
    """)
  expect verdict(tab) == ["4 games read"]
}
