// Joins players' names, and reads back the figures against answers that were worked out by hand.
import test_tabs { css, open_tab }
import ./helpers {
  chambers, column, headline, open_narrower, open_with, options, paste_games, paste_on_page,
  periods, reasons, roster, showing, verdict,
}

with test_tabs

const games = """
  2026-01-10 AdaL1815 vs Ben: e4 e5 1-0
  2026-02-01 Ben vs adal1815: d4 d5 1-0
  2026-06-01 ada_lovelace vs Ben: e4 c5 draw
  2026-06-02 ada_lovelace vs benny: e4 e5 1-0
  2026-06-03 Cy vs ada_lovelace: c4 0-1
  """
const ada = "Same player: Ada = ada_lovelace = AdaL1815"
const ben = "same PLAYER:Ben=BENNY"

const apart: List<Text> = [
  "Ben (3 games)",
  "ada_lovelace (3 games)",
  "AdaL1815 (2 games)",
  "benny (1 game)",
  "Cy (1 game)",
  "Anyone",
]

test "a player's handles are joined by a first line or a last, which stays in the text" {
  set_time_limit(180s)
  text = each("{ada}\n{games}", "{games}\n{ada}")
  tab = open_tab("/")
  paste_on_page(tab, text)
  expect verdict(tab) == ["5 games read"] and reasons(tab) == []
  expect tab.is_visible("Same player: Ada = ada_l = AdaL")
  tab.click("Grow the shell")
  tab.click("Narrow or compare")
  tab.type("Compare at", "2026-06-01")
  for _ in 0..2 {
    expect roster(tab)
      == ["Ada (5 games)", "Ben (3 games)", "benny (1 game)", "Cy (1 game)", "Anyone"]
    expect headline(tab) == "70% of the points in 5 games"
      and chambers(tab)[0] == "e4: 3 games, 83%"
    expect periods(tab) == "Before 2 games 50% Since 3 games 83%"
    tab.reload()
  }

  tab.click("Edit my games")
  tab.click("Download")
  expect tab.downloads()[0].text() == text
}

test "an opponent's handles are joined too" {
  set_time_limit(120s)
  tab = open_narrower("{ada}\n{games}\n{ben}")
  expect options(tab, :opponent) == ["Ben (4 games)", "Cy (1 game)"]
  tab.type("Opponent", "Ben (4 games)")
  expect showing(tab) == ["Showing 4 of 5 games"]
    and headline(tab) == "63% of the points in 4 games"
  tab.type("Results for", "Ben (4 games)")
  expect headline(tab) == "38% of the points in 4 games"
  tab.click("Games here")
  expect column(tab, 3) == ["Ada", "Ada", "Ada", "Ada"]
}

test "lines that share a name join up, and deleting them parts the names" {
  set_time_limit(120s)
  lines = "Same player: Lovelace, Ada = AdaL1815\nSame player: ada_lovelace = adal1815 = Countess"
  tab = open_with("{games}\n{lines}")
  expect roster(tab)
    == ["Lovelace, Ada (5 games)", "Ben (3 games)", "benny (1 game)", "Cy (1 game)", "Anyone"]
  paste_games(tab, games)
  expect roster(tab) == apart
}

test "a line with one name or an empty one is reported, and joins nobody" {
  set_time_limit(120s)
  tab = open_with("{games}\nSame player: Ada\nSame player: AdaL1815 = = ada_lovelace")
  expect roster(tab) == apart
  tab.click("See why")
  expect verdict(tab) + reasons(tab) == [
    "5 games read, and 2 left out",
    "Line 6: It has only one name. Give two or more, as in “Same player: Ada = AdaL”.",
    "Line 7: One of its names is empty. Write them as in “Same player: Ada = AdaL”.",
  ]
}

test "You is a name like any other" {
  tab = open_with("Same player: Ada = You\ne4 win\nAda vs Ben: e4 0-1")
  expect roster(tab) == ["Ada (2 games)", "Ben (1 game)", "Anyone"]
  expect headline(tab) == "50% of the points in 2 games"
}

test "two handles can have enough games for a pearl between them" {
  set_time_limit(120s)
  text = ["AdaL1815", "ada_lovelace"]
    .map(handle => "{handle} vs Ben: e4 1-0\n{handle} vs Ben: d4 0-1\n".repeat(4))
    .join("")
  tab = open_with(text)
  for handle in ["AdaL1815", "ada_lovelace"] {
    tab.type("Results for", "{handle} (8 games)")
    expect tab.is_visible("Pearls (0)")
  }

  paste_games(tab, text + ada)
  tab.type("Results for", "Ada (16 games)")
  expect tab.is_visible("Pearls (1)") and chambers(tab) == ["d4: 8 games, 0%", "e4: 8 games, 100%"]
}

test "the dialog says why a game is left out for its players" {
  set_time_limit(120s)
  tab = open_with(
    "{ada}\nAda vs AdaL1815: e4 1-0\n[White \"?\"] [Black \"Di\"]\n[White \"Ed\"] 0-1"
  )
  tab.click("See why")
  expect verdict(tab) + reasons(tab) == [
    "0 games read, and 3 left out",
    "Line 2: A “Same player” line makes its two players one.",
    "Line 3: End it with a result: 1-0, 0-1, draw, win or loss.",
    "Line 4: Stray tags above may have taken a player. Put a blank line after them.",
  ]
}

// Ben is the busiest here, so the page would go to him if it lost track of Ada.
const busy_ben = games + "\nBen vs Di: e4 1-0".repeat(3)

test "the chosen player and opponent stay chosen when their names are joined, and through Undo" {
  set_time_limit(120s)
  tab = open_with(busy_ben)
  other = open_tab("/")
  tab.type("Results for", "ada_lovelace (3 games)")
  tab.click("Moving first")
  tab.click("Narrow or compare")
  tab.type("Opponent", "benny (1 game)")
  paste_games(tab, "{ada}\n{ben}\n{busy_ben}")
  expect tab.texts(css(".panel option:checked")).first_items(2)
    == ["Ada (5 games)", "Ben (3 games)"]
  expect headline(tab) == "83% of the points in 3 games" and headline(other) == headline(tab)
  tab.click("Undo")
  expect tab.value("Results for") == "ada_lovelace" and showing(tab) == ["Showing 1 of 2 games"]
}

test "the chosen player is followed when their line is changed or deleted, and through Undo" {
  set_time_limit(240s)
  (text, shown) = each(
    ("{busy_ben}\nSame player: Countess = AdaL1815 = ada_lovelace", "Countess"),
    ("{busy_ben}\nSame player: Ada = AdaL1815", "Ada"),
    ("{busy_ben}\nSame player: Di = ada_lovelace", "Di"),
    (busy_ben, "ada_lovelace"),
    ("Ben vs Di: e4 1-0", "Ben"),
  )
  tab = open_with("{busy_ben}\n{ada}")
  tab.type("Results for", "Ada (5 games)")
  tab.click("Moving second")
  paste_games(tab, text)
  expect tab.value("Results for") == shown
  tab.click("Undo")
  expect tab.value("Results for") == "Ada" and headline(tab) == "50% of the points in 2 games"
}

test "Undo follows a player who was chosen by a name that only the line had" {
  set_time_limit(120s)
  tab = open_with(busy_ben)
  paste_games(tab, "{ada}\n{busy_ben}")
  tab.type("Results for", "Ada (5 games)")
  tab.click("Undo")
  tab.reload()
  expect tab.value("Results for") == "ada_lovelace"
}
