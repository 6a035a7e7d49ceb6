// Narrows the games, and reads back the figures against answers that were worked out by hand.
import test_tabs { BrowserTab, css, open_tab }
import ./helpers {
  cells, chambers, click_save, column, eight_days, habit, headline, open_narrower, open_with,
  options, pearls_drawn, pearls_listed, roster, season, showing, store_games, trail, verdict,
}
import ./samples/samples

with test_tabs

test "dates, an opponent and a seat narrow every figure, but not the players' counts" {
  set_time_limit(120s)
  tab = open_narrower(season)
  expect headline(tab) == "56% of the points in 8 games" and showing(tab) == []
  tab.type("From", "2026-03-01")
  tab.type("To", "2026-03-31")
  expect showing(tab) == ["Showing 3 of 8 games", "2 are undated, and left out."]
  expect headline(tab) == "83% of the points in 3 games"
  expect cells(tab) == ["e4", "2", "", "75%", "d4", "1", "", "100%"]
  expect chambers(tab)
    == ["e4: 2 games, 75%", "e4, e5: 2 games, 75%", "d4: 1 game, 100%", "d4, d5: 1 game, 100%"]
  expect habit(tab) == "e4 › e5"
  tab.click("Games here")
  expect column(tab, 1) == ["3", "4", "5"]
  expect options(tab, :opponent) == ["Ben (5 games)", "Cy (3 games)"]
  expect roster(tab)[0] == "Ada (8 games)"
  tab.type("Opponent", "Ben (5 games)")
  expect showing(tab)[0] == "Showing 2 of 8 games"
  expect headline(tab) == "100% of the points in 2 games"
  tab.click("Moving first")
  expect showing(tab)[0] == "Showing 1 of 7 games"
  tab.click("Edit my games")
  expect verdict(tab) == ["8 games read"]
}

test "the heart falls back without changing the address, and Clear brings it back" {
  set_time_limit(120s)
  tab = open_narrower(season)
  tab.press_in("e4, c5: 2 games, 50%", "enter")
  address = tab.address()
  tab.type("Opponent", "Cy (3 games)")
  for _ in 0..2 {
    expect trail(tab) == "Start e4" and headline(tab) == "50% of the points in 1 game"
    expect tab.address() == address and showing(tab) == ["Showing 3 of 8 games"]
    tab.reload()
  }

  tab.click("Clear")
  expect trail(tab) == "Start e4 c5" and showing(tab) == [] and tab.value("Opponent") == ""
}

test "with no match the side is kept, and choosing another player clears the dates" {
  set_time_limit(120s)
  tab = open_narrower(season)
  tab.type("From", "2026-04-01")
  tab.type("To", "2026-03-01")
  expect showing(tab) == ["Showing 0 of 8 games", "No games match.", "2 are undated, and left out."]
  expect headline(tab) == "– of the points in 0 games" and not tab.screen().contains("%")
  expect tab.is_visible("There are no games.") and tab.texts(css(".farewell")) == ["No games match"]
  expect tab.value("Results for") == "Ada" and not tab.is_disabled("Moving second")
  tab.type("Results for", "Ben (5 games)")
  expect tab.value("From") == "" and tab.value("To") == "" and showing(tab) == []
  expect headline(tab) == "40% of the points in 5 games"
}

test "a pearl needs enough games among those that match" {
  set_time_limit(120s)
  tab = open_narrower(eight_days())
  expect tab.is_visible("Pearls (1)") and pearls_drawn(tab) == 1
  tab.type("From", "2026-01-02")
  expect chambers(tab) == ["d4: 7 games, 0%", "e4: 7 games, 100%"]
  expect showing(tab) == ["Showing 14 of 16 games", "None are undated."]
  tab.click("Pearls (0)")
  expect pearls_drawn(tab) == 0 and pearls_listed(tab) == 0
}

test "pearls only come with their warning if the games that match mix seats" {
  set_time_limit(120s)
  tab = open_narrower("Ada vs Ben: a 1-0\nAda vs Ben: b 0-1\n".repeat(8) + "Cy vs Ada: a 1-0")
  tab.click("Pearls (1)")
  expect tab.count(css(".pearl-list > p")) == 1
  tab.type("Opponent", "Ben (16 games)")
  expect tab.is_visible("Pearls (1)") and tab.count(css(".pearl-list > p")) == 0
}

const crazyhouse = `[Date "2026.05.02"] [TimeControl "180+2"] [Variant "Crazyhouse"] 1. e4 0-1`

fn mixed_games(has_crazyhouse: Bool) -> Text {
  records = [
    `[Date "2026.05.01"] [TimeControl "180+2"] 1. e4 1-0`,
    crazyhouse,
    `[Date "2026.05.??"] [TimeControl "60+0"] [Variant "standard"] 1. d4 1/2-1/2`,
    `[Date "2026.05.01"] [TimeControl "60+0"] 1. e4 1-0`,
  ].filter(record => has_crazyhouse or record != crazyhouse)
  records.map(record => "[White \"Ada\"] [Black \"Ben\"] {record}\n").join("")
    + "Ada vs Ben: c4 1-0"
}

test "variants and time controls can be chosen, and a choice outlasts its games" {
  set_time_limit(120s)
  tab = open_narrower(mixed_games(true))
  expect options(tab, :variant)
    == ["Standard (2 games)", "Crazyhouse (1 game)", "Not given (1 game)"]
  expect options(tab, :time_control) == ["180+2 (2 games)", "60+0 (1 game)", "Not given (1 game)"]
  tab.type("Time control", "60+0 (1 game)")
  expect showing(tab) == ["Showing 1 of 4 games"] and chambers(tab) == ["d4: 1 game, 50%"]
  tab.type("Variant", "Standard (2 games)")
  tab.type("Time control", "180+2 (2 games)")
  expect showing(tab) == ["Showing 1 of 4 games"] and chambers(tab) == ["e4: 1 game, 100%"]
  tab.type("Variant", "All variants")
  tab.type("Time control", "Not given (1 game)")
  expect chambers(tab) == ["c4: 1 game, 100%"]
  tab.click("Clear")
  tab.type("From", "2026-01-01")
  expect showing(tab) == ["Showing 2 of 4 games", "2 are undated, and left out."]
  tab.type("From", "")
  tab.type("Variant", "Crazyhouse (1 game)")
  tab.click("Edit my games")
  tab.type("Games", mixed_games(false))
  tab.click("Grow the shell")
  expect tab.texts(css(".fields option:checked"))[1] == "Crazyhouse (0 games)"
  expect showing(tab) == ["Showing 0 of 3 games", "No games match."]
}

test "an opponent stays chosen when their name's case is mended, and through Undo" {
  set_time_limit(120s)
  tab = open_narrower("Ada vs ben: e4 1-0\nAda vs Cy: d4 1-0")
  tab.type("Opponent", "ben (1 game)")
  tab.click("Edit my games")
  tab.type("Games", each("Ada vs Ben: e4 1-0\nAda vs Cy: d4 1-0", ""))
  click_save(tab)

  // The sample that stands in for removed games isn't narrowed.
  is_removed = tab.value("Collection") == "chess"
  expect showing(tab) == if is_removed { [] } else { ["Showing 1 of 2 games"] }
  tab.click("Undo")
  expect chambers(tab) == ["e4: 1 game, 100%"]
}

test "choosing another collection, or Anyone, clears the choices" {
  set_time_limit(120s)
  (control, option) = each(("Collection", "Sample: chess club"), ("Results for", "Anyone"))
  tab = open_narrower(season)
  tab.type("Opponent", "Ben (5 games)")
  tab.type(control, option)
  expect showing(tab) == [] and tab.value("Opponent") == ""
}

test "a side that was saved before there was narrowing still opens" {
  tab = open_with(season)
  tab.store(:local, "viewpoint", `{"collection":"own","side":{"player":["Ben",null]}}`)
  tab.reload()
  expect headline(tab) == "40% of the points in 5 games" and showing(tab) == []
}

// All that the page makes of its games, apart from their lines.
fn figures(tab: BrowserTab) -> List<Text> {
  table_cells = cells(tab)
  tab.click(css("[role=tab]:nth-of-type(2)"))
  chambers(tab) + table_cells + tab.texts(css(".summary, .pearl-list li"))
}

test "narrowed games give the figures that they would if no others had been pasted" {
  set_time_limit(180s)
  all = samples.chess()
  tab = open_narrower(all)
  tab.type("From", "2025-04-12")
  tab.type("To", "2026-10-18")
  narrowed = figures(tab)
  expect pearls_listed(tab) > 0
  tab.click("Clear")

  // The sample's dates sort as text does.
  kept = all.lines().filter(line => "2025-04-12" <= line[..10] and line[..10] <= "2026-10-18")
  store_games(tab, kept.join("\n"))
  tab.reload()
  expect kept.size < all.lines().size and figures(tab) == narrowed
}

test "a second tab follows the narrowing, and adds to it" {
  set_time_limit(120s)
  tab = open_narrower(season)
  other = open_tab("/")
  other.click("Narrow or compare")
  tab.type("Opponent", "Ben (5 games)")
  other.type("From", "2026-03-01")
  expect showing(tab)[0] == "Showing 2 of 8 games" and showing(other) == showing(tab)
}
