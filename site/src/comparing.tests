// Compares before and since, against answers that were worked out by hand.
import test_tabs { BrowserTab, css }
import ./helpers {
  chambers, choose_move, eight_days, headline, open_narrower, paste_on_page, pearls_drawn, periods,
  season, showing,
}

with test_tabs

fn compare(text: Str, day: Str) -> BrowserTab {
  tab = open_narrower(text)
  tab.type("Compare at", day)
  tab
}

fn rows(tab: BrowserTab) -> List<Text> {
  List.filled_by(tab.count(css("tbody tr")), at => {
    tab.texts(css("tbody tr:nth-of-type({at + 1}) :is(button, dt, dd)")).join(" ")
  })
}

test "the summary and each next move are split at the day, among the games that match" {
  set_time_limit(120s)
  tab = compare(season, "2026-03-01")
  expect headline(tab) == "56% of the points in 8 games"
  expect periods(tab) == "Before 2 games 0% Since 4 games 88% Undated 2 games 50%"
  expect rows(tab) == [
    "e4 Before 2 games 0% Since 2 games 75% Undated 1 game 100%",
    "d4 Before 0 games – Since 2 games 100%",
    "c4 Before 0 games – Since 0 games – Undated 1 game 0%",
  ]
  tab.type("Opponent", "Ben (5 games)")
  expect periods(tab) == "Before 2 games 0% Since 2 games 100% Undated 1 game 100%"
  choose_move(tab, "e4")
  expect periods(tab) == "Before 2 games 0% Since 1 game 100% Undated 1 game 100%"
  tab.type("From", "2026-02-01")
  expect periods(tab) == "Before 1 game 0% Since 1 game 100%"
  expect rows(tab)
    == ["c5 Before 1 game 0% Since 0 games –", "e5 Before 0 games – Since 1 game 100%"]
}

test "comparing leaves the shell and its pearls as they were" {
  set_time_limit(120s)
  tab = compare(eight_days(), "2026-01-05")
  expect periods(tab) == "Before 8 games 50% Since 8 games 50%"
  expect chambers(tab) == ["d4: 8 games, 0%", "e4: 8 games, 100%"]
  expect tab.is_visible("Pearls (1)") and pearls_drawn(tab) == 1
}

type Clearing = button | player | collection

test "the day is kept and cleared with the narrowing" {
  set_time_limit(240s)
  tab = compare(season, "2026-03-01")
  tab.click("Moving first")
  paste_on_page(tab, "2026-01-01 Ada vs Di: e4 1-0")
  tab.click("Grow the shell")
  tab.reload()
  expect periods(tab) == "Before 3 games 33% Since 3 games 83% Undated 2 games 50%"
  for clearing in Clearing.all {
    tab.type("Compare at", "2026-03-01")
    shown = if clearing == :collection { "1 of 1 game" } else { "8 of 8 games" }
    expect showing(tab) == ["Showing {shown}", "Compared at 2026-03-01."]
    match clearing {
      :button => tab.click("Clear")
      :player => tab.type("Results for", "Ben (5 games)")
      :collection => tab.type("Collection", "Sample: chess club")
    }

    expect tab.value("Compare at") == "" and tab.count(css(".periods")) == 0
  }
}

test "the controls and the parts fit a phone, even with long names" {
  set_time_limit(120s)
  games = "Ada vs Benedict Arbuthnot-Featherstonehaugh: build the long hall, fish, 1-0\n"
  tab = compare("2026-01-01 {games}2026-06-01 {games}{games}", "2026-03-01")
  tab.type("Opponent", "Benedict Arbuthnot-Featherstonehaugh (3 games)")
  tab.resize(360, 740)
  for list in ["Next moves", "Games here"] {
    tab.click(list)
    for box in tab.bounding_boxes(css(".fields :is(input, select), .periods .score, td")) {
      expect box.x >= 0.0 and box.x + box.width <= 360.0
    }

    expect not tab.overflows_horizontally(css("html"))
  }
}
