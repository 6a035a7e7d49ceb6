// Turns the tables' pages, and then changes what they're about.
import test_tabs { css }
import ./helpers { choose_move, column, open_narrower, open_with, paste_on_page }

with test_tabs

test "a move that's chosen from page 2 shows the first page of its replies" {
  set_time_limit(120s)
  games = List.filled_by(900, at => "a{(at / 30 + 1).zero_pad(2)} b{(at % 30 + 1).zero_pad(2)} win")
  tab = open_with(games.join("\n"))
  tab.click("Page 2")
  choose_move(tab, "a28")
  expect column(tab, 1)[0] == "b01"
  tab.click("Page 2")
  expect column(tab, 1)[0] == "b26"
  tab.back()
  expect column(tab, 1)[0] == "a01"
}

type Change =
  | unfurl
  | step_back
  | browser_back
  | seat
  | player
  | collection
  | added_game
  | narrowed
  | cleared

// Each side has 30 first moves, and 30 replies to m01, so each table has a second page.
fn wide_record() -> Text {
  lines = List.filled_by(30, at => "m{(at + 1).zero_pad(2)}").flat_map(move => {
    ["Ada vs Ben", "Ben vs Ada"].map(names => "{names}: {move} draw\n{names}: m01 {move} draw")
  })

  lines.join("\n")
}

test "each table returns to its first page after any change, and keeps its sorting" {
  set_time_limit(240s)
  (list, heading) = each(("Next moves", "Move"), ("Games here", "Line"))
  tab = open_narrower(wide_record())
  tab.click(list)
  for _ in 0..2 { tab.click(heading) }
  for change in Change.all {
    tab.click("Page 2")
    expect tab.texts(css(".lists [aria-current=page]")) == ["2"]
    match change {
      :unfurl => tab.press_in("m01: 62 games, 50%", "enter")
      :step_back => tab.click("Back one move")
      :browser_back => tab.back()
      :seat => tab.click("Moving second")
      :player => tab.type("Results for", "Ben (120 games)")
      :collection => for title in ["Sample: chess club", "My games"] {
        tab.type("Collection", title)
      }
      :added_game => {
        paste_on_page(tab, "Ada vs Ben: m02 1-0")
        tab.click("Grow the shell")
      }
      :narrowed => tab.type("Opponent", "Ben (121 games)")
      :cleared => tab.click("Clear")
    }

    expect (change, tab.texts(css(".lists [aria-current=page]")).join("")) == (change, "1")
    expect tab.texts(css("th[aria-sort=descending]")) == [heading]
  }

  expect column(tab, 1)[0] == if heading == "Move" { "m30" } else { "122" }
}

test "the games can be sorted by date, with the undated last either way" {
  tab = open_with("a win\n2026-10-02 b win\n2025-12-31 c win\nd win\n2026-9-30 e win")
  tab.click("Games here")
  tab.click("Date")
  expect column(tab, 1) == ["3", "5", "2", "1", "4"]
  tab.click("Date")
  expect column(tab, 2) == ["2026-10-02", "2026-09-30", "2025-12-31", "–", "–"]
}
