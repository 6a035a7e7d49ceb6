// Turns the tables' pages, and then changes what they're about.
import test_tabs { BrowserTab, css }
import ./helpers { open_with }

with test_tabs

fn first_cell(tab: BrowserTab) -> Text { tab.texts(css("tbody td:first-child"))[0] }

test "a move that's chosen from page 2 shows the first page of its replies" {
  set_time_limit(120s)
  games = List.filled_by(900, at => "a{(at / 30 + 1).zero_pad(2)} b{(at % 30 + 1).zero_pad(2)} win")
  tab = open_with(games.join("\n"))
  tab.click("Page 2")
  tab.click(css("td button", text: "a28"))
  expect first_cell(tab) == "b01"
  tab.click("Page 2")
  expect first_cell(tab) == "b26"
  tab.back()
  expect first_cell(tab) == "a01"
}
