// A keen player's whole record: thousands of games, each of them full length.
import random
import test_tabs { css, wait }
import unicode
import ./helpers {
  cells, choose_move, headline, open_with, periods, reasons, results, roster, showing, verdict,
}

const game_count = 3000

// Two games in three begin with m0, and the first player wins just those. Half are from each year.
fn long_record() -> Text {
  var rng = random.new(7), lines = List<Text>()
  for number in 0..game_count {
    moves = List.filled_by(70, _ => "m{min(rng.below(6), rng.below(4))}").join(" ")
    (opening, result) = if number % 3 == 0 { ("m1", "0-1") } else { ("m0", "1-0") }
    lines.push("{2025 + number % 2}-06-15 Ada vs Rival {number % 500}: {opening} {moves} {result}")
  }

  lines.join("\n")
}

test "thousands of long games can be explored, narrowed and edited" with test_tabs {
  set_time_limit(180s)
  tab = open_with(long_record())
  expect headline(tab) == "67% of the points in 3,000 games"
  tab.set_reduced_motion(false)
  choose_move(tab, "m0")
  expect headline(tab) == "100% of the points in 2,000 games"
  wait(1s)
  expect tab.is_visible("Pearls (0)")
  tab.hover(css(".habit"))
  expect tab.count(css(".chamber.dim")) > 0
  tab.click("Narrow or compare")
  tab.type("Compare at", "2026-01-01")
  expect periods(tab) == "Before 1,000 games 100% Since 1,000 games 100%"
  tab.type("From", "2026-01-01")
  expect showing(tab)[0] == "Showing 1,500 of 3,000 games"
  tab.type("Opponent", "Rival 1 (6 games)")
  expect headline(tab) == "100% of the points in 4 games"
  tab.click("Edit my games")
  expect verdict(tab) == ["3,000 games read"]
  tab.press("x")
  expect tab.is_visible("Grow the shell")
}

test "thousands of long games can have all their names joined" with test_tabs {
  set_time_limit(180s)
  rivals = List.filled_by(498, at => "Same player: Rival {at + 2} = Rival {at}\n").reversed()
  tab = open_with("{rivals.join("")}{long_record()}\nSame player: Countess = Ada")
  expect roster(tab)
    == ["Countess (3,000 games)", "Rival 498 (1,500 games)", "Rival 499 (1,500 games)", "Anyone"]
  expect headline(tab) == "67% of the points in 3,000 games"
}

fn bare_thousands(text: Str) -> List<Str> {
  unicode.split_where(text, c => not c.is_digit()).filter(digits => digits.size > 3)
}

test "every thousand has its comma" with test_tabs {
  set_time_limit(180s)
  tab = open_with("e4 win\ne4 draw\ne4 loss\nunfinished\n".repeat(1001))
  expect cells(tab) == ["e4", "3,003", "", "50%"]
  choose_move(tab, "e4")
  expect results(tab) == "1,001 won, 1,001 drawn, 1,001 lost · 3,003 ended here"
  for control in ["Narrow or compare", "Games here", "Line", "Line"] { tab.click(control) }
  tab.type("Opponent", "Not given (3,003 games)")
  expect cells(tab)[0] == "4,003" and bare_thousands(tab.screen()) == []
  tab.click("See why")
  expect verdict(tab)[0] == "3,003 games read, and 1,001 left out"
  expect bare_thousands((verdict(tab) + reasons(tab)).join(" ")) == []
}
