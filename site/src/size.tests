// A keen player's whole record: thousands of games, each of them full length.
import random
import test_tabs { css, wait }
import ./helpers { open_with }

const game_count = 3000

// Two games in three begin with m0, and the first player wins just those.
fn long_record() -> Text {
  var rng = random.new(7), lines = List<Text>()
  for number in 0..game_count {
    moves = List.filled_by(70, _ => "m{min(rng.below(6), rng.below(4))}").join(" ")
    (opening, result) = if number % 3 == 0 { ("m1", "0-1") } else { ("m0", "1-0") }
    lines.push("Ada vs Rival {number % 500}: {opening} {moves} {result}")
  }

  lines.join("\n")
}

test "thousands of long games can be explored and edited" with test_tabs {
  set_time_limit(180s)
  tab = open_with(long_record())
  expect tab.texts(css(".headline")) == ["67% of the points in 3,000 games"]
  tab.set_reduced_motion(false)
  tab.click(css("td button", text: "m0"))
  expect tab.texts(css(".headline")) == ["100% of the points in 2,000 games"]
  wait(1s)
  expect tab.is_visible("Pearls (0)")
  tab.hover(css(".habit"))
  expect tab.count(css(".chamber.dim")) > 0
  tab.click("Edit my games")
  expect tab.texts(css(".verdict p")) == ["3,000 games read"]
  tab.press("x")
  expect tab.is_visible("Grow the shell")
}
