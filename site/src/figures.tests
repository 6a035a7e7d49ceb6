// Reads back what the page says about a few games, against answers that were worked out by hand.
import test_tabs { BrowserTab, css, wait }
import ./helpers {
  cells, chambers, choose_move, habit, headline, next_moves, open_with, results, trail, unfurl,
}

with test_tabs

// Ada's results are: win, win, draw, loss, loss (as second), win (as second), and not her game.
const club = """
  Ada vs Ben: e4 e5 Nf3 1-0
  Ada vs Cy: e4 e5 Nf3 1-0
  Ada vs Ben: e4 e5 draw
  Ada vs Ben: e4 0-1
  Ben vs Ada: e4 c5 1-0
  Cy vs Ada: d4 0-1
  Cy vs Ben: c4 1-0
  """

fn lips(tab: BrowserTab) -> Int { tab.count(css(".ending")) }

test "each chamber counts its games from the chosen player's side" {
  set_time_limit(120s)
  tab = open_with(club)
  expect chambers(tab) == [
    "e4: 5 games, 50%",
    "e4, e5: 3 games, 83%",
    "e4, e5, Nf3: 2 games, 100%",
    "e4, c5: 1 game, 0%",
    "d4: 1 game, 100%",
  ]
  tab.click("Moving second")
  expect chambers(tab) == ["d4: 1 game, 100%", "e4: 1 game, 0%", "e4, c5: 1 game, 0%"]
  tab.type("Results for", "Ben (5 games)")
  expect chambers(tab)
    == ["e4: 3 games, 50%", "e4, e5: 2 games, 25%", "e4, e5, Nf3: 1 game, 0%", "c4: 1 game, 0%"]
  tab.type("Results for", "Anyone")
  expect results(tab) == "2 won, 1 drawn, 4 lost"
}

test "the summary and the table follow the heart" {
  set_time_limit(120s)
  tab = open_with(club)
  expect headline(tab) == "58% of the points in 6 games"
  expect tab.texts(css(".habit > *")) == ["Habit leads to", "e4 › e5 › Nf3", "2 games 100%"]
  choose_move(tab, "e4")
  expect results(tab) == "2 won, 1 drawn, 2 lost · 1 ended here"
  expect cells(tab) == ["e5", "3", "", "83%", "c5", "1", "", "0%"]
  expect tab.attribute(css("tbody tr:first-of-type .results-bar"), "aria-label")
    == "2 won, 1 drawn, 0 lost"
  tab.click(css(".habit"))
  expect trail(tab) == "Start e4 e5 Nf3"
  expect tab.is_visible("The record ends here") and lips(tab) == 1
  expect tab.is_visible("Every game here ends with this move.") and tab.count(css(".habit")) == 0
}

test "pointing at a chamber lights its line, and shows its figures" {
  set_time_limit(120s)
  tab = open_with(club)
  tab.hover("e4, e5: 3 games, 83%")
  expect tab.texts(css(".loupe > b, .loupe > p"))
    == ["e4 › e5", "3 games 83%", "2 won, 1 drawn, 0 lost · 1 ended here"]
  expect tab.count(css(".chamber.dim")) == 2
  tab.click("e4, e5: 3 games, 83%")
  tab.hover(css("h1"))
  expect tab.count(css(".loupe, .chamber.dim")) == 0
}

test "a heart that the new side never reached falls back to one that it did" {
  set_time_limit(120s)
  tab = open_with(club)
  unfurl(tab, "e4, e5, Nf3: 2 games, 100%")
  tab.click("Moving second")
  expect trail(tab) == "Start e4"
  expect headline(tab) == "0% of the points in 1 game"
}

test "the shell and the lists stop at the same move of an address" {
  tab = open_with(club)

  // Nf3 was never played straight after e4, so the e5 that follows it doesn't count.
  tab.visit("/#moves=e4%0ANf3%0Ae5")
  expect trail(tab) == "Start e4"
  expect chambers(tab)
    == ["e4, e5: 3 games, 83%", "e4, e5, Nf3: 2 games, 100%", "e4, c5: 1 game, 0%"]
  expect headline(tab) == "50% of the points in 5 games"
  expect cells(tab) == ["e5", "3", "", "83%", "c5", "1", "", "0%"]
  expect habit(tab) == "e5 › Nf3"
}

test "a move that means something in an address can be unfurled" {
  set_time_limit(120s)
  moves = ["a+b", "a b", "Qh7#", "x&moves=y", "50%", "%0A", "é?/"]
  tab = open_with("{moves.join(", ")}, end, win")
  for move in moves { choose_move(tab, move) }
  tab.reload()
  expect trail(tab) == "Start {moves.join(" ")}" and next_moves(tab) == ["end"]
}

test "the games behind a chamber are listed" {
  tab = open_with("{club}\n2026/3/1 Ada vs Di: e4 a b c d draw")
  unfurl(tab, "e4: 6 games, 50%")
  tab.click("Games here")
  expect cells(tab).chunks(5).list().map(cells => cells.join(" | ")) == [
    "1 | – | Ben | e5 › Nf3 | Won",
    "2 | – | Cy | e5 › Nf3 | Won",
    "3 | – | Ben | e5 | Drew",
    "4 | – | Ben | Ended here | Lost",
    "5 | – | Ben | c5 | Lost",
    "8 | 2026-03-01 | Di | a › b › c … | Drew",
  ]
}

test "the drawing has each move's name, its tint, and a lip where games end" {
  set_time_limit(120s)
  tab = open_with(club)
  expect tab.texts(css(".names text")) == ["e4", "e5", "Nf3", "c5", "d4"]
  expect lips(tab) == 5
  (sea, coral) = ("oklab(0.69 -0.12 -0.035)", "oklab(0.66 0.16 0.085)")
  expect tab.attribute("d4: 1 game, 100%", "fill") == sea
  tab.type("Results for", "Cy (3 games)")
  expect tab.attribute("d4: 1 game, 0%", "fill") == coral
  expect lips(tab) == 3
  choose_move(tab, "e4")
  expect tab.texts(css(".heart text")) == ["e4", "Start"]
}

test "a bar's parts are in proportion to the wins, draws and losses" {
  tab = open_with(club)
  widths = tab.bounding_boxes(css(".summary .results-bar span")).map(box => box.width)
  expect widths.map(width => (6.0 * width / widths.sum()).round_to(1)) == [3.0, 1.0, 2.0]
}

test "the next moves can be put in order of score" {
  tab = open_with("a win\na loss\na draw\nb win\nb win\nc loss")
  expect next_moves(tab) == ["a", "b", "c"]
  tab.click("Score")
  expect next_moves(tab) == ["c", "a", "b"]
}

test "next moves with equal scores are listed most played first, and then by name" {
  tab = open_with("d draw\nc draw\nb win\nb loss\na win\ne win\ne win\ne loss")
  expect next_moves(tab) == ["e", "b", "a", "c", "d"]
  tab.click("Score")
  expect next_moves(tab) == ["b", "c", "d", "e", "a"]
  tab.click("Score")
  expect next_moves(tab) == ["a", "e", "b", "c", "d"]
}

test "a shell has six rings, or four on a phone" {
  tab = open_with("a b c d e f g win")
  expect chambers(tab).last() == "a, b, c, d, e, f: 1 game, 100%"
  tab.resize(360, 740)
  wait(1s)
  expect chambers(tab).last() == "a, b, c, d: 1 game, 100%"
}

test "a lip is only on the games that end, and the record only ends if they all do" {
  tab = open_with("a win\n{"a b win\n".repeat(9)}")
  (lip, chamber) = (tab.bounding_boxes(css(".ending"))[0], tab.bounding_box("a: 10 games, 100%"))
  expect lip.width * lip.height < 0.25 * chamber.width * chamber.height
  choose_move(tab, "a")
  expect lips(tab) == 2 and not tab.is_visible("The record ends here")
}

test "with no games, no score is shown" {
  tab = open_with("e4 e5")
  expect headline(tab) == "– of the points in 0 games"
  expect chambers(tab).is_empty() and tab.is_visible("Pearls (0)")
}
