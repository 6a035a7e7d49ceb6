import test_tabs { css, wait }
import ./helpers { headline, open_with, pearl_choices, pearls_drawn, pearls_listed, trail }

with test_tabs

// Each row is some moves, and how often Ada won and lost with them.
fn record(rows: [(Str, Int, Int)]) -> Text {
  rows
    .map(
      ((moves, wins, losses)) => "Ada vs Ben: {moves} 1-0\n".repeat(wins)
        + "Ada vs Ben: {moves} 0-1\n".repeat(losses)
    )
    .join("")
}

test "a pearl appears once both moves have enough games, and is seen from the chosen side" {
  tab = open_with(record([("e4 e5", 6, 2), ("e4 c5", 1, 6)]))
  tab.click("Pearls (0)")
  expect pearls_drawn(tab) == 0
  tab.type("Games for each move", "7")
  expect pearl_choices(tab) == ["After e4", "e5 8 games 75%", "c5 7 games 14%"]
  expect tab.attribute(css(".pearl"), "data-compares") == "e4 e5 / c5"
  tab.type("Results for", "Ben (15 games)")
  expect pearl_choices(tab) == ["After e4", "c5 7 games 86%", "e5 8 games 25%"]
  expect tab.attribute(css(".pearl"), "data-compares") == "e4 c5 / e5"
  tab.reload()
  expect tab.is_visible("Pearls (1)")
}

test "the gap can be widened, and a pearl that's too deep to draw is still listed" {
  deep = "a b c d e f g"
  tab = open_with(record([("{deep} x", 8, 0), ("{deep} y", 4, 4), ("z", 3, 5)]))
  tab.click("Pearls (2)")
  expect pearls_drawn(tab) == 1
  tab.type("Percentage points apart", "40")
  expect pearl_choices(tab)
    == ["After a › b › c › d › e › f › g", "x 8 games 100%", "y 8 games 50%"]
  expect pearls_drawn(tab) == 0
  tab.click(css(".pearl-list li button"))
  expect trail(tab) == "Start {deep}" and pearls_drawn(tab) == 1
}

test "the white bead is on the better move, and shows the comparison" {
  tab = open_with(record([("a", 2, 8), ("b", 7, 1)]))
  (bead, better) = (tab.bounding_box(css(".pearl .white")), tab.bounding_box("b: 8 games, 88%"))
  expect bead.overlaps(better) and bead.y > tab.bounding_box(css(".pearl circle:not(.white)")).y
  tab.hover(css(".pearl .white"))
  expect tab.texts(css(".loupe .choice")) == ["b 8 games 88%", "a 10 games 20%"]
}

test "pearls come with a warning only if they mix moving first and second" {
  warning = "These mix games of moving first and second. Choose one to compare like with like."
  tab = open_with(record([("a", 2, 8), ("b", 7, 1)]) + "Cy vs Ada: a 1-0")
  tab.click("Pearls (1)")
  expect tab.is_visible(warning)
  tab.type("Results for", "Ben (18 games)")
  expect tab.is_visible("Pearls (1)") and not tab.is_visible(warning)
}

test "a pearl starts at 8 games each and 25 points apart" {
  tab = open_with(record([("a", 6, 2), ("b", 4, 4), ("c x", 37, 13), ("c y", 10, 10)]))
  tab.click("Pearls (1)")
  expect tab.texts(css(".settings b")) == ["8 games", "25 points"]
  expect pearl_choices(tab) == ["On the first move", "a 8 games 75%", "b 8 games 50%"]
  expect tab.texts(css(".pearl-list .choice:has(.black) > b:not(.score)")) == ["b"]
}

test "pearls with equal gaps are listed by their games, and then by name" {
  tab = open_with(record([
    ("a x", 8, 0), ("a y", 4, 4), ("b x", 7, 3), ("b y", 2, 8), ("c x", 4, 4), ("c y", 0, 8),
  ]))
  tab.click("Pearls (4)")

  // Every gap is 50 points, and they have 32, 20, 16 and 16 games.
  expect tab.texts(css(".pearl-list small"))
    == ["On the first move", "After b", "After a", "After c"]
  expect pearls_drawn(tab) == 4
}

test "only the pearls from the heart onward are shown, and a bead leads to its fork" {
  tab = open_with(record([("a x", 8, 0), ("a y", 0, 8), ("b x", 0, 8), ("b y", 8, 0)]))
  expect tab.is_visible("Pearls (2)")
  tab.click(css(`[data-compares="b y / x"] .white`))
  expect trail(tab) == "Start b"
  tab.click("Pearls (1)")
  expect pearl_choices(tab) == ["After b", "y 8 games 100%", "x 8 games 0%"]
}

test "a pearl whose worse move is too thin to draw is listed, but has no beads" {
  tab = open_with(record([("a", 800, 0), ("b", 0, 2)]))
  tab.click("Pearls (0)")
  tab.type("Games for each move", "2")
  expect pearl_choices(tab) == ["On the first move", "a 800 games 100%", "b 2 games 0%"]
  expect pearls_drawn(tab) == 0
}

test "a long list of pearls can be shown to its end" {
  forks = List.filled_by(21, at => record([("m{at} x", 8, 0), ("m{at} y", 0, 8)]))
  tab = open_with(forks.join(""))
  tab.click("Pearls (21)")
  expect pearls_listed(tab) == 20
  tab.click("Show more pearls")
  expect pearls_listed(tab) == 21 and not tab.is_visible("Show more pearls")
}

test "on thin chambers, the white bead doesn't hide the black one" {
  set_time_limit(120s)
  tab = open_with(record([("a", 500, 500), ("b x", 8, 0), ("b y", 0, 8)]))
  for width in [1280, 360] {
    tab.resize(width, 740)
    wait(1s)
    (white, black) =
      (tab.bounding_box(css(".pearl .white")), tab.bounding_box(css(".pearl circle:not(.white)")))
    across = white.x + white.width / 2.0 - black.x - black.width / 2.0
    down = white.y + white.height / 2.0 - black.y - black.height / 2.0
    expect across.hypot(down) >= (white.width + black.width) / 2.0
    expect black.overlaps(tab.bounding_box("b, y: 8 games, 0%"))
  }
}

test "asking for fewer games can change a fork's pearl, and lasts into another collection" {
  set_time_limit(120s)
  tab = open_with("a win\n".repeat(8) + "b draw\n".repeat(8) + "c loss\n".repeat(7))
  expect headline(tab) == "52% of the points in 23 games"
  expect tab.count(css(".habit")) == 0
  tab.click("Pearls (1)")
  expect pearl_choices(tab) == ["On the first move", "a 8 games 100%", "b 8 games 50%"]
  tab.type("Games for each move", "7")
  expect pearl_choices(tab) == ["On the first move", "a 8 games 100%", "c 7 games 0%"]
  tab.type("Collection", "Sample: chess club")
  expect tab.value("Games for each move") == "7"
}
