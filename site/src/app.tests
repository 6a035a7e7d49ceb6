import test_tabs { css, open_tab, wait }
import ./helpers { choose_move, trail, unfurl }

with test_tabs

test "the first screen shows a sample's shell" {
  tab = open_tab("/")
  expect tab.is_visible("Start: 202 games, 53%")
  expect tab.is_disabled("Back one move")
}

test "a chamber unfurls into a new shell, and there are several ways back" {
  set_time_limit(120s)
  tab = open_tab("/")
  tab.set_frame_rate(8)
  wait(1s)
  unfurl(tab, "e4, c5: 39 games, 41%")
  expect trail(tab) == "Start e4 c5"
  unfurl(tab, "e4, c5, Nf3, d6, Bb5+: 3 games, 50%")
  tab.reload()
  expect trail(tab) == "Start e4 c5 Nf3 d6 Bb5+"
  tab.click("Back one move")
  expect trail(tab) == "Start e4 c5 Nf3 d6"
  tab.back()
  expect trail(tab) == "Start e4 c5 Nf3 d6 Bb5+"
  tab.click(css(".trail button", text: "c5"))
  wait(1s)
  unfurl(tab, "Start: 202 games, 53%")
  expect trail(tab) == "Start"
}

test "an address with moves that nobody played goes as far as it can" {
  expect trail(open_tab("/#moves=e4%0Azz%0Ae5")) == "Start e4"
}

test "the keyboard unfurls a chamber too" {
  tab = open_tab("/")
  wait(1s)
  tab.press_in("e4, c5: 39 games, 41%", "enter")
  expect trail(tab) == "Start e4 c5"
}

test "the side is remembered, and another collection starts from its own regular" {
  tab = open_tab("/#moves=e4")
  tab.click("Moving second")
  tab.reload()
  expect tab.is_visible("Start: 85 games, 51%") and trail(tab) == "Start e4"
  tab.type("Results for", "Anyone")
  expect tab.is_disabled("Either way")
  tab.type("Collection", "Sample: village game")
  expect tab.is_visible("Start: 113 games, 50%") and trail(tab) == "Start"
  expect tab.value("Results for") == "Noor"
}

test "a phone gets fewer rings, and nothing spills over its edge" {
  set_time_limit(120s)
  tab = open_tab("/")
  tab.set_frame_rate(4)
  wait(1s)
  expect tab.is_visible("e4, c5, Nf3, d6, Bb5+: 3 games, 50%")
  tab.resize(360, 740)
  wait(1s)
  expect not tab.is_visible("e4, c5, Nf3, d6, Bb5+: 3 games, 50%")
  for list in ["Next moves", "Pearls (5)", "Games here"] {
    tab.click(list)
    expect not tab.overflows_horizontally(css("html"))
  }
}

test "clicking at random breaks nothing" {
  set_time_limit(120s)
  tab = open_tab("/")
  tab.set_frame_rate(4)
  tab.run_random_steps(40)
}

test "an unfurling that's interrupted ends on the shell that was asked for last" {
  set_time_limit(120s)
  tab = open_tab("/")
  tab.set_frame_rate(8)
  wait(1s)
  (whole, outline) = (tab.count(css(".chamber")), tab.attribute("e4, c5: 39 games, 41%", "d"))
  choose_move(tab, "d4")
  wait(300ms)
  tab.click("Back one move")
  wait(1s)
  expect tab.count(css(".chamber")) == whole
    and tab.attribute("e4, c5: 39 games, 41%", "d") == outline
}
