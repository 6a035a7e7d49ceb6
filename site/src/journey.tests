// The site that serves the page is sent all of its address up to the #.
import test_tabs { BrowserTab, css, open_tab }
import ./helpers { choose_move, open_with, trail }

with test_tabs

fn sent_to_site(tab: BrowserTab) -> Text { tab.address().cut('#').0 }

test "following your habit doesn't tell the site your game" {
  tab = open_with("e4 e5 Nf3 win\ne4 e5 Nf3 loss")
  tab.click(css(".habit"))
  expect sent_to_site(tab) == "/"
}

test "no way of getting about puts anything in what the site is sent" {
  set_time_limit(120s)
  tab = open_with("a x win\na y loss\n".repeat(8))
  always(
    () => sent_to_site(tab) == "/",
    () => {
      tab.click(css(".pearl .white"))
      choose_move(tab, "x")
      tab.click("Back one move")
      tab.click(css(".trail button", text: "Start"))
      tab.press_in("a: 16 games, 50%", "enter")
      tab.back()
      tab.run_random_steps(20)
    },
  )
}

test "an older bookmark still opens, and its query goes at the next step" {
  tab = open_tab("/?moves=e4%0Ac5")
  expect trail(tab) == "Start e4 c5"
  tab.click("Back one move")
  expect tab.address() == "/#moves=e4"
  tab.reload()
  expect trail(tab) == "Start e4"
}
