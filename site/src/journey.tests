// The site that serves the page is sent all of its address up to the #.
import test_tabs { BrowserTab, css, open_tab, wait }
import ./helpers { open_with }

with test_tabs

fn sent_to_site(tab: BrowserTab) -> Text { tab.address().cut('#').0 }

test "following your habit doesn't tell the site your game" {
  tab = open_with("e4 e5 Nf3 win\ne4 e5 Nf3 loss")
  tab.click(css(".habit"))
  expect sent_to_site(tab) == "/"
}

test "no way of getting about puts anything in what the site is sent" {
  set_time_limit(120s)
  tab = open_with("a x win\na y loss\n".repeat(8))
  always(
    () => sent_to_site(tab) == "/",
    () => {
      tab.click(css(".pearl .white"))
      tab.click(css("td button", text: "x"))
      tab.click("Back one move")
      tab.click(css(".trail button", text: "Start"))
      tab.click("a, y: 8 games, 0%")
      tab.back()
      tab.run_random_steps(20)
    },
  )
}
