// The site that serves the page is sent all of its address up to the #.
import test_tabs { BrowserTab, css }
import ./helpers { open_with }

with test_tabs

fn sent_to_site(tab: BrowserTab) -> Text { tab.address().cut('#').0 }

test "following your habit doesn't tell the site your game" {
  tab = open_with("e4 e5 Nf3 win\ne4 e5 Nf3 loss")
  tab.click(css(".habit"))
  expect sent_to_site(tab) == "/"
}
