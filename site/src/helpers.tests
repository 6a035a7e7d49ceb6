import test_tabs { BrowserTab, css, wait }

// Clicks a chamber of the drawing, and waits for it to unfurl.
pub fn unfurl(tab: BrowserTab, label: Str) {
  tab.click(label)
  wait(1s)
}

pub fn trail(tab: BrowserTab) -> Text { tab.texts(css(".trail li")).join(" ") }
