import test_tabs { BrowserTab, css, wait }

// Clicks a chamber of the drawing, and waits for it to unfurl.
pub fn unfurl(tab: BrowserTab, label: Str) {
  tab.click(label)
  wait(1s)
}

pub fn trail(tab: BrowserTab) -> Text { tab.texts(css(".trail li")).join(" ") }

pub fn paste_games(tab: BrowserTab, text: Str) {
  tab.click(css(".masthead .primary"))
  tab.type("Games", text)
  tab.click("Grow the shell")
  wait(1s)
}

// What each chamber outside the heart says of itself.
pub fn chambers(tab: BrowserTab) -> List<Text> {
  labels = css(".chambers .chamber")
  List.filled_by(tab.count(labels), at => {
    tab.attribute(css(".chambers > :nth-child({at + 1} of .chamber)"), "aria-label") else ""
  })
}
