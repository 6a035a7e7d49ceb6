import json
import test_tabs { BrowserTab, css, open_blank_tab, wait }

// Clicks a chamber of the drawing, and waits for it to unfurl.
pub fn unfurl(tab: BrowserTab, label: Str) {
  tab.click(label)
  wait(1s)
}

pub fn trail(tab: BrowserTab) -> Text { tab.texts(css(".trail li")).join(" ") }

pub fn paste_games(tab: BrowserTab, text: Str) {
  tab.set_frame_rate(4)
  tab.click(css(".masthead .primary"))
  tab.type("Games", text)
  tab.click("Grow the shell")
  wait(1s)
}

// What each chamber outside the heart says of itself.
pub fn chambers(tab: BrowserTab) -> List<Text> {
  labels = css(".chambers .chamber")
  List.filled_by(tab.count(labels), at => {
    tab.attribute(css(".chambers > :nth-child({at + 1} of .chamber)"), "aria-label") else ""
  })
}

// Opens the page on these games, as if they'd been pasted on an earlier visit.
pub fn open_with(text: Str) -> BrowserTab {
  tab = open_blank_tab()
  tab.set_reduced_motion(true)
  tab.visit("/")
  tab.store(:local, "games", json.encode(Text(text)))
  tab.type("Collection", "My games")
  tab
}
