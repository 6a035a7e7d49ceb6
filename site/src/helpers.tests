import json
import test_tabs { BrowserTab, css, open_blank_tab, wait }

// Clicks a chamber of the drawing, and waits for it to unfurl.
pub fn unfurl(tab: BrowserTab, label: Str) {
  tab.click(label)
  wait(1s)
}

pub fn trail(tab: BrowserTab) -> Text { tab.texts(css(".trail li")).join(" ") }

pub fn paste_games(tab: BrowserTab, text: Str) {
  tab.set_frame_rate(4)
  tab.click(css(".masthead .primary"))
  tab.type("Games", text)
  tab.click("Grow the shell")
  wait(1s)
}

// What each chamber outside the heart says of itself.
pub fn chambers(tab: BrowserTab) -> List<Text> {
  labels = css(".chambers .chamber")
  List.filled_by(tab.count(labels), at => {
    tab.attribute(css(".chambers > :nth-child({at + 1} of .chamber)"), "aria-label") else ""
  })
}

// Opens the page on these games, as if they'd been pasted on an earlier visit.
pub fn open_with(text: Str) -> BrowserTab {
  tab = open_blank_tab()
  tab.set_reduced_motion(true)
  tab.visit("/")
  tab.store(:local, "games", json.encode(Text(text)))
  tab.type("Collection", "My games")
  tab
}

// Ada has 56% in these, and the last two are undated.
pub const season = """
  2026-01-10 Ada vs Ben: e4 e5 0-1
  2026-02-28 Ada vs Ben: e4 c5 0-1
  2026.03.01 Ada vs Cy: e4 e5 draw
  2026/03/01 Ada vs ben: d4 d5 1-0
  2026-03-31 Ben vs Ada: e4 e5 0-1
  2026-04-01 Ada vs Cy: d4 1-0
  Ada vs Ben: e4 c5 1-0
  Ada vs Cy: c4 0-1
  """

// Just enough games for a pearl.
pub fn eight_days() -> Text {
  List.filled_by(8, at => "2026-01-0{at + 1} e4 win\n2026-01-0{at + 1} d4 loss\n").join("")
}

// What the page says of the games that match.
pub fn showing(tab: BrowserTab) -> List<Text> { tab.texts(css(".showing p")) }
