// What the page tests share: steps to take, ways to read the page back, and some games.
import json
import test_tabs { BrowserTab, css, open_blank_tab, wait }
import ./rules/narrowing { Facet }

// Opens the page on these games, as if they'd been pasted on an earlier visit.
pub fn open_with(text: Str) -> BrowserTab {
  tab = open_blank_tab()
  tab.set_reduced_motion(true)
  tab.visit("/")
  store_games(tab, text)
  tab.type("Collection", "My games")
  tab
}

pub fn open_narrower(text: Str) -> BrowserTab {
  tab = open_with(text)
  tab.click("Narrow or compare")
  tab
}

// Stores games as another tab would. A tab that's asleep doesn't hear of that.
pub fn store_games(tab: BrowserTab, text: Str, is_heard: Bool = true) {
  tab.store(:local, "games", json.encode(Text(text)), is_heard: is_heard)
}

// These two buttons change their labels.
pub fn open_editor(tab: BrowserTab) { tab.click(css(".masthead .primary")) }
pub fn click_save(tab: BrowserTab) { tab.click(css("#save")) }

// Replaces your games with these, and saves them.
pub fn paste_games(tab: BrowserTab, text: Str) {
  tab.set_frame_rate(4)
  open_editor(tab)
  tab.type("Games", text)
  tab.click("Grow the shell")
  wait(1s)
}

// This only opens the dialog, with the text added to your games.
pub fn paste_on_page(tab: BrowserTab, text: Str) { tab.paste(css(".nautilus"), text) }

// Clicks a chamber of the drawing, and waits for it to unfurl.
pub fn unfurl(tab: BrowserTab, label: Str) {
  tab.click(label)
  wait(1s)
}

// Clicks a move in the table of next moves.
pub fn choose_move(tab: BrowserTab, move: Str) { tab.click(css("td button", text: move)) }

// What each chamber outside the heart says of itself.
pub fn chambers(tab: BrowserTab) -> List<Text> {
  labels = css(".chambers .chamber")
  List.filled_by(tab.count(labels), at => {
    tab.attribute(css(".chambers > :nth-child({at + 1} of .chamber)"), "aria-label") else ""
  })
}

pub fn trail(tab: BrowserTab) -> Text { tab.texts(css(".trail li")).join(" ") }
pub fn pearls_drawn(tab: BrowserTab) -> Int { tab.count(css(".pearl")) }
pub fn pearls_listed(tab: BrowserTab) -> Int { tab.count(css(".pearl-list li")) }

// Each listed pearl's fork, and then its two moves.
pub fn pearl_choices(tab: BrowserTab) -> List<Text> {
  tab.texts(css(".pearl-list :is(small, .choice)"))
}

// The parts of the summary.
pub fn headline(tab: BrowserTab) -> Text { tab.texts(css(".headline")).join("\n") }
pub fn results(tab: BrowserTab) -> Text { tab.texts(css(".summary .results")).join("\n") }
pub fn habit(tab: BrowserTab) -> Text { tab.texts(css(".habit .moves")).join("\n") }

pub fn periods(tab: BrowserTab) -> Text {
  tab.texts(css(".summary .periods :is(dt, dd)")).join(" ")
}

// The table that's open, whose columns count from 1.
pub fn cells(tab: BrowserTab) -> List<Text> { tab.texts(css("tbody td")) }
pub fn next_moves(tab: BrowserTab) -> List<Text> { tab.texts(css("td button")) }

pub fn column(tab: BrowserTab, number: Int) -> List<Text> {
  tab.texts(css("tbody td:nth-child({number})"))
}

// The options under "Results for".
pub fn roster(tab: BrowserTab) -> List<Text> { tab.texts(css(".side-picker option")) }

// The options of the opponents, the variants or the time controls, after the one for all.
pub fn options(tab: BrowserTab, facet: Facet) -> List<Text> {
  tab.texts(css(".fields > :nth-child({Int(facet) + 1} of :has(select)) option:not(:first-child)"))
}

// What the page says of the games that match.
pub fn showing(tab: BrowserTab) -> List<Text> { tab.texts(css(".showing p")) }

// What the dialog says of the games that it read, and then of each record that it left out.
pub fn verdict(tab: BrowserTab) -> List<Text> { tab.texts(css(".verdict p")) }
pub fn reasons(tab: BrowserTab) -> List<Text> { tab.texts(css(".verdict li")) }

// Ada has 56% in these, and the last two are undated.
pub const season = """
  2026-01-10 Ada vs Ben: e4 e5 0-1
  2026-02-28 Ada vs Ben: e4 c5 0-1
  2026.03.01 Ada vs Cy: e4 e5 draw
  2026/03/01 Ada vs ben: d4 d5 1-0
  2026-03-31 Ben vs Ada: e4 e5 0-1
  2026-04-01 Ada vs Cy: d4 1-0
  Ada vs Ben: e4 c5 1-0
  Ada vs Cy: c4 0-1
  """

// Just enough games for a pearl.
pub fn eight_days() -> Text {
  List.filled_by(8, at => "2026-01-0{at + 1} e4 win\n2026-01-0{at + 1} d4 loss\n").join("")
}
