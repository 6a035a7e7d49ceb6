// Saves games while storage fills up, and while another tab saves too.
import json
import random
import test_tabs { BrowserTab, css, open_tab, wait }
import ./helpers {
  chambers, click_save, headline, open_editor, open_with, paste_games, showing, store_games,
}

with test_tabs

const question = "Replace the games from another tab?"
const notice = "Your changes couldn't be saved on this device."

// Another tab's games.

test "saving over another tab's games asks first" {
  set_time_limit(120s)
  (tab, other) = (open_tab("/"), open_tab("/"))
  tab.click("Paste your games")
  tab.type("Games", "e4 1-0")
  paste_games(other, "d4 1-0")
  tab.click("Grow the shell")
  expect chambers(other) == ["d4: 1 game, 100%"]
  tab.click("Replace them")
  wait(1s)
  expect chambers(other) == ["e4: 1 game, 100%"]
}

test "declining to replace another tab's games keeps them, and keeps what was typed" {
  set_time_limit(120s)
  (tab, other) = (open_tab("/"), open_tab("/"))
  tab.click("Paste your games")
  tab.type("Games", "e4 1-0")
  paste_games(other, "d4 1-0")
  tab.click("Grow the shell")
  tab.press_in("Replace them", "escape")
  wait(1s)
  expect chambers(other) == ["d4: 1 game, 100%"] and tab.value("Games") == "e4 1-0"
}

test "an Undo under the open dialog isn't taken for another tab's change" {
  set_time_limit(120s)
  tab = open_with("e4 win")
  paste_games(tab, "c4 win")
  tab.click("Edit my games")
  tab.type("Games", "d4 win")
  tab.click("Undo")
  tab.click("Grow the shell")
  expect tab.stored(:local, "games") == `"d4 win"`
}

// Storage that's full.

test "games that don't fit in the browser's storage are still shown" {
  tab = open_tab("/")
  tab.set_storage_full(true)
  paste_games(tab, "e4 1-0")
  expect chambers(tab) == ["e4: 1 game, 100%"]
  expect tab.is_visible("Your changes couldn't be saved on this device.")
}

test "a save that doesn't fit is reported after the last notice was dismissed, until one fits" {
  set_time_limit(120s)
  tab = open_tab("/")
  tab.set_storage_full(true)
  paste_games(tab, "e4 win")
  tab.click("Dismiss")
  expect not tab.is_visible(notice)
  paste_games(tab, "e4 win\nd4 loss")
  expect chambers(tab).size == 2 and tab.is_visible(notice)
  tab.set_storage_full(false)
  paste_games(tab, "e4 win\nd4 loss\nc4 draw")
  expect not tab.is_visible(notice)
  tab.reload()
  expect chambers(tab) == ["c4: 1 game, 50%", "d4: 1 game, 0%", "e4: 1 game, 100%"]
}

test "a choice that doesn't fit is reported too, and the notice goes once games are saved" {
  set_time_limit(120s)
  tab = open_with("Ada vs Ben: e4 1-0")
  paste_games(tab, "Ada vs Ben: d4 1-0")
  tab.set_storage_full(true)
  tab.type("Results for", "Ben (1 game)")
  expect tab.is_visible(notice)
  tab.set_storage_full(false)
  tab.click("Undo")
  wait(1s)
  expect not tab.is_visible(notice)
  tab.reload()
  expect chambers(tab) == ["e4: 1 game, 0%"]
}

test "names that are joined by a save that didn't fit are shown until a reload" {
  set_time_limit(120s)
  games = """
    2026-01-01 AdaL vs Ben: e4 1-0
    2026-06-01 Ada vs Ben: e4 0-1
    2026-06-01 Ada vs Cy: d4 1-0
    """
  joined = "{games}\nSame player: Ada = AdaL"
  tab = open_with(games)
  tab.type("Results for", "Ada (2 games)")
  tab.click("Narrow or compare")
  tab.type("Opponent", "Ben (1 game)")
  tab.set_storage_full(true)
  paste_games(tab, joined)
  expect tab.is_visible(notice) and showing(tab) == ["Showing 2 of 3 games"]
  expect headline(tab) == "50% of the points in 2 games"
  tab.click("Edit my games")
  tab.click("Download")
  expect tab.downloads()[0].text() == joined
  tab.reload()
  expect tab.browser_messages() == ["Leave site?"]
  expect not tab.is_visible(notice) and showing(tab) == ["Showing 1 of 2 games"]
  expect headline(tab) == "0% of the points in 1 game"
}

// Both at once.

test "a save that didn't fit doesn't let the next one replace another tab's games unasked" {
  set_time_limit(240s)
  is_accepted = each(false, true)
  (tab, other) = (open_tab("/"), open_tab("/"))
  paste_games(tab, "Ada vs Ben: e4 1-0")
  tab.set_storage_full(true)
  paste_games(tab, "Ada vs Ben: e4 1-0\nAda vs Ben: f4 1-0")
  tab.set_storage_full(false)
  paste_games(other, "Ada vs Ben: e4 1-0\nAda vs Cy: d4 0-1")
  paste_games(tab, "Ada vs Ben: c4 1-0")
  expect tab.is_visible(question)
  tab.press_in("Replace them", if is_accepted { "enter" } else { "escape" })
  wait(1s)
  other.reload()
  if is_accepted {
    expect chambers(tab) == ["c4: 1 game, 100%"] and chambers(other) == ["c4: 1 game, 100%"]
  } else {
    expect chambers(other) == ["d4: 1 game, 0%", "e4: 1 game, 100%"]
    expect tab.value("Games") == "Ada vs Ben: c4 1-0"
  }
}

test "a save that didn't fit isn't taken for another tab's" {
  set_time_limit(120s)
  tab = open_tab("/")
  paste_games(tab, "Ada vs Ben: e4 1-0")
  tab.set_storage_full(true)
  paste_games(tab, "Ada vs Ben: e4 1-0\nAda vs Ben: f4 1-0")
  tab.set_storage_full(false)
  paste_games(tab, "Ada vs Ben: c4 1-0")
  expect not tab.is_visible(question)
  tab.reload()
  expect chambers(tab) == ["c4: 1 game, 100%"]
}

test "Undo after a save that didn't fit asks before it replaces another tab's games" {
  set_time_limit(120s)
  (answer, stored) = each(("escape", `"d4 win"`), ("enter", `"e4 win"`))
  tab = open_with("e4 win")
  tab.set_storage_full(true)
  paste_games(tab, "c4 win")
  tab.set_storage_full(false)
  store_games(tab, "d4 win")
  tab.click("Undo")
  tab.press_in("Replace them", answer)
  expect tab.stored(:local, "games") == stored
}

test "after saves that didn't fit, a tab asks before it removes another tab's games" {
  set_time_limit(120s)
  (tab, other) = (open_tab("/"), open_tab("/"))
  game = "Ada vs Ben: e4 1-0"
  paste_games(tab, game)
  tab.set_storage_full(true)
  paste_games(tab, "{game}\nAda vs Ben: f4 1-0")
  tab.click("OK")
  expect not tab.is_visible(notice)
  paste_games(tab, "{game}\nAda vs Ben: f4 1-0\nAda vs Ben: g4 1-0")
  expect tab.is_visible(notice)
  tab.set_storage_full(false)
  theirs = "{game}\nAda vs Cy: d4 0-1"
  paste_games(other, theirs)
  tab.click("Edit my games")
  tab.type("Games", "")
  tab.click("Remove my games")
  expect tab.is_visible(question) and tab.stored(:local, "games") == json.encode(theirs)
  tab.click("Replace them")
  wait(1s)
  expect tab.stored(:local, "games") == `""` and not tab.is_visible(notice)
}

type Step =
  | save
  | remove
  | undo
  | leave_a_draft
  | fill_or_make_room
  | dismiss_and_save
  | other_tab_saves
  | other_tab_saves_unheard

// A tab, and what its user knows without looking at its code.
data Visit {
  tab: BrowserTab,
  is_full: Bool = false,
  is_theirs: Bool = false,  // The other tab was the last to store games.
  is_unseen: Bool = false,  // And this tab's dialog hasn't begun from those.
}

fn Visit.stored(self) -> Text {
  json.try_decode<Text>(@tab.stored(:local, "games") else panic("no games")) else panic("not JSON")
}

fn Visit.type(edit self, text: Str) {
  open_editor(@tab)
  if @tab.value("Games") == @stored() { @is_unseen = false }
  @tab.type("Games", text)
}

// Returns whether there was a question.
fn Visit.answer(self, is_accepted: Bool) -> Bool {
  if not @tab.is_visible(question) { return false }
  @tab.press_in("Replace them", if is_accepted { "enter" } else { "escape" })
  true
}

fn Visit.save(edit self, text: Str, is_accepted: Bool) {
  before = @stored()
  @type(text)
  if @tab.is_disabled(css("#save")) { return @tab.click("Cancel") }
  click_save(@tab)
  expect @answer(is_accepted) == @is_unseen
  if @is_unseen and not is_accepted {
    expect @stored() == before and @tab.value("Games") == text
    return @tab.click("Cancel")
  }

  expect @stored() == if @is_full { before } else { text }
  @expect_outcome()
}

// Follows each try at storing games. Even when it's full, there's room for those that are there.
fn Visit.expect_outcome(edit self) {
  wait(1s)
  shown = if @tab.value("Collection") == "own" {
    "{chambers(@tab)[0].cut(':').0} win"
  } else {
    Text("")
  }

  is_stored = shown == @stored()
  expect is_stored or @is_full
  expect @tab.screen().count(notice) == if is_stored { 0 } else { 1 }
  if is_stored { (@is_theirs, @is_unseen) = (false, false) }
}

fn Visit.undo(edit self, is_accepted: Bool) {
  if not @tab.is_visible("Undo") { return }
  (before, shown) = (@stored(), chambers(@tab))
  @tab.click("Undo")
  was_asked = @answer(is_accepted)
  expect @is_theirs or not was_asked
  if @stored() == before and chambers(@tab) == shown { return }
  expect not @is_theirs or (was_asked and is_accepted)
  @expect_outcome()
}

fn Visit.take_step(edit self, step: Step, text: Str, is_accepted: Bool) {
  match step {
    :save | :dismiss_and_save | :remove => {
      wait(11s)  // Any earlier Undo goes.
      if step != :save and @tab.is_visible(notice) { @tab.click("Dismiss") }
      @save(if step == :remove { "" } else { text }, is_accepted)
    }
    :undo => @undo(is_accepted)
    :leave_a_draft => {
      @type(text)
      @tab.press_in("Cancel", "escape")
    }
    :fill_or_make_room => {
      @is_full = not @is_full
      @tab.set_storage_full(@is_full)
    }
    :other_tab_saves | :other_tab_saves_unheard => {
      @tab.set_storage_full(false)
      store_games(@tab, text, is_heard: step == :other_tab_saves)
      @tab.set_storage_full(@is_full)
      (@is_theirs, @is_unseen) = (true, true)
    }
  }
}

test "in any order of saves, a tab asks before replacing another's games, and tells of each failure" {
  set_time_limit(240s)
  var rng = random.new(each(1, 2, 3))
  var visit = Visit { tab: open_with("e4 win") }
  visit.tab.set_frame_rate(4)
  steps = Step.all[..] + [Step.dismiss_and_save, :fill_or_make_room, :undo, :undo]
  for number in 0..60 {
    visit.take_step(steps[rng.below(steps.size)], "m{number} win", rng.below(2) == 0)
  }
}
