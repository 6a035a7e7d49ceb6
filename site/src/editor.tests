// Types, pastes and removes games in the dialog. Other tabs and full storage are in saving.tests.
import test_tabs { css, open_tab, role, wait }
import ./helpers { chambers, choose_move, paste_games, paste_on_page, reasons, trail, verdict }

with test_tabs

test "pasted games become the shell, and are there after a reload" {
  set_time_limit(120s)
  tab = open_tab("/#moves=e4")
  paste_games(tab, "e4 e5 win\ne4 loss\nd4 draw\ne4 c5 win")
  tab.reload()
  expect trail(tab) == "Start" and tab.value("Collection") == "own"
  expect chambers(tab)
    == ["e4: 3 games, 67%", "e4, c5: 1 game, 100%", "e4, e5: 1 game, 100%", "d4: 1 game, 50%"]
}

test "lines that can't be read are named, and are kept for mending" {
  set_time_limit(120s)
  tab = open_tab("/")
  tab.click("Paste your games")
  expect tab.is_disabled("Grow the shell")
  tab.type("Games", "e4 e5")
  expect tab.is_disabled("Grow the shell")
  tab.type("Games", "d4 1-0\n\ne4 e5")
  expect verdict(tab) == ["1 game read, and 1 left out"]
  expect reasons(tab) == ["Line 3: End it with a result: 1-0, 0-1, draw, win or loss."]
  tab.click("Grow the shell")
  expect tab.texts(css(".left-out")) == ["1 record couldn't be read. See why"]
  tab.click("See why")
  expect tab.value("Games") == "d4 1-0\n\ne4 e5"
}

test "Escape keeps what was typed, and Cancel doesn't" {
  tab = open_tab("/")
  tab.click("Paste your games")
  tab.type("Games", "e4 1-0")
  tab.press_in("Cancel", "escape")
  expect not tab.is_visible(role(:dialog))
  tab.click("Paste your games")
  expect tab.value("Games") == "e4 1-0"
  tab.click("Cancel")
  tab.click("Paste your games")
  expect tab.value("Games") == ""
}

test "a paste on the page, or a file, adds to your games" {
  tab = open_tab("/")
  paste_games(tab, "e4 1-0")
  paste_on_page(tab, "d4 0-1")
  tab.add_file("club.pgn", "text/plain", "[Event \"x\"]\n\n1. c4 1-0".bytes)
  tab.add_file("photo.jpg", "image/jpeg", [0xff, 0xd8])
  tab.drop_files("Games", ["club.pgn", "photo.jpg"])
  wait(1s)
  expect verdict(tab) == ["3 games read"]
  expect tab.is_visible("photo.jpg couldn't be read as UTF-8 text.")
  tab.click("Download")
  expect tab.downloads()[0].text() == tab.value("Games")
}

test "removing your games can be undone" {
  tab = open_tab("/")
  paste_games(tab, "e4 1-0")
  tab.click("Edit my games")
  tab.type("Games", "")
  tab.click("Remove my games")
  expect tab.value("Collection") == "chess"
  tab.click("Undo")
  wait(1s)
  expect chambers(tab) == ["e4: 1 game, 100%"]
}

test "Undo doesn't erase games that were added since" {
  tab = open_tab("/")
  paste_games(tab, "e4 1-0")
  paste_games(tab, "d4 1-0")
  paste_games(tab, "d4 1-0\nd4 0-1")
  tab.click("Undo")
  expect chambers(tab) == ["d4: 2 games, 50%"]
}

test "a change stays if its Undo isn't used" {
  tab = open_tab("/")
  paste_games(tab, "e4 1-0")
  paste_games(tab, "d4 1-0")
  expect tab.is_visible("Undo")
  tab.click(css(`[aria-label="Dismiss"]`))
  wait(1s)
  expect not tab.is_visible("Undo") and chambers(tab) == ["d4: 1 game, 100%"]
}

test "what's added doesn't run into an unfinished PGN game" {
  tab = open_tab("/")
  paste_games(tab, "c4 1-0\n[Event \"x\"]\n1. e4")
  paste_on_page(tab, "d4 loss")
  expect verdict(tab) == ["2 games read, and 1 left out"]
}

test "what's added is left out with a reason, if it looks like an unfinished game's end" {
  tab = helpers.open_with("c4 1-0\n[Event \"x\"]\n1. e4")
  paste_on_page(tab, "d4 0-1")
  expect verdict(tab) == ["1 game read, and 2 left out"]
  expect reasons(tab).last()
    == "Line 5: It looks like the end of the game above. Join them, or number its moves from 1."
}

test "a paste is added once, and a blank one is ignored" {
  tab = open_tab("/")
  paste_on_page(tab, " \n")
  expect not tab.is_visible(role(:dialog))
  tab.click("Paste your games")
  tab.paste("Games", "e4 1-0")
  tab.paste("Cancel", "d4 1-0")
  expect tab.value("Games") == "e4 1-0"
}

test "a reload asks before it loses games that were typed" {
  tab = open_tab("/")
  tab.click("Paste your games")
  tab.type("Games", "e4 1-0")
  tab.reload()
  expect tab.browser_messages() == ["Leave site?"]
}

type Ending = left_open | escaped | canceled | saved | didnt_fit

test "a reload asks first just if it would lose games" {
  set_time_limit(240s)
  ending = each(Ending.all)
  tab = helpers.open_with("e4 1-0")
  paste_on_page(tab, "d4 0-1")
  tab.set_storage_full(ending == :didnt_fit)
  match ending {
    :left_open => {}
    :escaped => tab.press("escape")
    :canceled => tab.click("Cancel")
    :saved | :didnt_fit => tab.click("Grow the shell")
  }

  tab.reload()
  is_lost = ending != :canceled and chambers(tab).size < 2
  expect tab.browser_messages().has("Leave site?") == is_lost
}

test "Back doesn't ask while games are being typed, and keeps them" {
  tab = helpers.open_with("e4 1-0")
  choose_move(tab, "e4")
  paste_on_page(tab, "d4 0-1")
  tab.back()
  expect tab.browser_messages() == [] and tab.value("Games") == "e4 1-0\n\nd4 0-1"
}
