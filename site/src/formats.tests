// Gives the page games in the forms that people keep them in, and reads back the shell.
import test_tabs { css, open_tab, wait }
import ./helpers { chambers, open_with, paste_games, reasons, results, roster, unfurl, verdict }

with test_tabs

test "a spreadsheet's file grows a chamber for each cell" {
  set_time_limit(120s)
  tab = open_tab("/")
  tab.click("Paste your games")
  rows = "chop wood,fish,build hut,loss\r\nchop wood,fish,plow,win\r\nchop wood,plow,win,,\r\n"
  tab.add_file("games.csv", "text/csv", rows.bytes)
  tab.drop_files("Games", ["games.csv"])
  wait(1s)
  expect verdict(tab) == ["3 games read"]
  tab.click("Grow the shell")
  wait(1s)
  expect tab.value("Results for") == "You"
  expect chambers(tab) == [
    "chop wood: 3 games, 67%",
    "chop wood, fish: 2 games, 50%",
    "chop wood, fish, build hut: 1 game, 0%",
    "chop wood, fish, plow: 1 game, 100%",
    "chop wood, plow: 1 game, 100%",
  ]
}

test "cells that are copied from a spreadsheet grow a chamber each" {
  set_time_limit(120s)
  tab = open_tab("/")
  paste_games(tab, "chop wood\tfish\tbuild hut\tloss\nchop wood\tfish\t\twin")
  expect chambers(tab) == [
    "chop wood: 2 games, 50%",
    "chop wood, fish: 2 games, 50%",
    "chop wood, fish, build hut: 1 game, 0%",
  ]
  unfurl(tab, "chop wood, fish: 2 games, 50%")
  expect results(tab) == "1 won, 0 drawn, 1 lost · 1 ended here"
}

test "saved games share their chambers, however their moves are divided" {
  tab = open_with(
    [
      "Ada vs Ben: chop wood, fish, 1-0",
      "Ben vs Ada: chop wood,fish,1-0",
      "Ada vs Cy: chop wood\tfish\tdraw",
    ].join("\n")
  )
  expect tab.value("Results for") == "Ada"
  expect chambers(tab) == ["chop wood: 3 games, 50%", "chop wood, fish: 3 games, 50%"]
  unfurl(tab, "chop wood, fish: 3 games, 50%")
  expect results(tab) == "1 won, 1 drawn, 1 lost · 3 ended here"
}

test "quoted rows share their chambers with plain ones" {
  tab = open_with(
    [
      `chop wood,"fish, twice",win`,
      "chop wood\tfish, twice\t loss",
      `"chop wood","win"`,
      `fish,"chop wood,win`,
    ].join("\n")
  )
  expect chambers(tab) == ["chop wood: 3 games, 67%", "chop wood, fish, twice: 2 games, 50%"]
  tab.click("See why")
  expect reasons(tab) == ["Line 4: Close each quoted cell on the line where it opens."]
}

test "an annotated game shares its chambers with a plain one" {
  tab = open_with("1. e4 e5 2. Nf3 1-0\n1. e4! \{best by test} e5 (1... c5) 2. Nf3 0-1")
  expect tab.value("Results for") == "" and tab.attribute("Moving first", "aria-pressed") == "true"
  expect chambers(tab) == ["e4: 2 games, 50%", "e4, e5: 2 games, 50%", "e4, e5, Nf3: 2 games, 50%"]
}

test "a comment that's never closed is pointed out" {
  tab = open_with("1. e4 \{never closed e5 1-0\n1. d4 d5 0-1")
  expect chambers(tab) == ["d4: 1 game, 0%", "d4, d5: 1 game, 0%"]
  tab.click("See why")
  expect verdict(tab) == ["1 game read, and 1 left out"]
  expect reasons(tab) == ["Line 1: Close each comment and variation on the line where it opens."]
}

test "a file's rows are separate games, whichever way its lines end" {
  ending = each("\n", "\r\n", "\r")
  tab = open_tab("/")
  tab.set_frame_rate(4)
  tab.click("Paste your games")
  tab.add_file("games.csv", "text/csv", ["a,b,win", "c,d", "e,f,loss"].join(ending).bytes)
  tab.drop_files("Games", ["games.csv"])
  wait(1s)
  expect tab.texts(css(".verdict p, .verdict li b")) == ["2 games read, and 1 left out", "Line 2:"]
}

test "two games on a line, a remark and a bad tag are each pointed out, and count for nobody" {
  tab = open_with("""
    Ada vs Ben: 1. e4 e5 1-0Ben vs Ada: 1. d4 d5 0-1
    Ada vs Ben: 1. e4 e5 1-0 Ben refused a draw
    Cy vs Di: 1. c4 1-0
    [White "Ada"]
    [Round 1]
    [Black "Ben"]

    1. e4 e5 1-0

    Di vs Ed: 1. d4 d5 1-0
    """)
  expect roster(tab) == ["Di (2 games)", "Cy (1 game)", "Ed (1 game)", "Anyone"]
  tab.click("See why")
  expect verdict(tab) + reasons(tab) == [
    "2 games read, and 3 left out",
    "Line 1: It runs into another game. Begin each game on a new line.",
    `Line 2: Something follows its score. Put a remark in braces, as in “1-0 {on time}”.`,
    `Line 4: A tag can't be read, in this game or just above. Write each on one line, like [Round "1"].`,
  ]
}
