// Reads back what the dialog says of the games that it counts, and the records that it leaves out.
import test_tabs { css }
import ./helpers { chambers, column, open_with, paste_on_page, reasons, verdict }

with test_tabs

// Ada wins four games with e4, and loses four with d4. A second export writes them differently.
fn eight_rounds(date: Str, is_second_export: Bool = false) -> Text {
  (white, more_tags, clock) = if is_second_export {
    ("ada", `[ECO "A00"]`, ` {[%clk 0:03:00]}`)
  } else {
    ("Ada", "", "")
  }

  records = List.filled_by(8, at => {
    tags = "[White \"{white}\"] [Black \"Ben\"] [Date \"{date}\"] [Round \"{at + 1}\"]{more_tags}"
    if at < 4 { "{tags}\n1. e4{clock} 1-0" } else { "{tags}\n1. d4{clock} 0-1" }
  })

  records.join("\n")
}

test "dated games that are added again count once, and stay in the text" {
  set_time_limit(120s)
  (first, again) = (eight_rounds("2026.11.01"), eight_rounds("2026.11.01", is_second_export: true))
  tab = open_with(first)
  paste_on_page(tab, again)
  expect verdict(tab) == ["8 games read", "8 copies skipped, so that each game counts once."]
  expect reasons(tab) == []
  tab.click("Grow the shell")
  for _ in 0..2 {
    expect tab.value("Results for") == "Ada"
    expect chambers(tab) == ["d4: 4 games, 0%", "e4: 4 games, 100%"]
    expect tab.is_visible("Pearls (0)") and tab.count(css(".left-out")) == 0
    tab.click("Games here")
    expect column(tab, 1) == ["1", "3", "5", "7", "9", "11", "13", "15"]
    tab.reload()
  }

  tab.click("Edit my games")
  expect verdict(tab) == ["8 games read", "8 copies skipped, so that each game counts once."]
  tab.click("Download")
  expect tab.downloads()[0].text() == "{first}\n\n{again}"
}

test "games with no full date all count, and the dialog says how many are alike" {
  set_time_limit(120s)
  tab = open_with(eight_rounds("2026.??.??"))
  paste_on_page(tab, eight_rounds("2026.??.??", is_second_export: true))
  expect verdict(tab)
    == ["16 games read", "14 games with no full date are like an earlier game, and are counted."]
  tab.click("Grow the shell")
  expect chambers(tab) == ["d4: 8 games, 0%", "e4: 8 games, 100%"] and tab.is_visible("Pearls (1)")
  tab.click("Edit my games")
  tab.type("Games", "e4 e5 win\ne4 e5 win")
  expect verdict(tab)
    == ["2 games read", "1 game with no full date is like an earlier game, and is counted."]
}

test "variants are all counted, and the dialog says that they're mixed" {
  set_time_limit(120s)
  standard =
    "[Variant \"Standard\"] 1. d4 1-0\n[Variant \"standard\"] 1. c4 1-0\n[Event \"x\"] 1. b4 1-0"
  tab = open_with("[Variant \"Crazyhouse\"] 1. e4 1-0\n{standard}")
  expect chambers(tab).size == 4
  tab.click("Edit my games")
  expect verdict(tab)
    == ["4 games read", "The PGN games mix variants: Standard (3 games), Crazyhouse (1 game)."]
  tab.type("Games", standard)
  expect verdict(tab) == ["3 games read"]
  tab.type("Games", "{standard}\n[Variant \"Horde\"] 1. a4 1-0\n[Variant \"HORDE\"] 1. h4 1-0")
  expect verdict(tab)[1] == "The PGN games mix variants: Standard (3 games), Horde (2 games)."
}

test "dated lines all count, and the dialog says how many are alike on one day" {
  set_time_limit(120s)
  tab = open_with("2026-11-01 e4 win\n2026-11-01 e4 win\n2026-11-02 e4 win")
  tab.click("Edit my games")
  expect verdict(tab) == ["3 games read", "1 game is like an earlier game, and is counted."]
  tab.type("Games", "2026-02-29 e4 win\n2026.11.01\ne4 e5 1-0")
  expect verdict(tab) + reasons(tab) == [
    "1 game read, and 2 left out",
    "Line 1: There's no such day as its date. Write the year, the month and then the day.",
    "Line 2: It's a date with no game. Put the date at the start of its game's line.",
  ]
}

test "on a phone, no remarks push the buttons out of sight" {
  set_time_limit(120s)
  variants = List.filled_by(12, at => "[Variant \"Variant {at}\"] 1. e4 1-0\n").join("")
  dated = eight_rounds("2026.11.01")
  tab = open_with("{dated}\n{dated}\n{variants}{"unfinished\n".repeat(20)}")
  tab.click("Edit my games")
  expect verdict(tab).size == 4
  for (width, height) in [(390, 800), (360, 640), (320, 568), (740, 360)] {
    tab.resize(width, height)
    frame = tab.bounding_box(css(".games-dialog"))
    expect frame.y >= 0.0 and frame.y + frame.height <= F64(height)
    for button in tab.bounding_boxes(css(".games-dialog footer button")) {
      expect button.y >= frame.y and button.y + button.height <= frame.y + frame.height
    }
  }
}

test "the fifth record that's left out is explained too" {
  tab = open_with("a\nb\nc\nd\nAda vs ada: e4 1-0")
  tab.click("See why")
  expect reasons(tab).last() == "Line 5: Its two players have the same name."
}

test "each record that's left out is listed, and the list leaves room for the buttons" {
  set_time_limit(120s)
  count = each(1, 300)
  tab = open_with("e4 win\nunfinished\n".repeat(count))
  tab.click("See why")
  expect tab.texts(css(".verdict li b")) == List.filled_by(count, at => "Line {2 * at + 2}:")
  button = tab.bounding_box("Grow the shell")
  expect button.y + button.height < 800.0
}
