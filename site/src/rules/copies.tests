// Draws PGN records that each differ a little from one game, and expects just the copies to go.
import ../notation/reading { read_games }

// Each change sets one tag, or the moves or the result. Two ways to write the same thing have the
// same meaning, and a part with no value is left out.
table Change   | part: Str | value: Str?                                | meaning: Str {
  lower_case   | "White"   | "ada"                                      | ""
  upper_case   | "Black"   | "BEN"                                      | ""
  opening      | "ECO"     | "C20"                                      | ""
  event        | "Event"   | "Club night"                               | ""
  variant      | "Variant" | "Atomic"                                   | ""
  annotated    | "moves"   | `1.e4! {[%clk 0:03:00]} 1... e5 (1... c5)` | ""
  other_white  | "White"   | "Cy"                                       | "Cy"
  other_black  | "Black"   | "Di"                                       | "Di"
  no_black     | "Black"   | none                                       | "nobody"
  longer       | "moves"   | "1. e4 e5 2. Nf3"                          | "longer"
  run_together | "moves"   | "1. e4e5"                                  | "one move"
  capital_move | "moves"   | "1. E4 e5"                                 | "capital"
  lost         | "result"  | "0-1"                                      | "lost"
  drawn        | "result"  | "1/2-1/2"                                  | "drawn"
  halves       | "result"  | "½-½"                                      | "drawn"
  next_day     | "Date"    | "2026.11.02"                               | "next day"
  no_day       | "Date"    | "2026.11.??"                               | "undated"
  no_date      | "Date"    | none                                       | "undated"
  other_site   | "Site"    | "Park"                                     | "other"
  no_site      | "Site"    | none                                       | "lacking"
  other_round  | "Round"   | "2"                                        | "other"
  start        | "UTCTime" | "10:00:00"                                 | "ten"
  later_start  | "UTCTime" | "11:00:00"                                 | "eleven"
  end          | "EndTime" | "10:00:00"                                 | "ten"
}

type Changes = List<Change> where it.size <= 2

fn record(changes: [Change]) -> Text {
  var parts = Map.of(
    [("White", "Ada"), ("Black", "Ben"), ("Date", "2026.11.01"), ("Site", "Club"), ("Round", "1")],
    ((name, value)) => (Text(name), Text(value)),
  )

  for change in changes {
    if change.value is some(value) {
      parts[change.part] = value
    } else {
      _ = parts.swap_remove(change.part)
    }
  }

  moves = parts.swap_remove("moves") else "1. e4 e5"
  score = parts.swap_remove("result") else "1-0"
  "{parts.map((name, value) => "[{name} \"{value}\"]").join("")} {moves} {score}\n"
}

// How a record differs from the usual one, in the ways that matter.
fn differences(changes: [Change]) -> List<(Text, Text)> {
  var meanings = Map<Text, Text>()
  for change in changes { meanings[change.part] = change.meaning }
  meanings.map((part, meaning) => (part, meaning)).filter(((_, meaning)) => meaning != "").sorted()
}

fn differences_in_play(changes: [Change]) -> List<(Text, Text)> {
  differences(changes).filter(((part, _)) => part is "White" | "Black" | "moves" | "result")
}

fn is_dated(changes: [Change]) -> Bool { not differences(changes).has(("Date", "undated")) }

fn expect_first_copies(file: [List<Change>]) {
  var lines = List<Int>(), lookalikes = 0
  for at, changes in file {
    is_repeat = file[..at].any(earlier => differences(earlier) == differences(changes))
    if not (is_repeat and is_dated(changes)) { lines.push(at + 1) }
    is_alike =
      file[..at].any(earlier => differences_in_play(earlier) == differences_in_play(changes))
    if is_alike and not is_dated(changes) { lookalikes += 1 }
  }

  reading = read_games(file.map(changes => record(changes)).join(""))
  expect reading.games.map(game => game.line) == lines
  expect reading.problems == [] and reading.copies == file.size - lines.size
  expect count_lookalikes(reading.games) == lookalikes
}

test "of any two changes to a game, just those that mean the same make a copy" {
  for one in Change.all {
    for other in Change.all { expect_first_copies([[one], [other]]) }
  }
}

test "just the first copy of each game is counted" (file: List<Changes>) {
  expect_first_copies(file.map(changes => changes))
}

test "adding dated games that are already there changes no game" (
  file: List<Changes>,
  picks: List<u8>,
) {
  text = record([]) + file.map(changes => record(changes)).join("")
  dated = [record([])] + file.filter(changes => is_dated(changes)).map(changes => record(changes))
  added = picks.map(pick => dated[Int(pick) % dated.size]).join("")
  expect read_games("{text}\n{added}").games == read_games(text).games
}

test "a full date has a year, a month and a day" {
  for date in ["2026.11.01", "2026.1.5", "2026-11-01", "01/11/2026", "9999.12.31"] {
    expect read_games("[Date \"{date}\"] 1. e4 1-0\n".repeat(2)).games.size == 1
  }

  for date in ["", "?", "2026", "2026.11", "2026.11.", "2026.00.00", "202?.11.01", "????.??.??"] {
    expect read_games("[Date \"{date}\"] 1. e4 1-0\n".repeat(2)).games.size == 2
  }
}

test "a copy is skipped after any of its tags, left over from a game that was cut short" (
  changes: Changes,
  picks: List<u8>,
  has_a_line_each: Bool,
) {
  game = record(changes + [Change.next_day])
  tags = game.cut_text("] ").0.split(']').map(tag => "{tag}]\n")
  text = game + picks.map(pick => tags[Int(pick) % tags.size]).join("")
  added = if has_a_line_each { game.replace("\"]", "\"]\n") } else { game }
  reading = read_games("{text}\n{added}")
  expect reading.games == read_games(text).games and reading.copies == 1
}

table Record   | text: Str                                | day: Int? | is_pgn: Bool {
  undated      | "e4 1-0"                                 | none      | false
  first_day    | "2026-11-01 e4 1-0"                      | 1         | false
  first_dotted | "2026.11.1 1. e4 1-0"                    | 1         | false
  second_day   | "2026-11-02 e4 1-0"                      | 2         | false
  tagged       | `[Date "2026.11.01"] [Round "#"] e4 1-0` | 1         | true
}

test "dated lines all count, and are only like an earlier game of the same day" (
  records: List<Record>,
) {
  var text = "2026-11-01 d4 1-0\n", alike = 0
  for at, one in records {
    text.add("{one.text.replace("#", "{at}")}\n")
    if not one.is_pgn and records[..at].any(earlier => one.day is none or earlier.day == one.day) {
      alike += 1
    }
  }

  reading = read_games(text)
  expect reading.games.size == records.size + 1 and reading.copies == 0
  expect count_lookalikes(reading.games) == alike
}

test "a copy goes by its Date as it's written, and not by its day" {
  game = `[Date "#"] [White "Ada"] 1. e4 1-0`
  no_such_day = read_games("{game}\n{game}".replace("#", "2026.02.30"))
  expect no_such_day.games.map(read => read.date) == [none] and no_such_day.copies == 1
  one_day = read_games("{game.replace("#", "2026.11.01")}\n{game.replace("#", "2026-11-01")}")
  expect one_day.games.filter_map(read => "{try read.date}") == ["2026-11-01", "2026-11-01"]
}
