// Where a PGN game stops, whether it's whole or cut short.
import ../../rules/games { Game, Moves, Seat }
import ../helpers { lines, summary }
import ../reading { Problem, read_games }
import ./drawn { Drawn, Sequel, TagGap }

test "a PGN game that's unfinished doesn't spoil the next" {
  ending = each("*", "", "\{ never closed", "( e5")
  text = lines([`[White "Ada"]`, "1. e4 {ending}", `[White "?"]`, `[Black "Cy"]`, "1. d4 1/2-1/2"])
  expect summary(text) == ["?/Cy: d4 > draw", "line 1: no_result"]
  expect summary(lines([`[White "Ada"]`, "1. e4", "", "1. d4 1-0"]))
    == ["?/?: d4 > first", "line 1: no_result"]
  expect summary(lines([`[White "Ada"]`, "1. e4", "", "d4 1-0"]))
    == ["line 1: no_result", "line 4: loose_end"]
}

test "a PGN game that's cut short doesn't take the games that follow" {
  ending = each("\n", "\n1. e4", "\n1. e4 \{ [%clk 0:0\n")
  expect summary("[White \"Ada\"]{ending}\nBen vs Cy: d4 0-1\n1. c4 \{a} e5 0-1")
    == ["Ben/Cy: d4 > second", "?/?: c4|e5 > second", "line 1: no_result"]
}

test "a comment that's cut short before the first move stops at a blank line too" {
  expect summary("[White \"Ada\"]\n\{Played on\n\ne4 win")
    == ["You/?: e4 > first", "line 1: no_result"]
}

test "a quoted row ends a PGN game that's cut short, as a plain one does" {
  expect summary(lines([`[White "Ada"] 1. e4`, each("1. d4,d5,0-1", `"1. d4","d5","0-1"`)]))
    == ["?/?: d4|d5 > second", "line 1: no_result"]
}

test "a line of PGN may begin with the first move's reply, or with a comment's own words" {
  middle = each(
    "\n1... e5",
    "\n1. ... e5",
    " (\n1. d4) e5",
    " \{\n\nCy vs Di:\n1. d4} e5",
    "\ne5 \{Cy vs Di: a}",
  )
  games = read_games("[White \"Ada\"]\n1. e4{middle} 1-0").games
  expect games.map(game => (game.first, game.moves.last())) == [(some("Ada"), some("e5"))]
}

test "a comment after a PGN game's result isn't read as games" {
  expect summary(lines([`[White "Ada"]`, `1. e4 1-0 {A long`, "and easy win", `for Ada}`]))
    == ["Ada/?: e4 > first"]
}

test "a comment after the result changes nothing" (drawn: Drawn, sequels: List<Sequel>) {
  comment = ["\{a", "", "Di vs Ed: d4 0-1", "an easy win", "1. c4 0-1}"].join("\n")
  (game, rest) = (drawn.text().trim(), sequels.map(sequel => Text(sequel.text)).join("\n"))
  expect read_games("{game} {comment}\n{rest}")
    == read_games("{game}{"\n".repeat(comment.count("\n"))}\n{rest}")
}

// What a game has from its own text, even if stray tags have moved its start.
fn substance(games: [Game]) -> List<(Text?, Text?, Moves, Seat?)> {
  games.map(game => (game.first, game.second, game.moves, game.winner))
}

// Tags that have a blank line above them, and the next game's tags straight below, look like the
// start of that game.
fn stray_tags(beginning: Str) -> Text {
  paragraphs = beginning.split_text("\n\n").map(paragraph => Text(paragraph))
  last = paragraphs[paragraphs.size - 1]
  has_only_tags = last.lines().all(line => {
    line.starts_with("[") and line.replace(" ", "").ends_with(`"]`) and not line.contains(" ; ")
  })

  if paragraphs.size > 1 and has_only_tags { last } else { "" }
}

// Whether the game stops between the brackets of a tag. At a line's end, \"] closes one too.
fn stops_in_a_tag(cut_game: Str) -> Bool {
  last_line = cut_game.cut_last('\n').1 else cut_game
  tags = last_line.cut_text(" ; ").0
  is_open = tags.count("[") > tags.count("]") and not tags.trim().ends_with(`\"]`)
  tags.starts_with("[") and not tags.starts_with("[%") and is_open
}

// The editor puts a blank line before what it adds, but someone who's typing may not.
fn expect_later_games(cut_game: Str, has_blank_line: Bool, sequels: [Sequel]) {
  beginning = cut_game + if has_blank_line { "\n\n" } else { "\n" }
  rest = sequels.map(sequel => Text(sequel.text)).join("\n")
  stray = if sequels.first() == :pgn { stray_tags(beginning) } else { "" }
  lines_above = beginning.count("\n")
  alone = read_games("\n".repeat(lines_above) + rest).games
  reading = read_games(beginning + rest)
  later = reading.games.filter(game => game.line > lines_above - stray.count("\n"))
  if stops_in_a_tag(cut_game) and not has_blank_line and sequels.first() == :pgn {
    // That tag may be a bad one of the next game's.
    expect later == alone[1..] and reading.problems.last()?.mistake == :bad_tag
  } else if stray.contains("White") {
    expect later == alone[1..]
    expect reading.problems.last() == Problem { line: lines_above + 2, mistake: :stray_tags }
  } else if stray.contains("Event") {
    expect substance(later) == substance(alone) and later[1..] == alone[1..]
  } else {
    expect later == alone
  }
}

test "wherever a PGN game is cut short, each later game keeps its players or is reported" (
  drawn: Drawn,
  cut: u16,
  sequels: List<Sequel>,
  has_blank_line: Bool,
) {
  whole = drawn.text().trim()
  expect_later_games(whole.first_bytes(Int(cut) % whole.size), has_blank_line, sequels)
}

// A drawn cut seldom falls just after a tag.
test "that holds for every cut of the tags, whatever stands between them" {
  set_time_limit(120s)
  whole = Drawn {
    tag_gaps: [each(TagGap.all), each(TagGap.all), :preface],
    has_loose_tags: false,
    white: :unknown,
    black: :plain,
    moves: [],
    ending: :drawn,
    is_roomy: true,
  }.text()

  for cut in 0..whole.size {
    for has_blank_line in [false, true] {
      expect_later_games(whole[..cut], has_blank_line, [:pgn, :named, :pgn])
    }
  }
}
