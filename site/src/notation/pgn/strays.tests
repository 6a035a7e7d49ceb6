// Tags that have no moves of their own.
import ../helpers { lines, summary }
import ../reading { read_games }
import ./drawn { Tags, tag_lines }

test "a PGN game with no moves doesn't lend its players to the next" {
  expect summary(lines([`[White "Ada"]`, `[Black "Ben"]`, "", `[White "Cy"]`, "1. e4 1-0"]))
    == ["Cy/?: e4 > first", "line 1: no_result"]
}

test "tags with no game don't take the date of a copy that's added after them" {
  game = `[Date "2026.11.01"] [White "Ada"] 1. e4 1-0`.replace("] ", "]\n")
  expect summary(lines([game, `[White "Cy"]`, "", game]))
    == ["2026-11-01 Ada/?: e4 > first", "line 4: no_result"]
}

test "a game that may have lost a player to stray tags is left out" {
  rest = lines([`[White "?"]`, `[Black "Di"]`, `[White "Ed"]`, "1. d4 d5 0-1"])
  expect summary("[Black \"Ada\"]\n\n{rest}")
    == ["line 1: no_result", "line 3: no_result", "line 5: stray_tags"]
  expect summary("[Black \"Ada\"]\n{rest}") == ["Ed/Di: d4|d5 > second", "line 1: no_result"]
}

test "stray tags only count against the game that they run into, for a tag that it lacks" {
  (strays, game) = (lines([`[White "Ada"]`, `[Black "Ben"]`]), `[Black "Cy"] 1. e4 1-0`)
  expect summary(lines([strays, each("# A note", `{A comment}`), game, game]))
    == ["?/Cy: e4 > first", "line 1: no_result", "line 4: stray_tags"]
  gap = each("", "\n# A note", "# A note\n", "1. d4", `{cut short`)
  expect summary(lines([strays, gap, game])) == ["?/Cy: e4 > first", "line 1: no_result"]
  expect summary(lines([strays, `[White "?"]`, game])) == ["?/Cy: e4 > first", "line 1: no_result"]
  expect summary(lines([`[Site "Club"]`, `[Black "Ben"]`, game]))
    == ["?/Cy: e4 > first", "line 1: no_result"]
}

test "stray tags may stop at a repeat in the middle of a line" {
  strays = lines([`[White "Ada"]`, `[Black "Di"] [White "Ed"]`])
  rest = each("1. d4 0-1", `[Event "x"] 1. d4 0-1`, `[White "Ed"] 1. d4 0-1`)
  expect summary(lines([strays, rest])) == ["line 1: two_games", "line 3: stray_tags"]
  expect summary(lines([strays, "", `{A comment}`, "1. d4 0-1"])).last() == "line 5: stray_tags"
}

test "what can't be more of the game in such a line is still read" {
  strays = lines([`[White "Ada"]`, `[Black "Di"] [White "Ed"]`])
  for rest in [
    "\n\nd4 win",
    "\nCy vs Di: d4 0-1",
    "\n2026-01-01 1. d4 0-1",
    "\n\n[White \"Cy\"] 1. d4 0-1",
    "\n[White \"Cy\"] [Black \"Ben\"] 1. d4 0-1",
    " 1. e4 1-0\n1. d4 0-1",
    "\ne4 1-0\n1. d4 0-1",
  ] {
    expect read_games(strays + rest).games.map(game => game.moves.value) == [["d4"]]
  }

  expect summary(lines([`[Site "a"] [Site "b"]`, "1. d4 0-1"]))
    == ["?/?: d4 > second", "line 1: two_games"]
}

test "a blank line keeps stray tags, or one that's cut short, from a game that repeats them" {
  expect summary(lines([`[White "Ad`, "", `[White "Cy"]`, "1. d4 1-0"]))
    == ["Cy/?: d4 > first", "line 1: bad_tag"]
  expect summary(lines([`[White "Ada"]`, "", "[Round 1]", `[White "Cy"]`, "1. d4 1-0"]))
    == ["line 1: no_result", "line 3: bad_tag"]
}

test "a game after stray tags keeps its players or is reported, however their lines fall" (
  strays: Tags,
  tags: Tags,
  is_roomy: Bool,
) {
  has = Set.of(tags.map(((tag, _)) => tag))
  game = "{tag_lines(tags)}{if is_roomy { "\n\n" } else { "\n" }}1. d4 d5 0-1"
  above = tag_lines(strays).replace("Ed", "Ada").replace("Di", "Ben")
  reading = read_games("{above}\n{game}\n1. c4 1-0")
  expect reading.games.last()?.moves == Frozen.of(["c4"])
  if reading.games is [read, _] {
    expect not has.has(:white) or read.first == "Ed"
    expect not has.has(:black) or read.second == "Di"
  } else {
    expect reading.games.size == 1 and not reading.problems.is_empty()
  }
}
