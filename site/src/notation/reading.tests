import ../rules/games { Seat }
import ./helpers { lines, summary }

expect summary("Ada vs Ben: e4 e5 1-0") == ["Ada/Ben: e4|e5 > first"]
expect summary("e4 e5 0-1\r\n\n# A note\n  d4 ½-½") == ["?/?: e4|e5 > second", "?/?: d4 > draw"]
expect summary("Ada vs Ben: 0-1") == ["Ada/Ben:  > second"]
expect summary("\u{feff}1. e4\u{a0}e5 2.Nf3\t2... Nc6 1/2-1/2") == ["?/?: e4|e5|Nf3|Nc6 > draw"]

test "a name is the same in any case" {
  expect summary("Zoë vs Ben: a 1-0\nben vs ZOË: b 1-0")
    == ["Zoë/Ben: a > first", "Ben/Zoë: b > first"]
}

test "a line that's unclear is reported, and the rest are still read" {
  expect summary("e4 e5\n\nd4 1-0") == ["?/?: d4 > first", "line 1: no_result"]
  expect summary("e4 e5 Black {each("won", "wins", "lost", "loses")}") == ["line 1: no_result"]
  expect summary("Ada vs Ben: e4 win") == ["line 1: unclear_win"]
  expect summary("Ada vs Ben e4 1-0") == ["line 1: unclear_names"]
  expect summary("Ada vs: e4 1-0") == ["line 1: unclear_names"]
  expect summary("Game 7: e4 1-0") == ["line 1: unclear_names"]
  expect summary("Ada vs ada: e4 1-0") == ["line 1: same_names"]
  expect summary("Nf6 21. Qd2 1-0") == ["line 1: starts_midway"]
}

type Name = e4 | d5 | pass | draw

test "written games are read back" (written: List<(List<Name>, Seat?)>, has_commas: Bool) {
  lines = written.map(((moves, winner)) => {
    score = match winner {
      none => "draw"
      some(:first) => "1-0"
      some(:second) => "0-1"
    }

    "Ada vs Ben: {moves.map(move => Text(move.name)).join(if has_commas { ", " } else { " " })} {score}"
  })

  games = read_games(lines.join("\n")).games
  expect games.map(game => (game.moves.value, game.winner))
    == written.map(((moves, winner)) => (moves.map(move => Text(move.name)), winner))
}

test "no text makes a game with one player on both sides, or an empty move" (text: Text) {
  for game in read_games("{text} 1-0\nAda vs {text}: {text} 1-0").games {
    expect game.first is none or game.first != game.second
    expect game.moves.all(move => not move.is_empty())
  }
}

// An address, and a chamber's id, have a line for each move.
test "no move has a line break in it" (text: Text) {
  gap = each("\r", "\u{b}", "\u{85}", "\u{2028}")
  moves = "a{gap}, b{gap}{text}, c{gap}, 1-0"
  for game in read_games("{moves}\n[Event \"x\"]\n{moves}").games {
    expect game.moves.join("\n").lines().map(line => Text(line)) == game.moves.value
  }
}

test "PGN is read without its comments, variations and opinions" {
  text = lines([
    `[Event "Club night"]`,
    `[White "Lovelace, Ada"]`,
    `[Black "Ben \"Rook\" Ito"]`,
    "",
    `1. e4!{best by test (so they say)}1... e5 $2 (1... c5 2. Nf3 (2. c3) {a`,
    "",
    `long) note} d6 1-0) 2.Nf3 ; or f4`,
    `Nc6?! 0-1`,
    "Ada vs Cy: d4 1-0",
  ])

  expect summary(text)
    == [`Lovelace, Ada/Ben "Rook" Ito: e4|e5|Nf3|Nc6 > second`, "Ada/Cy: d4 > first"]
  expect read_games(text).games.map(game => game.line) == [1, 9]
}

test "a PGN game that's unfinished doesn't spoil the next" {
  ending = each("*", "", "\{ never closed", "( e5")
  text = lines([`[White "Ada"]`, "1. e4 {ending}", `[White "?"]`, `[Black "Cy"]`, "1. d4 1/2-1/2"])
  expect summary(text) == ["?/Cy: d4 > draw", "line 1: no_result"]
  expect summary(lines([`[White "Ada"]`, "1. e4", "", "1. d4 1-0"]))
    == ["?/?: d4 > first", "line 1: no_result"]
  expect summary(lines([`[White "Ada"]`, "1. e4", "", "d4 1-0"]))
    == ["line 1: no_result", "line 4: loose_end"]
}

test "a PGN game from a set-up position, or against oneself, is left out" {
  expect summary(lines([`[FEN "8/8/8/8/8/8/k7/7K w - - 0 1"]`, "1. Kg1 1/2-1/2"]))
    == ["line 1: set_up"]
  expect summary(lines([`[White "Ada"]`, `[Black "ada"]`, "1. e4 1-0"])) == ["line 1: same_names"]
}

test "a PGN game from the usual position is read" {
  position = "rnbqkbnr/pppppppp/8/8/8/8/PPPPPPPP/RNBQKBNR w KQkq - 0 1"
  expect summary(lines(["[FEN \"{position}\"]", "1. e4 1-0"])) == ["?/?: e4 > first"]
}

test "a PGN game with no moves doesn't lend its players to the next" {
  expect summary(lines([`[White "Ada"]`, `[Black "Ben"]`, "", `[White "Cy"]`, "1. e4 1-0"]))
    == ["Cy/?: e4 > first", "line 1: no_result"]
}

test "a PGN game stops at its result, or at a star" {
  expect summary(lines([`[White "Ada"]`, "1. e4 0-1 {each("on time", "0-1")}"]))
    == ["Ada/?: e4 > second"]
  expect summary(lines([`[White "Ada"]`, "1. e4 0-1 on time 1-0"])) == ["line 1: two_games"]
  expect summary(lines([`[White "Ada"]`, "1. e4 *", "d4 1-0"]))
    == ["?/?: d4 > first", "line 1: no_result"]
}

test "a stray bracket in PGN loses no moves" {
  expect summary(lines([`[White "Ada"]`, "1. e4 ) e5 (1... c5) 2. Nf3 1-0"]))
    == ["Ada/?: e4|e5|Nf3 > first"]
}

test "PGN tags may share a line with each other, or with the moves" {
  text = each(
    lines([`[White "Ada"] [Black "Ben"]`, "1. e4 e5 1-0"]),
    `[White "Ada"] [Black "Ben"] 1. e4 e5 1-0`,
    lines([`[White "Ada" ]`, `[Black "Ben"] 1. e4 e5 1-0`]),
  )
  expect summary(text) == ["Ada/Ben: e4|e5 > first"]
}

test "a PGN game that's cut short doesn't take the games that follow" {
  ending = each("\n", "\n1. e4", "\n1. e4 \{ [%clk 0:0\n")
  expect summary("[White \"Ada\"]{ending}\nBen vs Cy: d4 0-1\n1. c4 \{a} e5 0-1")
    == ["Ben/Cy: d4 > second", "?/?: c4|e5 > second", "line 1: no_result"]
}

test "a comment after a PGN game's result isn't read as games" {
  expect summary(lines([`[White "Ada"]`, `1. e4 1-0 {A long`, "and easy win", `for Ada}`]))
    == ["Ada/?: e4 > first"]
}

test "a line of PGN may begin with the first move's reply, or with a comment's own words" {
  middle = each(
    "\n1... e5",
    "\n1. ... e5",
    " (\n1. d4) e5",
    " \{\n\nCy vs Di:\n1. d4} e5",
    "\ne5 \{Cy vs Di: a}",
  )
  games = read_games("[White \"Ada\"]\n1. e4{middle} 1-0").games
  expect games.map(game => (game.first, game.moves.last())) == [(some("Ada"), some("e5"))]
}

test "a record with two games or two results is reported" {
  text = each(
    lines([`[White "Ada"]`, "1. e4 e5 1-0 1. d4 d5 0-1"]),
    lines([`[White "Ada"]`, `[Result "0-1"]`, "1. e4 e5 1-0"]),
    "1. e4 e5 1-0 1. d4 d5 0-1",
  )
  expect read_games(text).games == [] and read_games(text).problems.size == 1
}

test "marks, dots and notes aren't moves, with tags or without" {
  moves = each("1. e4$1 e5!$2", "1. e4 \{a} 1. ... e5")
  expect summary("[White \"Ada\"]\n{moves} 1-0") == ["Ada/?: e4|e5 > first"]
  expect summary("{moves} 1-0") == ["?/?: e4|e5 > first"]
  expect summary("[White \"Ada\"]\n1. e4\n# A note\n% Another\ne5 1-0") == ["Ada/?: e4|e5 > first"]
}

expect summary("[White \"Ada\"]\n21. Qd2 Nf6 1-0") == ["line 1: starts_midway"]

test "a comment that's cut short before the first move stops at a blank line too" {
  expect summary("[White \"Ada\"]\n\{Played on\n\ne4 win")
    == ["You/?: e4 > first", "line 1: no_result"]
}

const exports = lines([
  `[Event "Rated blitz game"]`,
  `[White "ada_l"]`,
  `[Black "Ben"]`,
  `[Result "1-0"]`,
  `[Variant "Standard"]`,
  `[Opening "Bishop's Opening: Boi Variation"]`,
  "",
  `1. e4 { [%eval 0.18] [%clk 0:03:00] } 1... e5 { [%clk 0:03:00] } 2. Bc4 Bc5 { C23 Bishop's Opening: Boi Variation } 3. Qh5 Nf6?? { (0.3 → Mate in 1) Checkmate is now unavoidable. } (3... Qe7 4. Nf3) 4. Qxf7# { White wins by checkmate. } 1-0`,
  "",
  "",
  `[Event "Live Chess"]`,
  `[White "Ben"]`,
  `[Black "Ada_L"]`,
  `[Result "0-1"]`,
  `[CurrentPosition "rnb1kbnr/pppp1ppp/8/4p3/6Pq/5P2/PPPPP2P/RNBQKBNR w KQkq -"]`,
  `[Termination "Ada_L won by checkmate"]`,
  "",
  `1. f3 {[%clk`,
  `0:02:59.9]}`,
  `1... e5 {[%clk 0:02:58.1]} 2.`,
  `g4 $4 2... Qh4# 0-1`,
])

test "games are read as chess sites export them" {
  expect summary(exports)
    == ["ada_l/Ben: e4|e5|Bc4|Bc5|Qh5|Nf6|Qxf7# > first", "Ben/ada_l: f3|e5|g4|Qh4# > second"]
}

test "an export that's damaged anywhere gives no empty move, and loses no game in silence" (
  at: u16,
  gone: u8,
  added: Text,
) {
  start = exports.first_bytes(Int(at) % exports.size)
  end = exports[exports.first_bytes(start.size + Int(gone) % 8).size..]
  reading = read_games(start + added + end)
  expect reading.games.all(game => not game.moves.has(""))
  expect reading.games.size >= 2 or not reading.problems.is_empty()
}

test "a quoted row ends a PGN game that's cut short, as a plain one does" {
  expect summary(lines([`[White "Ada"] 1. e4`, each("1. d4,d5,0-1", `"1. d4","d5","0-1"`)]))
    == ["?/?: d4|d5 > second", "line 1: no_result"]
}

test "the end of a broken game is left out with it" {
  expect summary(lines(["1. e4 e5 2. Nf3", "Nc6 3. Bb5", "a6 1-0", "d4 d5 0-1"]))
    == ["?/?: d4|d5 > second", "line 1: no_result", "line 2: no_result", "line 3: loose_end"]
  expect summary(lines([`[White "Ada"]`, "1. e4 e5 2. Nf3", "", "Nc6 1-0"]))
    == ["line 1: no_result", "line 4: loose_end"]
}

test "a game that can't be the end of the one before is still read" {
  (text, game) = each(
    ("1. e4 e5 2. Nf3\n1. d4 d5 0-1", "?/?: d4|d5 > second"),
    ("1. e4 e5 2. Nf3\nAda vs Ben: d4 d5 0-1", "Ada/Ben: d4|d5 > second"),
    ("1. e4 e5 2. Nf3\nchop wood, fish, win", "You/?: chop wood|fish > first"),
    ("1. e4 e5 *\nd4 d5 0-1", "?/?: d4|d5 > second"),
  )
  expect summary(text) == [game, "line 1: no_result"]
}

test "a record only breaks off if it has move numbers, and no result" {
  record = each(
    "e4 e5",
    "pay 1.5k, bid",
    "1. FC vs Ben: e4",
    "1. e4 e5 Black won",
    "1. e4 e5 1-0. On time",
    "1. e4 * adjourned",
    "1. e4 e5 win,,",
    `1. e4 {never closed e5 1-0`,
    `"1. e4","*"`,
    "[White \"Ada\"] e4 e5\n",
    "1. e4\ne5",
  )
  expect summary("{record}\nd4 d5 0-1")[0] == "?/?: d4|d5 > second"
}

test "a game may break off in a comment, or among quoted cells" {
  text = each(
    "1. e4 \{an easy win\nfor Ada} e5 1-0",
    lines([`"1. e4","e5"`, `"Nf3","1-0",""`]),
    "1. fish, draw a card,\nplow, ½-½.",
    "[White \"Ada\"] 1. e4\n\n% A note\ne5 1-0",
  )
  expect read_games(text).games == [] and read_games(text).problems.last()?.mistake == :loose_end
}

test "tags with no game don't take the date of a copy that's added after them" {
  game = `[Date "2026.11.01"] [White "Ada"] 1. e4 1-0`.replace("] ", "]\n")
  expect summary(lines([game, `[White "Cy"]`, "", game]))
    == ["2026-11-01 Ada/?: e4 > first", "line 4: no_result"]
}

test "a game that may have lost a player to stray tags is left out" {
  rest = lines([`[White "?"]`, `[Black "Di"]`, `[White "Ed"]`, "1. d4 d5 0-1"])
  expect summary("[Black \"Ada\"]\n\n{rest}")
    == ["line 1: no_result", "line 3: no_result", "line 5: stray_tags"]
  expect summary("[Black \"Ada\"]\n{rest}") == ["Ed/Di: d4|d5 > second", "line 1: no_result"]
}

test "stray tags only count against the game that they run into, for a tag that it lacks" {
  (strays, game) = (lines([`[White "Ada"]`, `[Black "Ben"]`]), `[Black "Cy"] 1. e4 1-0`)
  expect summary(lines([strays, each("# A note", `{A comment}`), game, game]))
    == ["?/Cy: e4 > first", "line 1: no_result", "line 4: stray_tags"]
  gap = each("", "\n# A note", "# A note\n", "1. d4", `{cut short`)
  expect summary(lines([strays, gap, game])) == ["?/Cy: e4 > first", "line 1: no_result"]
  expect summary(lines([strays, `[White "?"]`, game])) == ["?/Cy: e4 > first", "line 1: no_result"]
  expect summary(lines([`[Site "Club"]`, `[Black "Ben"]`, game]))
    == ["?/Cy: e4 > first", "line 1: no_result"]
}

test "stray tags may stop at a repeat in the middle of a line" {
  strays = lines([`[White "Ada"]`, `[Black "Di"] [White "Ed"]`])
  rest = each("1. d4 0-1", `[Event "x"] 1. d4 0-1`, `[White "Ed"] 1. d4 0-1`)
  expect summary(lines([strays, rest])) == ["line 1: two_games", "line 3: stray_tags"]
  expect summary(lines([strays, "", `{A comment}`, "1. d4 0-1"])).last() == "line 5: stray_tags"
}

test "what can't be more of the game in such a line is still read" {
  strays = lines([`[White "Ada"]`, `[Black "Di"] [White "Ed"]`])
  for rest in [
    "\n\nd4 win",
    "\nCy vs Di: d4 0-1",
    "\n2026-01-01 1. d4 0-1",
    "\n\n[White \"Cy\"] 1. d4 0-1",
    "\n[White \"Cy\"] [Black \"Ben\"] 1. d4 0-1",
    " 1. e4 1-0\n1. d4 0-1",
    "\ne4 1-0\n1. d4 0-1",
  ] {
    expect read_games(strays + rest).games.map(game => game.moves.value) == [["d4"]]
  }

  expect summary(lines([`[Site "a"] [Site "b"]`, "1. d4 0-1"]))
    == ["?/?: d4 > second", "line 1: two_games"]
}

test "a PGN game with a bad tag is left out whole, and the games around it count" {
  bad = each("[Round 1]", `[Round "1"`, "[Round “1”]", "[Event \"Club\nnight\"]")
  var tags: List<Text> = [`[White "Ada"]`, `[Black "Ben"]`]
  tags.insert(each(0..=2), bad)
  above = lines([`[White "Cy"]`, `[Black "Di"]`, "", "1. c4 1-0", ""])
  below = lines(["", `[White "Di"]`, `[Black "Ed"]`, "", "1. d4 d5 1-0"])
  expect summary(lines([above, lines(tags), "", "1. e4 e5 1-0", below]))
    == ["Cy/Di: c4 > first", "Di/Ed: d4|d5 > first", "line 6: bad_tag"]
}

test "a bad tag lets in no game from a set-up position, or without its players" {
  position = `[FEN "4k3/8/8/8/8/8/8/R3K3 w Q - 0 1"]`
  text = each(
    lines([position, "[Round 1]", `[White "Ada"]`, `[Black "Ben"]`, "", "1. Ra7 Kd8 1-0"]),
    lines(["[White “Ada”]", "[Black “Ben”]", "", "1. e4 e5 1-0"]),
  )
  expect summary(text) == ["line 1: bad_tag"]
}

test "square brackets that aren't a bad tag are read as they're written" {
  (text, game) = each(
    ("[3,4] [5,5] win", "You/?: [3,4]|[5,5] > first"),
    ("[chop wood], [fish], win", "You/?: [chop wood]|[fish] > first"),
    ("[White pawn], [Black pawn], 1-0", "?/?: [White pawn]|[Black pawn] > first"),
    ("[White e4] [Black e5] win", "You/?: [White|e4]|[Black|e5] > first"),
    ("[White pawn] up, fish, 1-0", "?/?: [White pawn] up|fish > first"),
    ("[King's pawn] e5 1-0", "?/?: [King's|pawn]|e5 > first"),
    ("[Chop wood] [Fish] 1-0", "?/?: [Chop|wood]|[Fish] > first"),
    ("[chop wood, fish, win", "You/?: [chop wood|fish > first"),
    ("[Round 1] Ada vs Ben: e4 1-0", "[Round 1] Ada/Ben: e4 > first"),
    (`[Event "The "Big" Open"] [White "Ada"] 1. e4 1-0`, "Ada/?: e4 > first"),
    (`[Event "The [Big "B" side] Open"] [White "Ada"] 1. e4 1-0`, "Ada/?: e4 > first"),
    ("[White \"Ada\"]\n[3,4] [a1]\n1-0", "Ada/?: [3,4]|[a1] > first"),
    ("[White \"Ada\"]\n1. e4 \{see\n[Round 1]\n} 1-0 [Black resigns]", "Ada/?: e4 > first"),
  )
  expect summary("{text}\n[White \"Cy\"] 1. d4 0-1") == [game, "Cy/?: d4 > second"]
}

test "a line that only looks a little like a tag takes no game with it" {
  heading = each("[Blitz]", "[White]", "[chop wood]", "[Club games]\n")
  expect summary("{heading}\n[White \"Ada\"] 1. e4 1-0")
    == ["Ada/?: e4 > first", "line 1: no_result"]
  expect summary("[Round 1]\ne4 win\n[Round 2]\nd4,d5,0-1")
    == ["You/?: e4 > first", "?/?: d4|d5 > second", "line 1: bad_tag", "line 3: bad_tag"]
}

test "no part of a game is counted, however its tag is broken or repeated" {
  bad = each(
    `Round "1"]`,
    "[round 1]",
    "[Event \"Club\nnight\"",
    "[Event \"Club\nlate\nnight\"]",
    "[Event \"Club\n1. round [A]\"]",
    "[Round 1]\n[Round \"1\"]",
    "[Round 1]\n[White \"Cy\"]",
  )
  reading = read_games(lines([`[White "Ada"]`, bad, `[Black "Ben"]`, "", "1. e4 1-0", "a win"]))
  expect reading.games.map(game => game.first) == [some("You")]
  expect reading.problems.size >= 1 and reading.problems.all(problem => problem.mistake == :bad_tag)
}

test "a blank line keeps stray tags, or one that's cut short, from a game that repeats them" {
  expect summary(lines([`[White "Ad`, "", `[White "Cy"]`, "1. d4 1-0"]))
    == ["Cy/?: d4 > first", "line 1: bad_tag"]
  expect summary(lines([`[White "Ada"]`, "", "[Round 1]", `[White "Cy"]`, "1. d4 1-0"]))
    == ["line 1: no_result", "line 3: bad_tag"]
}

test "a bad tag that ends in a score isn't taken for the end of a broken game" {
  expect summary(lines(["1. e4 e5", "[Result 1-0", `[White "Ada"]`, "1. d4 1-0"]))
    == ["line 1: no_result", "line 2: bad_tag"]
}

test "a joining line counts from inside a game that's left out for a bad tag" {
  game = lines([`[White "AdaL"]`, "[Round 1]", "Same player: Ada = AdaL", `[Black "Ben"]`])
  expect summary(lines([game, "", "1. e4 1-0", "", "AdaL vs Cy: d4 1-0"]))
    == ["Ada/Cy: d4 > first", "line 1: bad_tag"]
}

test "a game that's left out for a bad tag doesn't make a copy of a later one" {
  tags = lines([`[Date "2026.03.01"]`, `[White "Ada"]`, `[Black "Ben"]`])
  reading = read_games(lines([tags, "[Event Club]", "", "1. e4 1-0", "", tags, "", "1. e4 1-0"]))
  expect reading.games.map(game => game.line) == [8] and reading.copies == 0
  expect reading.problems == [Problem { line: 1, mistake: :bad_tag }]
}
