import ../rules/games { Seat }
import ./helpers { lines, summary }

expect summary("Ada vs Ben: e4 e5 1-0") == ["Ada/Ben: e4|e5 > first"]
expect summary("e4 e5 0-1\r\n\n# A note\n  d4 ½-½") == ["?/?: e4|e5 > second", "?/?: d4 > draw"]
expect summary("Ada vs Ben: 0-1") == ["Ada/Ben:  > second"]
expect summary("\u{feff}1. e4\u{a0}e5 2.Nf3\t2... Nc6 1/2-1/2") == ["?/?: e4|e5|Nf3|Nc6 > draw"]

test "moves are separated by spaces or commas" {
  expect summary("take wood, build  hut, 1-0") == ["?/?: take wood|build hut > first"]
  expect summary("e4,e5,1-0") == ["?/?: e4|e5 > first"]
  expect summary("3,4 5,5 1-0") == ["?/?: 3,4|5,5 > first"]
}

test "only the last word is the result, and any word can be a move" {
  expect summary("0-1 draw c3:e5 1-0") == ["?/?: 0-1|draw|c3:e5 > first"]
  expect summary("#3 #5 1-0") == ["?/?: #3|#5 > first"]
  expect summary("bxc4 Bxc4 1-0") == ["?/?: bxc4|Bxc4 > first"]
}

test "a result can name a player" {
  expect summary("Ada vs Ben: e4 ben won.") == ["Ada/Ben: e4 > second"]
  expect summary("Ada vs Ben: e4, e5, Ben lost") == ["Ada/Ben: e4|e5 > first"]
  expect summary("Ann vs Mary Ann: e4 Mary Ann wins") == ["Ann/Mary Ann: e4 > second"]
  expect summary("Ada VS. Ben: e4 Draw") == ["Ada/Ben: e4 > draw"]
}

test "each way to write a score gives the right winner" {
  (score, winner) = each(
    ("1-0", "first"),
    ("1–0", "first"),
    ("0-1", "second"),
    ("0–1", "second"),
    ("1/2-1/2", "draw"),
    ("1/2–1/2", "draw"),
    ("½-½", "draw"),
    ("½–½", "draw"),
    ("0.5-0.5", "draw"),
  )
  expect summary("Ada vs Ben: e4 {score}") == ["Ada/Ben: e4 > {winner}"]
  expect summary("[White \"Ada\"]\n1. e4 {score}") == ["Ada/?: e4 > {winner}"]
}

test "each word for a result gives the right winner" {
  for word in ["win", "won", "wins"] {
    expect summary("Ada vs Ben: e4 Ada {word}") == ["Ada/Ben: e4 > first"]
    expect summary("Ada vs Ben: e4 Ben {word}") == ["Ada/Ben: e4 > second"]
  }

  for word in ["loss", "lost", "lose", "loses"] {
    expect summary("Ada vs Ben: e4 Ada {word}") == ["Ada/Ben: e4 > second"]
    expect summary("Ada vs Ben: e4 Ben {word}") == ["Ada/Ben: e4 > first"]
  }

  for word in ["draw", "drawn", "drew", "tie"] {
    expect summary("Ada versus Ben: e4 {word}") == ["Ada/Ben: e4 > draw"]
  }
}

test "a game with no names is its writer's, whoever moved first" {
  text = "e4 win\nd4 loss\nc4 draw"
  expect summary(text) == ["You/?: e4 > first", "You/?: d4 > second", "You/?: c4 > draw"]
  expect read_games(text).games.all(game => not game.is_order_known)
}

test "a name is the same in any case" {
  expect summary("Zoë vs Ben: a 1-0\nben vs ZOË: b 1-0")
    == ["Zoë/Ben: a > first", "Ben/Zoë: b > first"]
}

test "a line that's unclear is reported, and the rest are still read" {
  expect summary("e4 e5\n\nd4 1-0") == ["?/?: d4 > first", "line 1: no_result"]
  expect summary("e4 e5 Black {each("won", "wins", "lost", "loses")}") == ["line 1: no_result"]
  expect summary("Ada vs Ben: e4 win") == ["line 1: unclear_win"]
  expect summary("Ada vs Ben e4 1-0") == ["line 1: unclear_names"]
  expect summary("Ada vs: e4 1-0") == ["line 1: unclear_names"]
  expect summary("Game 7: e4 1-0") == ["line 1: unclear_names"]
  expect summary("Ada vs ada: e4 1-0") == ["line 1: same_names"]
  expect summary("Nf6 21. Qd2 1-0") == ["line 1: starts_midway"]
}

type Name = e4 | d5 | pass | draw

test "written games are read back" (written: List<(List<Name>, Seat?)>, has_commas: Bool) {
  lines = written.map(((moves, winner)) => {
    score = match winner {
      none => "draw"
      some(:first) => "1-0"
      some(:second) => "0-1"
    }

    "Ada vs Ben: {moves.map(move => Text(move.name)).join(if has_commas { ", " } else { " " })} {score}"
  })

  games = read_games(lines.join("\n")).games
  expect games.map(game => (game.moves.value, game.winner))
    == written.map(((moves, winner)) => (moves.map(move => Text(move.name)), winner))
}

test "no text makes a game with one player on both sides, or an empty move" (text: Text) {
  for game in read_games("{text} 1-0\nAda vs {text}: {text} 1-0").games {
    expect game.first is none or game.first != game.second
    expect game.moves.all(move => not move.is_empty())
  }
}

// An address, and a chamber's id, have a line for each move.
test "no move has a line break in it" (text: Text) {
  gap = each("\r", "\u{b}", "\u{85}", "\u{2028}")
  moves = "a{gap}, b{gap}{text}, c{gap}, 1-0"
  for game in read_games("{moves}\n[Event \"x\"]\n{moves}").games {
    expect game.moves.join("\n").lines().map(line => Text(line)) == game.moves.value
  }
}

test "PGN is read without its comments, variations and opinions" {
  text = lines([
    `[Event "Club night"]`,
    `[White "Lovelace, Ada"]`,
    `[Black "Ben \"Rook\" Ito"]`,
    "",
    `1. e4!{best by test (so they say)}1... e5 $2 (1... c5 2. Nf3 (2. c3) {a`,
    "",
    `long) note} d6 1-0) 2.Nf3 ; or f4`,
    `Nc6?! 0-1`,
    "Ada vs Cy: d4 1-0",
  ])

  expect summary(text)
    == [`Lovelace, Ada/Ben "Rook" Ito: e4|e5|Nf3|Nc6 > second`, "Ada/Cy: d4 > first"]
  expect read_games(text).games.map(game => game.line) == [1, 9]
}

test "a PGN game that's unfinished doesn't spoil the next" {
  ending = each("*", "", "\{ never closed", "( e5")
  text = lines([`[White "Ada"]`, "1. e4 {ending}", `[White "?"]`, `[Black "Cy"]`, "1. d4 1/2-1/2"])
  expect summary(text) == ["?/Cy: d4 > draw", "line 1: no_result"]
  expect summary(lines([`[White "Ada"]`, "1. e4", "", "1. d4 1-0"]))
    == ["?/?: d4 > first", "line 1: no_result"]
  expect summary(lines([`[White "Ada"]`, "1. e4", "", "d4 1-0"]))
    == ["line 1: no_result", "line 4: loose_end"]
}

test "a PGN game from a set-up position, or against oneself, is left out" {
  expect summary(lines([`[FEN "8/8/8/8/8/8/k7/7K w - - 0 1"]`, "1. Kg1 1/2-1/2"]))
    == ["line 1: set_up"]
  expect summary(lines([`[White "Ada"]`, `[Black "ada"]`, "1. e4 1-0"])) == ["line 1: same_names"]
}

test "a PGN game from the usual position is read" {
  position = "rnbqkbnr/pppppppp/8/8/8/8/PPPPPPPP/RNBQKBNR w KQkq - 0 1"
  expect summary(lines(["[FEN \"{position}\"]", "1. e4 1-0"])) == ["?/?: e4 > first"]
}

test "a PGN game with no moves doesn't lend its players to the next" {
  expect summary(lines([`[White "Ada"]`, `[Black "Ben"]`, "", `[White "Cy"]`, "1. e4 1-0"]))
    == ["Cy/?: e4 > first", "line 1: no_result"]
}

test "a PGN game stops at its result, or at a star" {
  expect summary(lines([`[White "Ada"]`, "1. e4 0-1 {each("on time", "0-1")}"]))
    == ["Ada/?: e4 > second"]
  expect summary(lines([`[White "Ada"]`, "1. e4 0-1 on time 1-0"])) == ["line 1: two_games"]
  expect summary(lines([`[White "Ada"]`, "1. e4 *", "d4 1-0"]))
    == ["?/?: d4 > first", "line 1: no_result"]
}

test "a stray bracket in PGN loses no moves" {
  expect summary(lines([`[White "Ada"]`, "1. e4 ) e5 (1... c5) 2. Nf3 1-0"]))
    == ["Ada/?: e4|e5|Nf3 > first"]
}

test "each cell of a spreadsheet's row is one move" {
  expect summary("chop wood,fish,build hut,loss") == ["You/?: chop wood|fish|build hut > second"]
  expect summary("chop wood\tfish\tbuild hut\tloss") == ["You/?: chop wood|fish|build hut > second"]
  expect summary("chop\twood,fish,win") == ["You/?: chop wood|fish > first"]
  expect summary("e4,e5,win,,,") == ["You/?: e4|e5 > first"]
  expect summary("3,4\t5,5\twin") == ["You/?: 3,4|5,5 > first"]
  expect summary("e4,d5,ed:  ,win") == ["You/?: e4|d5|ed: > first"]
}

test "a lone cell's words are separate moves" {
  expect summary("e4 e5 Nf3{each(",", "\t", ", ", ",,", "\t \t", ",\t")}win")
    == ["You/?: e4|e5|Nf3 > first"]
  expect summary("chop wood,loss,,") == ["You/?: chop|wood > second"]
  expect summary("chop wood, fish\twin") == ["You/?: chop wood|fish > first"]
  expect summary("e4 e5\tNf3,\twin") == ["You/?: e4|e5|Nf3 > first"]
}

test "a line is only a row if its result comes after a tab, or straight after a comma" {
  expect summary(each("3,4 5,5 win", "3,4, 5,5, win")) == ["You/?: 3,4|5,5 > first"]
  expect summary("e4 e5\tNf3 win") == ["You/?: e4|e5|Nf3 > first"]
  expect summary("e4 e5\tNf3\t win") == ["You/?: e4 e5|Nf3 > first"]
  expect summary(each("e4 e5 win,,", "e4, e5, win,", "e4\te5\twin,", ",,,"))
    == ["line 1: no_result"]
}

test "a row's names are read as any line's are" {
  expect summary("Ann vs Mary Ann: e4,e5,Mary Ann won") == ["Ann/Mary Ann: e4|e5 > second"]
  expect summary("Ann vs Mary Ann: e4\tvisit Mary\tAnn won")
    == ["Ann/Mary Ann: e4|visit Mary > first"]
  expect summary("Ada\tvs\tBen:\tchop wood\tfish\tBen\twon") == ["Ada/Ben: chop wood|fish > second"]
  expect summary("Ada vs Ben: ed:\tvs\t1-0") == ["Ada/Ben: ed:|vs > first"]
  expect summary("Ada vs Ben: e4,e5,win,,") == ["line 1: unclear_win"]
  expect summary(each("Game 7:\te4\te5\t1-0", "Ada\tBen:\te4 e5 1-0", "Ada vs Ben,e4,e5,1-0"))
    == ["line 1: unclear_names"]
}

test "a numbered line is read without its comments, variations and marks" {
  expect summary(`1. e4! {best by test} e5 (1... c5) 2. Nf3 0-1`) == ["?/?: e4|e5|Nf3 > second"]
  expect summary("1. e4 !? ($142 1. d4) e5 1-0") == ["?/?: e4|e5 > first"]
  expect summary(`1. e4 { B01: Scandinavian } d5 1-0`) == ["?/?: e4|d5 > first"]
  game = `1. e4 { B01: sharp, but sound } 1... d5 $2 (1... e5 2. Nf3 (2. f4)) 2. exd5?! { [%clk 0:03:00] } 1-0`
  expect summary("Ada vs Ben: {game}") == ["Ada/Ben: e4|d5|exd5 > first"]
  expect summary(game) == ["?/?: e4|d5|exd5 > first"]
}

test "a comment doesn't change how a line is divided" {
  expect summary(`1. e4{a}e5(1... c5)2. Nf3$1 1-0`) == ["?/?: e4|e5|Nf3 > first"]
  expect summary(`1.e4 {a b},{c} e5 $2,Nf3 1-0`) == ["?/?: e4|e5|Nf3 > first"]
  expect summary(`1. chop wood,{a} fish 1-0`) == ["?/?: chop wood|fish > first"]
  expect summary(`1. chop wood, {a}, fish, 1-0`) == ["?/?: chop wood|fish > first"]
  expect summary(`1. e4 e5,{a, b},1-0`) == ["?/?: e4|e5 > first"]
}

test "a line with an open comment or variation is left out, and the next is read" {
  expect summary(lines([`1. e4 {never closed e5 1-0`, "1. d4 d5 0-1"]))
    == ["?/?: d4|d5 > second", "line 1: unclosed"]
  line = each(
    `1. e4 (1. d4 (1. c4) e5 1-0`,
    `1. e4 (1. d4 {a) e5 1-0`,
    `1. e4 {Ada vs Ben: e5 1-0`,
    `{never closed 1. e4 e5 1-0`,
    `Ada vs Ben: 1. chop wood, fish, 1-0 {a`,
  )
  expect summary(lines([line, `1. d4 {a} d5) 0-1`])) == ["?/?: d4|d5) > second", "line 1: unclosed"]
}

test "an annotated line is left out for its own mistake" {
  expect summary(`1. e4 { B01: Scandinavian } d5`) == ["line 1: no_result"]
  expect summary(`{Ada vs Ben: a} 1. e4 Ben won`) == ["line 1: no_result"]
  expect summary(`Ada vs ada {a}: 1. e4, e5, 1-0`) == ["line 1: same_names"]
  expect summary(`21. Qd2 {a} 1-0`) == ["line 1: starts_midway"]
}

test "brackets that don't open with a move number are part of their move" {
  expect summary("1. (3,4) 2. (5,5) win") == ["You/?: (3,4)|(5,5) > first"]
  expect summary("1. 13/7(2) 24/18 win") == ["You/?: 13/7(2)|24/18 > first"]
  expect summary("1. (3.4) (1.5,2.5) :( win") == ["You/?: (3.4)|(1.5,2.5)|:( > first"]
}

test "marks are only taken off numbered moves" {
  expect summary("e4! e5 win") == ["You/?: e4!|e5 > first"]
  expect summary(`e4 $2 {a} (1... c5) {b win`) == [`You/?: e4|$2|{a}|(1...|c5)|{b > first`]
  expect summary("pay 1.5k!, bid $2, win") == ["You/?: pay 1.5k!|bid $2 > first"]
  expect summary("1. FC vs Ben: e4! $2 1-0") == ["1. FC/Ben: e4!|$2 > first"]
  expect summary("? vs Ca$1: 1. e4? Ca$1 won") == ["?/Ca$1: e4 > second"]
  expect summary("1. a!b $ $2k ;c win") == ["You/?: a!b|$|$2k|;c > first"]
}

test "PGN tags may share a line with each other, or with the moves" {
  text = each(
    lines([`[White "Ada"] [Black "Ben"]`, "1. e4 e5 1-0"]),
    `[White "Ada"] [Black "Ben"] 1. e4 e5 1-0`,
    lines([`[White "Ada" ]`, `[Black "Ben"] 1. e4 e5 1-0`]),
  )
  expect summary(text) == ["Ada/Ben: e4|e5 > first"]
}

test "a PGN game that's cut short doesn't take the games that follow" {
  ending = each("\n", "\n1. e4", "\n1. e4 \{ [%clk 0:0\n")
  expect summary("[White \"Ada\"]{ending}\nBen vs Cy: d4 0-1\n1. c4 \{a} e5 0-1")
    == ["Ben/Cy: d4 > second", "?/?: c4|e5 > second", "line 1: no_result"]
}

test "a comment after a PGN game's result isn't read as games" {
  expect summary(lines([`[White "Ada"]`, `1. e4 1-0 {A long`, "and easy win", `for Ada}`]))
    == ["Ada/?: e4 > first"]
}

test "a line of PGN may begin with the first move's reply, or with a comment's own words" {
  middle = each(
    "\n1... e5",
    "\n1. ... e5",
    " (\n1. d4) e5",
    " \{\n\nCy vs Di:\n1. d4} e5",
    "\ne5 \{Cy vs Di: a}",
  )
  games = read_games("[White \"Ada\"]\n1. e4{middle} 1-0").games
  expect games.map(game => (game.first, game.moves.last())) == [(some("Ada"), some("e5"))]
}

test "a record with two games or two results is reported" {
  text = each(
    lines([`[White "Ada"]`, "1. e4 e5 1-0 1. d4 d5 0-1"]),
    lines([`[White "Ada"]`, `[Result "0-1"]`, "1. e4 e5 1-0"]),
    "1. e4 e5 1-0 1. d4 d5 0-1",
  )
  expect read_games(text).games == [] and read_games(text).problems.size == 1
}

test "a numbered line can have a move that's named like a result, but can't begin again from 1" {
  expect summary("1. draw 1... draw 2. fish win") == ["You/?: draw|draw|fish > first"]
  expect summary("1. draw 1... draw 2. fish 1. plow win") == ["line 1: two_games"]
  expect summary("1. chop wood, fish, win 1. plow, loss") == ["line 1: two_games"]
}

test "marks, dots and notes aren't moves, with tags or without" {
  moves = each("1. e4$1 e5!$2", "1. e4 \{a} 1. ... e5")
  expect summary("[White \"Ada\"]\n{moves} 1-0") == ["Ada/?: e4|e5 > first"]
  expect summary("{moves} 1-0") == ["?/?: e4|e5 > first"]
  expect summary("[White \"Ada\"]\n1. e4\n# A note\n% Another\ne5 1-0") == ["Ada/?: e4|e5 > first"]
}

expect summary("[White \"Ada\"]\n21. Qd2 Nf6 1-0") == ["line 1: starts_midway"]

test "a player's name isn't taken for a move, nor a move's last word for the winner" {
  expect summary("Ada vs Ben: chop wood\trob Ben\twin") == ["line 1: unclear_win"]
  expect summary("Ada vs Ben: e4 e5 Ada drew") == ["Ada/Ben: e4|e5 > draw"]
  expect summary("e4 e5 Black drew") == ["line 1: no_result"]
}

test "a comment that's cut short before the first move stops at a blank line too" {
  expect summary("[White \"Ada\"]\n\{Played on\n\ne4 win")
    == ["You/?: e4 > first", "line 1: no_result"]
}

const exports = lines([
  `[Event "Rated blitz game"]`,
  `[White "ada_l"]`,
  `[Black "Ben"]`,
  `[Result "1-0"]`,
  `[Variant "Standard"]`,
  `[Opening "Bishop's Opening: Boi Variation"]`,
  "",
  `1. e4 { [%eval 0.18] [%clk 0:03:00] } 1... e5 { [%clk 0:03:00] } 2. Bc4 Bc5 { C23 Bishop's Opening: Boi Variation } 3. Qh5 Nf6?? { (0.3 → Mate in 1) Checkmate is now unavoidable. } (3... Qe7 4. Nf3) 4. Qxf7# { White wins by checkmate. } 1-0`,
  "",
  "",
  `[Event "Live Chess"]`,
  `[White "Ben"]`,
  `[Black "Ada_L"]`,
  `[Result "0-1"]`,
  `[CurrentPosition "rnb1kbnr/pppp1ppp/8/4p3/6Pq/5P2/PPPPP2P/RNBQKBNR w KQkq -"]`,
  `[Termination "Ada_L won by checkmate"]`,
  "",
  `1. f3 {[%clk`,
  `0:02:59.9]}`,
  `1... e5 {[%clk 0:02:58.1]} 2.`,
  `g4 $4 2... Qh4# 0-1`,
])

test "games are read as chess sites export them" {
  expect summary(exports)
    == ["ada_l/Ben: e4|e5|Bc4|Bc5|Qh5|Nf6|Qxf7# > first", "Ben/ada_l: f3|e5|g4|Qh4# > second"]
}

test "an export that's damaged anywhere gives no empty move, and loses no game in silence" (
  at: u16,
  gone: u8,
  added: Text,
) {
  start = exports.first_bytes(Int(at) % exports.size)
  end = exports[exports.first_bytes(start.size + Int(gone) % 8).size..]
  reading = read_games(start + added + end)
  expect reading.games.all(game => not game.moves.has(""))
  expect reading.games.size >= 2 or not reading.problems.is_empty()
}

test "a quoted cell is one move, without its marks" {
  row = each(`chop wood,"fish, twice",win`, "\"chop wood\"\t\"fish, twice\"\t\"win\"")
  expect summary(row) == ["You/?: chop wood|fish, twice > first"]
  expect summary(`"e4","e5","win"`) == ["You/?: e4|e5 > first"]
  expect summary(`"Ada vs Ben: e4","e5","0-1","",""`) == ["Ada/Ben: e4|e5 > second"]
  expect summary(`"chop wood",loss`) == ["You/?: chop wood > second"]
}

test "a doubled mark stands for one, and a mark in an unquoted cell stays" {
  expect summary(each(`"say ""go""",fish,win`, `say "go",fish,win`))
    == [`You/?: say "go"|fish > first`]
}

test "a row whose quoted cell isn't closed is left out, and the next is read" {
  expect summary(lines([`fish,"chop wood,win`, "fish,plow,win"]))
    == ["You/?: fish|plow > first", "line 1: unclosed_cell"]
}

expect summary("chop wood\tfish\t win") == ["You/?: chop wood|fish > first"]

test "a mark only opens a cell at its start, or after the names" {
  expect summary(`"go" now,6" move,win`) == [`You/?: "go" now|6" move > first`]
  expect summary(`plow, "fish, twice" ," win "`) == ["You/?: plow|fish, twice > first"]
  expect summary(`Ada vs Ben: "fish, twice",plow,1-0`) == ["Ada/Ben: fish, twice|plow > first"]
  expect summary("a,\"b\tc\twin") == [`You/?: a,"b|c > first`]
}

test "marks are part of their moves on a line that isn't a row" {
  expect summary(each(`"e4" "e5" win`, `"e4", "e5", win`)) == [`You/?: "e4"|"e5" > first`]
  expect summary(each(`"e4 e5 win`, `"e4, e5, win`)) == [`You/?: "e4|e5 > first`]
}

test "a lone move is only kept whole by its own marks" {
  expect summary(each(`chop wood,"loss"`, `"",chop wood,loss`)) == ["You/?: chop|wood > second"]
  expect summary(`"Ada vs Ben:",1. e4 e5,"{a, b}",1-0`) == ["Ada/Ben: e4|e5 > first"]
  expect summary("\"Ada vs Ben:\"{each(",", "\t")}\"1-0\"") == ["Ada/Ben:  > first"]
  expect summary("\"chop wood\"\tfish,\twin") == ["You/?: chop wood|fish, > first"]
}

expect summary(`"Ito, Ben vs Ada: e4",e5,"Ito, Ben lost"`) == ["Ito, Ben/Ada: e4|e5 > second"]

test "marks don't hide a row's mistake" {
  expect summary(`"Ada vs ada: e4",e5,1-0`) == ["line 1: same_names"]
  expect summary("\"Game 7:\"\te4\te5\t1-0") == ["line 1: unclear_names"]
  expect summary(`Ada vs Ben: e4,"e5,Ben won"`) == ["line 1: unclear_win"]
  expect summary(each(`e4,"e5,win"`, `"e4","e5"`, "e4\t\"e5\twin\"")) == ["line 1: no_result"]
  expect summary(each(`"e4","e5","win`, `a,"b,"c",win`, `a,"b"",win`, "a\t\"b\twin"))
    == ["line 1: unclosed_cell"]
}

test "a comment may stand beside a quoted cell, and have marks of its own" {
  expect summary(`1. plow {so,"},"fish, twice" {a},1-0`) == ["?/?: plow|fish, twice > first"]
  expect summary(`"1. plow","{a} fish, twice","$2 1-0"`) == ["?/?: plow|fish, twice > first"]
}

test "a quoted row ends a PGN game that's cut short, as a plain one does" {
  expect summary(lines([`[White "Ada"] 1. e4`, each("1. d4,d5,0-1", `"1. d4","d5","0-1"`)]))
    == ["?/?: d4|d5 > second", "line 1: no_result"]
}

test "the end of a broken game is left out with it" {
  expect summary(lines(["1. e4 e5 2. Nf3", "Nc6 3. Bb5", "a6 1-0", "d4 d5 0-1"]))
    == ["?/?: d4|d5 > second", "line 1: no_result", "line 2: no_result", "line 3: loose_end"]
  expect summary(lines([`[White "Ada"]`, "1. e4 e5 2. Nf3", "", "Nc6 1-0"]))
    == ["line 1: no_result", "line 4: loose_end"]
}

test "a game that can't be the end of the one before is still read" {
  (text, game) = each(
    ("1. e4 e5 2. Nf3\n1. d4 d5 0-1", "?/?: d4|d5 > second"),
    ("1. e4 e5 2. Nf3\nAda vs Ben: d4 d5 0-1", "Ada/Ben: d4|d5 > second"),
    ("1. e4 e5 2. Nf3\nchop wood, fish, win", "You/?: chop wood|fish > first"),
    ("1. e4 e5 *\nd4 d5 0-1", "?/?: d4|d5 > second"),
  )
  expect summary(text) == [game, "line 1: no_result"]
}

test "a record only breaks off if it has move numbers, and no result" {
  record = each(
    "e4 e5",
    "pay 1.5k, bid",
    "1. FC vs Ben: e4",
    "1. e4 e5 Black won",
    "1. e4 e5 1-0. On time",
    "1. e4 * adjourned",
    "1. e4 e5 win,,",
    `1. e4 {never closed e5 1-0`,
    `"1. e4","*"`,
    "[White \"Ada\"] e4 e5\n",
    "1. e4\ne5",
  )
  expect summary("{record}\nd4 d5 0-1")[0] == "?/?: d4|d5 > second"
}

test "a game may break off in a comment, or among quoted cells" {
  text = each(
    "1. e4 \{an easy win\nfor Ada} e5 1-0",
    lines([`"1. e4","e5"`, `"Nf3","1-0",""`]),
    "1. fish, draw a card,\nplow, ½-½.",
    "[White \"Ada\"] 1. e4\n\n% A note\ne5 1-0",
  )
  expect read_games(text).games == [] and read_games(text).problems.last()?.mistake == :loose_end
}

test "tags with no game don't take the date of a copy that's added after them" {
  game = `[Date "2026.11.01"] [White "Ada"] 1. e4 1-0`.replace("] ", "]\n")
  expect summary(lines([game, `[White "Cy"]`, "", game]))
    == ["2026-11-01 Ada/?: e4 > first", "line 4: no_result"]
}

test "a game that may have lost a player to stray tags is left out" {
  rest = lines([`[White "?"]`, `[Black "Di"]`, `[White "Ed"]`, "1. d4 d5 0-1"])
  expect summary("[Black \"Ada\"]\n\n{rest}")
    == ["line 1: no_result", "line 3: no_result", "line 5: stray_tags"]
  expect summary("[Black \"Ada\"]\n{rest}") == ["Ed/Di: d4|d5 > second", "line 1: no_result"]
}

test "stray tags only count against the game that they run into, for a tag that it lacks" {
  (strays, game) = (lines([`[White "Ada"]`, `[Black "Ben"]`]), `[Black "Cy"] 1. e4 1-0`)
  expect summary(lines([strays, each("# A note", `{A comment}`), game, game]))
    == ["?/Cy: e4 > first", "line 1: no_result", "line 4: stray_tags"]
  gap = each("", "\n# A note", "# A note\n", "1. d4", `{cut short`)
  expect summary(lines([strays, gap, game])) == ["?/Cy: e4 > first", "line 1: no_result"]
  expect summary(lines([strays, `[White "?"]`, game])) == ["?/Cy: e4 > first", "line 1: no_result"]
  expect summary(lines([`[Site "Club"]`, `[Black "Ben"]`, game]))
    == ["?/Cy: e4 > first", "line 1: no_result"]
}

test "stray tags may stop at a repeat in the middle of a line" {
  strays = lines([`[White "Ada"]`, `[Black "Di"] [White "Ed"]`])
  rest = each("1. d4 0-1", `[Event "x"] 1. d4 0-1`, `[White "Ed"] 1. d4 0-1`)
  expect summary(lines([strays, rest])) == ["line 1: two_games", "line 3: stray_tags"]
  expect summary(lines([strays, "", `{A comment}`, "1. d4 0-1"])).last() == "line 5: stray_tags"
}

test "what can't be more of the game in such a line is still read" {
  strays = lines([`[White "Ada"]`, `[Black "Di"] [White "Ed"]`])
  for rest in [
    "\n\nd4 win",
    "\nCy vs Di: d4 0-1",
    "\n2026-01-01 1. d4 0-1",
    "\n\n[White \"Cy\"] 1. d4 0-1",
    "\n[White \"Cy\"] [Black \"Ben\"] 1. d4 0-1",
    " 1. e4 1-0\n1. d4 0-1",
    "\ne4 1-0\n1. d4 0-1",
  ] {
    expect read_games(strays + rest).games.map(game => game.moves.value) == [["d4"]]
  }

  expect summary(lines([`[Site "a"] [Site "b"]`, "1. d4 0-1"]))
    == ["?/?: d4 > second", "line 1: two_games"]
}

test "two games on one line are left out, and the lines around them are read" {
  line = each(
    "Ada vs Ben: 1. e4 e5 1-0Ben vs Ada: 1. d4 d5 0-1",
    "Ada vs Ben: e4 e5 1-0Ben vs Ada: d4 d5 0-1",
    "Ada vs Ben: 1. e4 e5 Ben vs Ada: 1. d4 d5 0-1",
    "Ada vs Ben: 1. e4 e5 1-0; Ada vs Cy: 1. d4 d5 0-1",
    "1. e4 e5 win1. d4 d5 loss",
    "1. e4 e5 1-01. d4 d5 0-1",
    "1. e4 e5 2. Nf3 1. d4 d5 0-1",
  )
  expect summary(line) == ["line 1: two_games"]
  expect summary("a win\n{line}\nb loss")
    == ["You/?: a > first", "You/?: b > second", "line 2: two_games"]
}

test "names and numbers that begin no other game are still read" {
  (line, moves) = each(
    (`1. e4 {as in Di vs Ed: 1. e4 c5 0-1} e5 1-0`, "e4|e5"),
    ("1. e4 1. e5 2. Nf3 2. Nc6 1-0", "e4|e5|Nf3|Nc6"),
    ("1. e4 e5 2. Nf3 (1. d4) Nc6 1-0", "e4|e5|Nf3|Nc6"),
    ("1. draw! 1. play 1-0", "draw|play"),
    ("1. chop wood, 2. fish, pay 1.5k, 1-0", "chop wood|fish|pay 1.5k"),
    ("pay 1.5k, pay 2.5k, pay 1.5k, 1-0", "pay 1.5k|pay 2.5k|pay 1.5k"),
    ("knight vs troll, fish, 1-0", "knight vs troll|fish"),
    ("c3:e5, knight vs troll, 1-0", "c3:e5|knight vs troll"),
  )
  expect summary("Ada vs Ben: {line}") == ["Ada/Ben: {moves} > first"]
  name = each("1. FC", "2. Team", "1. FC Winterthur")
  expect summary("{name} vs 2. FC: {line}") == ["{name}/2. FC: {moves} > first"]
}

test "a remark after a numbered line's score never overrules it" {
  ending = each(
    "1-0 Ben refused a draw",
    "1-0, Ben refused a draw",
    "0-1 # should have been a draw",
    "* Ben offered a draw",
    "1-0 Ben won",
    "1-0 Ada won",
  )
  expect summary("Ada vs Ben: 1. e4 e5 {ending}") == ["line 1: remark"]
}

test "a remark may be in braces or under tags, and a move may be named like a result" {
  (line, moves) = each(
    (`1. e4 e5 1-0 {Ben refused a draw}`, "e4|e5"),
    ("1. 1-1 2. 0-1 3. 0-4 Ada won", "1-1|0-1|0-4"),
    (`1.0-1 1... 1-0 2. {a} * 2. ... 0-1 1-0`, "0-1|1-0|*|0-1"),
    ("1. a 0-10 1-0-3 *e4 13/7* 1-0", "a|0-10|1-0-3|*e4|13/7*"),
    ("6-1 1-0 0-4 Ada won", "6-1|1-0|0-4"),
    ("pay 1.5k, 0-1, fish, Ada won", "pay 1.5k|0-1|fish"),
    ("1. draw play 2. draw discard 1-0", "draw|play|draw|discard"),
  )
  expect summary("Ada vs Ben: {line}") == ["Ada/Ben: {moves} > first"]
  expect summary(`[White "Ada"] [Black "Ben"] 1. e4 e5 1-0 Ben refused a draw`)
    == ["Ada/Ben: e4|e5 > first"]
}

test "a score that's a move doesn't end an unfinished line, and one with a remark isn't broken" {
  expect summary("1. 1-1, 2. 0-1,") == ["line 1: no_result"]
  expect summary("1. e4 0-1 2. d4 1-0") == ["line 1: remark"]
  expect summary("1. e4 e5 1-0; on time\nd4 0-1") == ["?/?: d4 > second", "line 1: remark"]
  expect summary(`"Ada vs Ben:","1. e4","1-0","on time"`) == ["line 1: remark"]
}

expect summary(`1. e4 e5 1-0 {a} note: a draw`) == ["line 1: remark"]

test "a PGN game with a bad tag is left out whole, and the games around it count" {
  bad = each("[Round 1]", `[Round "1"`, "[Round “1”]", "[Event \"Club\nnight\"]")
  var tags: List<Text> = [`[White "Ada"]`, `[Black "Ben"]`]
  tags.insert(each(0..=2), bad)
  above = lines([`[White "Cy"]`, `[Black "Di"]`, "", "1. c4 1-0", ""])
  below = lines(["", `[White "Di"]`, `[Black "Ed"]`, "", "1. d4 d5 1-0"])
  expect summary(lines([above, lines(tags), "", "1. e4 e5 1-0", below]))
    == ["Cy/Di: c4 > first", "Di/Ed: d4|d5 > first", "line 6: bad_tag"]
}

test "a bad tag lets in no game from a set-up position, or without its players" {
  position = `[FEN "4k3/8/8/8/8/8/8/R3K3 w Q - 0 1"]`
  text = each(
    lines([position, "[Round 1]", `[White "Ada"]`, `[Black "Ben"]`, "", "1. Ra7 Kd8 1-0"]),
    lines(["[White “Ada”]", "[Black “Ben”]", "", "1. e4 e5 1-0"]),
  )
  expect summary(text) == ["line 1: bad_tag"]
}

test "square brackets that aren't a bad tag are read as they're written" {
  (text, game) = each(
    ("[3,4] [5,5] win", "You/?: [3,4]|[5,5] > first"),
    ("[chop wood], [fish], win", "You/?: [chop wood]|[fish] > first"),
    ("[White pawn], [Black pawn], 1-0", "?/?: [White pawn]|[Black pawn] > first"),
    ("[White e4] [Black e5] win", "You/?: [White|e4]|[Black|e5] > first"),
    ("[White pawn] up, fish, 1-0", "?/?: [White pawn] up|fish > first"),
    ("[King's pawn] e5 1-0", "?/?: [King's|pawn]|e5 > first"),
    ("[Chop wood] [Fish] 1-0", "?/?: [Chop|wood]|[Fish] > first"),
    ("[chop wood, fish, win", "You/?: [chop wood|fish > first"),
    ("[Round 1] Ada vs Ben: e4 1-0", "[Round 1] Ada/Ben: e4 > first"),
    (`[Event "The "Big" Open"] [White "Ada"] 1. e4 1-0`, "Ada/?: e4 > first"),
    (`[Event "The [Big "B" side] Open"] [White "Ada"] 1. e4 1-0`, "Ada/?: e4 > first"),
    ("[White \"Ada\"]\n[3,4] [a1]\n1-0", "Ada/?: [3,4]|[a1] > first"),
    ("[White \"Ada\"]\n1. e4 \{see\n[Round 1]\n} 1-0 [Black resigns]", "Ada/?: e4 > first"),
  )
  expect summary("{text}\n[White \"Cy\"] 1. d4 0-1") == [game, "Cy/?: d4 > second"]
}

test "a line that only looks a little like a tag takes no game with it" {
  heading = each("[Blitz]", "[White]", "[chop wood]", "[Club games]\n")
  expect summary("{heading}\n[White \"Ada\"] 1. e4 1-0")
    == ["Ada/?: e4 > first", "line 1: no_result"]
  expect summary("[Round 1]\ne4 win\n[Round 2]\nd4,d5,0-1")
    == ["You/?: e4 > first", "?/?: d4|d5 > second", "line 1: bad_tag", "line 3: bad_tag"]
}

test "no part of a game is counted, however its tag is broken or repeated" {
  bad = each(
    `Round "1"]`,
    "[round 1]",
    "[Event \"Club\nnight\"",
    "[Event \"Club\nlate\nnight\"]",
    "[Event \"Club\n1. round [A]\"]",
    "[Round 1]\n[Round \"1\"]",
    "[Round 1]\n[White \"Cy\"]",
  )
  reading = read_games(lines([`[White "Ada"]`, bad, `[Black "Ben"]`, "", "1. e4 1-0", "a win"]))
  expect reading.games.map(game => game.first) == [some("You")]
  expect reading.problems.size >= 1 and reading.problems.all(problem => problem.mistake == :bad_tag)
}

test "a blank line keeps stray tags, or one that's cut short, from a game that repeats them" {
  expect summary(lines([`[White "Ad`, "", `[White "Cy"]`, "1. d4 1-0"]))
    == ["Cy/?: d4 > first", "line 1: bad_tag"]
  expect summary(lines([`[White "Ada"]`, "", "[Round 1]", `[White "Cy"]`, "1. d4 1-0"]))
    == ["line 1: no_result", "line 3: bad_tag"]
}

test "a bad tag that ends in a score isn't taken for the end of a broken game" {
  expect summary(lines(["1. e4 e5", "[Result 1-0", `[White "Ada"]`, "1. d4 1-0"]))
    == ["line 1: no_result", "line 2: bad_tag"]
}

test "a winner whose name begins with 1. doesn't begin another game" {
  expect summary("Ada vs 1. FC: 1. e4 e5 2. Nf3 1. FC won") == ["Ada/1. FC: e4|e5|Nf3 > second"]
}

expect summary(`1. a, "b, c", 1-0, ,`) == ["line 1: no_result"]

test "a joining line counts from inside a game that's left out for a bad tag" {
  game = lines([`[White "AdaL"]`, "[Round 1]", "Same player: Ada = AdaL", `[Black "Ben"]`])
  expect summary(lines([game, "", "1. e4 1-0", "", "AdaL vs Cy: d4 1-0"]))
    == ["Ada/Cy: d4 > first", "line 1: bad_tag"]
}

test "a game that's left out for a bad tag doesn't make a copy of a later one" {
  tags = lines([`[Date "2026.03.01"]`, `[White "Ada"]`, `[Black "Ben"]`])
  reading = read_games(lines([tags, "[Event Club]", "", "1. e4 1-0", "", tags, "", "1. e4 1-0"]))
  expect reading.games.map(game => game.line) == [8] and reading.copies == 0
  expect reading.problems == [Problem { line: 1, mistake: :bad_tag }]
}

test "any round bracket is a variation under tags, but only a numbered one is on a line" {
  moves = "1. e4 (d4 is safer) e5 1-0"
  expect summary("[White \"Ada\"] {moves}") == ["Ada/?: e4|e5 > first"]
  expect summary(moves) == ["?/?: e4|(d4|is|safer)|e5 > first"]
}
