// Comments, variations and marks on a line.
import ../helpers { lines, summary }
import ../reading { read_games }
import ./drawn { Drawn, Note, annotated, numbered }

test "a numbered line is read without its comments, variations and marks" {
  expect summary(`1. e4! {best by test} e5 (1... c5) 2. Nf3 0-1`) == ["?/?: e4|e5|Nf3 > second"]
  expect summary("1. e4 !? ($142 1. d4) e5 1-0") == ["?/?: e4|e5 > first"]
  expect summary(`1. e4 { B01: Scandinavian } d5 1-0`) == ["?/?: e4|d5 > first"]
  game = `1. e4 { B01: sharp, but sound } 1... d5 $2 (1... e5 2. Nf3 (2. f4)) 2. exd5?! { [%clk 0:03:00] } 1-0`
  expect summary("Ada vs Ben: {game}") == ["Ada/Ben: e4|d5|exd5 > first"]
  expect summary(game) == ["?/?: e4|d5|exd5 > first"]
}

test "a comment doesn't change how a line is divided" {
  expect summary(`1. e4{a}e5(1... c5)2. Nf3$1 1-0`) == ["?/?: e4|e5|Nf3 > first"]
  expect summary(`1.e4 {a b},{c} e5 $2,Nf3 1-0`) == ["?/?: e4|e5|Nf3 > first"]
  expect summary(`1. chop wood,{a} fish 1-0`) == ["?/?: chop wood|fish > first"]
  expect summary(`1. chop wood, {a}, fish, 1-0`) == ["?/?: chop wood|fish > first"]
  expect summary(`1. e4 e5,{a, b},1-0`) == ["?/?: e4|e5 > first"]
}

test "a line with an open comment or variation is left out, and the next is read" {
  expect summary(lines([`1. e4 {never closed e5 1-0`, "1. d4 d5 0-1"]))
    == ["?/?: d4|d5 > second", "line 1: unclosed"]
  line = each(
    `1. e4 (1. d4 (1. c4) e5 1-0`,
    `1. e4 (1. d4 {a) e5 1-0`,
    `1. e4 {Ada vs Ben: e5 1-0`,
    `{never closed 1. e4 e5 1-0`,
    `Ada vs Ben: 1. chop wood, fish, 1-0 {a`,
  )
  expect summary(lines([line, `1. d4 {a} d5) 0-1`])) == ["?/?: d4|d5) > second", "line 1: unclosed"]
}

test "an annotated line is left out for its own mistake" {
  expect summary(`1. e4 { B01: Scandinavian } d5`) == ["line 1: no_result"]
  expect summary(`{Ada vs Ben: a} 1. e4 Ben won`) == ["line 1: no_result"]
  expect summary(`Ada vs ada {a}: 1. e4, e5, 1-0`) == ["line 1: same_names"]
  expect summary(`21. Qd2 {a} 1-0`) == ["line 1: starts_midway"]
}

test "brackets that don't open with a move number are part of their move" {
  expect summary("1. (3,4) 2. (5,5) win") == ["You/?: (3,4)|(5,5) > first"]
  expect summary("1. 13/7(2) 24/18 win") == ["You/?: 13/7(2)|24/18 > first"]
  expect summary("1. (3.4) (1.5,2.5) :( win") == ["You/?: (3.4)|(1.5,2.5)|:( > first"]
}

test "any round bracket is a variation under tags, but only a numbered one is on a line" {
  moves = "1. e4 (d4 is safer) e5 1-0"
  expect summary("[White \"Ada\"] {moves}") == ["Ada/?: e4|e5 > first"]
  expect summary(moves) == ["?/?: e4|(d4|is|safer)|e5 > first"]
}

test "marks are only taken off numbered moves" {
  expect summary("e4! e5 win") == ["You/?: e4!|e5 > first"]
  expect summary(`e4 $2 {a} (1... c5) {b win`) == [`You/?: e4|$2|{a}|(1...|c5)|{b > first`]
  expect summary("pay 1.5k!, bid $2, win") == ["You/?: pay 1.5k!|bid $2 > first"]
  expect summary("1. FC vs Ben: e4! $2 1-0") == ["1. FC/Ben: e4!|$2 > first"]
  expect summary("? vs Ca$1: 1. e4? Ca$1 won") == ["?/Ca$1: e4 > second"]
  expect summary("1. a!b $ $2k ;c win") == ["You/?: a!b|$|$2k|;c > first"]
}

table Opinion | text: Str {
  unmarked    | ""
  good        | "!"
  dubious     | "?!"
  numbered    | "?$14"
}

// Between spaces, a last colon would make a heading, and ",Mary Ann won" would end a row.
fn as_one_word(move: Str) -> Text {
  move.trim_suffix(":").replace(" Mary", "-Mary").replace(" ", ",")
}

test "comments, variations and marks change nothing in a numbered game" (
  drawn: Drawn,
  notes: List<Note>,
  opinions: [Opinion; 3],
) {
  for divider in [" ", ", ", ",", "\t"] {
    moves = drawn.moves().map(move => if divider == " " { as_one_word(move) } else { move })
    marked = List.filled_by(moves.size, at => "{moves[at]}{opinions[at % 3].text}")
    parts = annotated([drawn.heading()] + numbered(marked) + [drawn.result()], notes)
    expect read_games("{parts[0]} {parts[1..].join(divider)}") == drawn.reading(moves)
  }
}
