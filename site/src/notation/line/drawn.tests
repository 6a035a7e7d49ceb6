// Draws a game, and writes it down in each way that a person might.
import ../../rules/games { Game, Seat }
import ../reading { Reading }

// Some of these look like a result, a name, a heading or a move number.
pub table Move | text: Str {
  one_word     | "e4"
  two_words    | "chop wood"
  accented     | "déjà vu twice"
  result       | "draw"
  score        | "0-1"
  name         | "visit Mary"
  capture      | "c3:e5"
  old_take     | "ed:"
  decimal      | "3.4"
  bracketed    | "13/7(2)"
}

pub table Players | first: Str      | second: Str {
  plain           | "Ada"           | "Ben"
  alike           | "Ann"           | "Mary Ann"
  with_commas     | "Lovelace, Ada" | "Ito,Ben"
}

pub type Wording = score | word_for_first | word_for_second

pub data Drawn {
  more_moves: List<Move>,
  second_move: Move,
  players: Players?,
  winner: Seat?,
  wording: Wording,
}

pub fn Drawn.moves(self) -> List<Text> {
  [Text("plow field"), @second_move.text] + @more_moves.map(move => Text(move.text))
}

pub fn Drawn.heading(self) -> Text {
  if @players is some(players) { "{players.first} vs {players.second}:" } else { "" }
}

pub fn Drawn.result(self) -> Text {
  if @winner is none and @players is some(players) and @wording == :word_for_second {
    return "{players.second} drew"
  }

  winner = @winner else return if @wording == :score { "1/2-1/2" } else { "draw" }
  if @wording == :score {
    return if winner == :first { "1-0" } else { "0-1" }
  }

  players = @players else return if winner == :first { "win" } else { "loss" }
  if @wording == :word_for_first {
    "{players.first} {if winner == :first { "won" } else { "lost" }}"
  } else {
    "{players.second} {if winner == :second { "wins." } else { "loses." }}"
  }
}

// What the page should have, once it has read a line with these moves.
pub fn Drawn.reading(self, moves: List<Text>) -> Reading {
  is_yours = @players is none and @wording != :score
  game = Game(
    line: 1,
    first: if is_yours { "You" } else { @players.map(players => Text(players.first)) },
    second: @players.map(players => Text(players.second)),
    moves: Frozen.of(moves),
    winner: @winner,
    is_order_known: not is_yours,
  )

  Reading { games: [game] }
}

// A move that's named like a score needs a number of its own.
pub fn numbered(moves: [Text]) -> List<Text> {
  List.filled_by(moves.size, at => if at % 2 == 0 {
    "{at / 2 + 1}. {moves[at]}"
  } else if moves[at].starts_with(Move.score.text) {
    "{at / 2 + 1}... {moves[at]}"
  } else {
    moves[at]
  })
}

// Each of these would mislead some part of the reader, if it got to see it.
pub table Remark | text: Str {
  colon          | " B01: sharp, but sound "
  clock          | " [%clk 0:03:00] "
  names          | "Cy vs Di: 1-0"
  cells          | "a\tb,c"
  opening        | "so ( or \{"
  closing        | "21. Qd2 :)"
  quotation      | `he said, "no, never"`
  open_quote     | `so,"`
}

pub type Aside =
  | remark(Remark)
  | comment(Text)
  | mark(u8)
  | variation(first: Remark?, inner: List<Aside>)

pub fn Aside.text(self) -> Text {
  match self {
    :remark(remark) => "\{{remark.text}}"
    :comment(text) => "\{{text.replace("}", "").replace("\n", "")}}"
    :mark(number) => "${number}"
    :variation(first, inner) => {
      opening = if first is some(remark) { " \{{remark.text}} " } else { "" }
      "({opening}7... c5, 13/7(2) {inner.map(aside => aside.text()).join(" ")} 0-1)"
    }
  }
}

// An aside goes at either end of one of a line's parts, with or without a space between them.
pub data Note { part: u8, aside: Aside, is_before: Bool, is_spaced: Bool }

pub fn annotated(parts: [Text], notes: [Note]) -> List<Text> {
  var noted = parts.map(part => Text(part))
  for note in notes {
    at = Int(note.part) % parts.size
    aside = note.aside.text()
    gap = if note.is_spaced or note.aside is :mark(_) { " " } else { "" }
    noted[at] = if note.is_before { "{aside}{gap}{noted[at]}" } else { "{noted[at]}{gap}{aside}" }
  }

  noted
}

// A spreadsheet quotes each cell that needs it, and may quote any other.
pub fn exported(cells: [Text], divider: Str, is_quoted: [Bool]) -> Text {
  written = List.filled_by(cells.size, at => {
    cell = cells[at]
    has_marks = cell.contains(divider) or cell.has('"') or is_quoted[at % is_quoted.size]
    if has_marks { "\"{cell.replace(`"`, `""`)}\"" } else { cell }
  })

  written.join(divider)
}
