// Divides what stands between a line's names and its result into moves.
import ../../rules/games { Moves }
import ../numbers { bare_move, cut_move_number }
import ../words { dividers, tidy_ascii }
import ./annotations { cut_annotations }
import ./quotes { split_cells }

pub data Divided { written: Str, parts: List<Text>, first_number: Int? }

pub fn divide_moves(written: Str, quoted: [Text]) -> Divided {
  parts = split_moves(written, quoted)
  Divided { written, first_number: first_move_number(parts), parts }
}

// Numbers and marks are only taken off the moves of a numbered line.
pub fn Divided.bare(self) -> Moves {
  var moves = List<Text>()
  for part in @parts {
    move = if @first_number is none { part } else { bare_move(part) }
    if not move.is_empty() { moves.push(move) }
  }

  Frozen.of(moves)
}

fn first_move_number(parts: [Text]) -> Int? {
  for part in parts {
    if cut_move_number(part).0 is some(number) { return number }
  }

  none
}

// Outside a row, commas let a move have several words, as in "take wood, build hut". One that has
// no space after it is part of a move, as in "3,4 5,5", unless the moves have no spaces at all.
fn split_moves(text: Str, quoted: [Text]) -> List<Text> {
  if cells_in(text, quoted) is some(cells) { return cells }
  moves = without_tabs(text).trim_chars(dividers)
  divider = if moves.contains(", ") { ", " } else if moves.has(' ') { " " } else { "," }
  moves.split_text(divider).map(move => Text(move.trim()))
}

// A line is a row of cells if a tab or a comma comes straight before its result.
pub fn row_divider(before_result: Str) -> Text? {
  if before_result.ends_with("\t") {
    "\t"
  } else if before_result.ends_with(",") {
    ","
  } else {
    none
  }
}

// Nothing can tell "chop wood,loss" from "e4 e5,loss", so a lone cell or a lone comma isn't enough,
// unless a move was quoted.
fn cells_in(text: Str, quoted: [Text]) -> List<Text>? {
  divider = try row_divider(text)
  cells = split_cells(if divider == "," { without_tabs(text) } else { Text(text) }, divider)
  is_lone = cells.size <= 1 or (text.count(",") == 1 and text.trim().ends_with(","))
  if is_lone and not cells.any(cell => was_quoted(cell, quoted)) { none } else { cells }
}

// The cell may have had the names before its move, or annotations.
fn was_quoted(move: Str, quoted: [Text]) -> Bool {
  quoted.any(cell => cell.ends_with(move) or cut_annotations(cell).0.ends_with(move))
}

fn without_tabs(text: Str) -> Text {
  if text.has('\t') { tidy_ascii(text) } else { text }
}
