// Reads a game in PGN, which chess sites export. It has tags such as [White "Ada"], and then its
// moves, over as many lines as it likes.
import ../rules/games { Game }
import ./joinings { is_joining }
import ./mistakes { Mistake }
import ./names { is_same_name }
import ./pgn/bounds { goes_on, meets_joining }
import ./pgn/header { Header }
import ./pgn/record { Record }
import ./pgn/strays { Strays }

// Reads the record that begins with this text, which is from the line before `at`, and moves past
// it. A line that would join names, but is in one of its comments, is added to `commented_out`.
pub fn read_pgn(
  text: Str,
  lines: [Str],
  edit at: Int,
  above: Strays?,
  edit commented_out: Set<Int>,
) -> Record {
  claim at >= old at

  var record = Record(above?.header_below() else Header())
  record.add_line(text)
  while goes_on(record, lines[at..]) {
    if not meets_joining(record, lines[at..]) {
      if is_joining(lines[at]) { _ = commented_out.add(at) }
      record.add_line(lines[at])
    }

    at += 1
  }

  record
}

// Gives the game in a record that began on this line, or fails with the first reason not to count
// it.
pub fn game_in(record: Record, line: Int, above: Strays?) -> Game {
  claim if succeeds { result.line == line }

  (header, movetext) = (record.header, record.movetext)
  if header.has_bad_tag() { fail Mistake.bad_tag }
  if movetext.has_second_game() { fail Mistake.two_games }
  score = movetext.score() else fail Mistake.no_result
  if header.score() is some(tagged) and tagged != score { fail Mistake.two_results }
  if header.is_set_up() { fail Mistake.set_up }
  if (movetext.first_number else 1) != 1 { fail Mistake.starts_midway }
  (first, second) = (header.known("White"), header.known("Black"))
  if first is some(one) and second is some(other) and is_same_name(one, other) {
    fail Mistake.same_names
  }

  if above is some(strays) and strays.may_have_robbed(header) { fail Mistake.stray_tags }
  Game(
    line,
    first,
    second,
    Frozen.of(movetext.moves),
    score.winner,
    date: header.date(),
    occasion: header.occasion(),
    variant: header.variant(),
    time_control: header.known("TimeControl"),
  )
}
