// Scans what follows a PGN game's tags, a line at a time, for its moves and its result.
import unicode
import ../line/lookahead { main_line }
import ../names { is_versus }
import ../numbers { bare_move, cut_move_number, has_move_number }
import ../results { Score, is_score_or_star, score_of }
import ./tags { has_tag_end }

// What has been opened, on this line or an earlier one, and isn't closed yet.
pub data Nesting { is_in_comment: Bool = false, variation_depth: Int = 0 }

pub type Movetext {
  pub readonly nesting: Nesting = Nesting {},
  pub readonly progress: Progress = :not_begun,
  pub readonly moves: List<Text> = [],
  pub readonly first_number: Int? = none,
  remark: List<Text> = [],  // The words after the result.
  has_tag_end: Bool = false,
}

// A game that's over has no score if it ended with a *.
pub type Progress = not_begun | playing | over(Score?)

pub fn Movetext.new() -> Movetext { Movetext {} }

pub fn Movetext.has_begun(self) -> Bool { @progress != :not_begun }
pub fn Movetext.is_over(self) -> Bool { @progress is :over(_) }

// Leaves out the comments, and the variations that weren't played. What this line leaves open
// goes on into the next.
pub fn Movetext.main_line(edit self, text: Str) -> Text { @nesting.main_line(text) }

// Whether a line has anything but comments and variations, if none is open above it.
pub fn has_main_line(text: Str) -> Bool {
  var nesting = Nesting {}
  not nesting.main_line(text).is_blank()
}

fn Nesting.main_line(edit self, text: Str) -> Text {
  var kept = ""
  for c in text.chars {
    if @is_in_comment {
      @is_in_comment = c != '}'
      continue
    }

    match c {
      ';' => break
      '{' => @is_in_comment = true
      '(' => @variation_depth += 1
      ')' => @variation_depth = max(@variation_depth - 1, 0)
      else => if @variation_depth == 0 { kept.push_char(c) }
    }

    if c is '{' | '(' { kept.add(" ") }
  }

  kept
}

pub fn Movetext.add(edit self, main_line: Str) {
  if has_tag_end(main_line) { @has_tag_end = true }
  for word in unicode.words(main_line) { @add_word(word) }
}

fn Movetext.add_word(edit self, word: Str) {
  if @is_over() { return @remark.push(word) }
  if @first_number is none { @first_number = cut_move_number(word).0 }
  if is_score_or_star(word) {
    @progress = :over(score_of(word))
    return
  }

  @progress = :playing
  move = bare_move(word)
  if not move.is_empty() and not move.starts_with("$") { @moves.push(move) }
}

pub fn Movetext.score(self) -> Score? {
  if @progress is :over(score) { score } else { none }
}

// Whether it has move numbers, and stops before any result or *.
pub fn Movetext.breaks_off(self) -> Bool { @first_number is not none and not @is_over() }

// A remark may follow the result, as in "0-1 on time", and some programs write the result twice.
pub fn Movetext.has_second_game(self) -> Bool {
  if @has_tag_end { return true }
  is_repeat = @remark.all(word => score_of(word) is some(score) and score == @score())
  not is_repeat
    and @remark.any(word => is_score_or_star(word) or has_move_number(word) or is_versus(word))
}
