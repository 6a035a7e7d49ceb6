// The ways to write how a game ended: a score such as 1-0, a word such as "win", or a * if it was
// never finished.
import ../rules/games { Outcome, Seat }
import ./words { cut_last_word, dividers, is_divider }

pub table Score | winner: Seat? {
  first_won     | :first
  second_won    | :second
  drawn         | none
}

pub table score_of(word: Str) -> Score? {
  "1-0" or "1–0" => :first_won
  "0-1" or "0–1" => :second_won
  "1/2-1/2" or "½-½" or "½–½" or "0.5-0.5" or "1/2–1/2" => :drawn
  else           => none
}

pub table outcome_of(word: Str) -> Outcome? {
  "win" or "won" or "wins"              => :win
  "draw" or "drawn" or "drew" or "tie"  => :draw
  "loss" or "lost" or "lose" or "loses" => :loss
  else                                  => none
}

pub fn is_score_or_star(word: Str) -> Bool { word == "*" or score_of(word) is not none }

pub fn is_result(word: Str) -> Bool {
  is_score_or_star(word) or outcome_of(word.lower_ascii().trim_suffix(".")) is not none
}

// Empty cells may follow it.
pub fn ends_in_result(text: Str) -> Bool {
  is_result(cut_last_word(text.trim_end_chars(dividers), is_divider).1)
}
