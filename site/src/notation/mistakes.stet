// Each reason for leaving a record out, with the advice that the dialog gives for it.

pub table Mistake | advice: Str {
  no_result       | "End it with a result: 1-0, 0-1, draw, win or loss."
  unclear_names   | "Begin it with both names and a colon, as in “Ada vs Ben:”."
  same_names      | "Its two players have the same name."
  unclear_win     | "Say who won, as in “Ada won”, or 1-0 if the first player did."
  starts_midway   | "Its moves aren't numbered from 1. Without tags, keep each game on one line."
  loose_end       | "It looks like the end of the game above. Join them, or number its moves from 1."
  two_games       | "It runs into another game. Begin each game on a new line."
  remark          | "Something follows its score. Put a remark in braces, as in “1-0 \{on time}”."
  two_results     | "Its Result tag isn't the result that its moves end with."
  unclosed        | "Close each comment and variation on the line where it opens."
  unclosed_cell   | "Close each quoted cell on the line where it opens."
  impossible_date | "There's no such day as its date. Write the year, the month and then the day."
  lone_date       | "It's a date with no game. Put the date at the start of its game's line."
  bad_tag         | "A tag can't be read, in this game or just above. Write each on one line, like [Round \"1\"]."
  stray_tags      | "Stray tags above may have taken a player. Put a blank line after them."
  empty_name      | "One of its names is empty. Write them as in “Same player: Ada = AdaL”."
  one_name        | "It has only one name. Give two or more, as in “Same player: Ada = AdaL”."
  joined_players  | "A “Same player” line makes its two players one."
  set_up          | "It starts from a position of its own, so it shares no beginning."
}
