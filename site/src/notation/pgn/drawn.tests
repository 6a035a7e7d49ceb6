// Draws a game, and writes it as PGN.
import ../../rules/games { Seat }

pub table Move | text: Str {
  pawn         | "e4"
  capture      | "Bxc4+"
  castle       | "O-O"
  zeroes       | "0-0"
  mate         | "e8=Q#"
  draughts     | "11-15"
}

// What stands between a move and the next word.
pub table Gap | text: Str {
  space       | " "
  new_line    | "\n"
  windows     | "\r\n"
  opinion     | "?! "
  mark        | " $14 "
  joined      | "!$3 "
  dots        | " 7. ... "
  note        | "\n# A note, and a 0-1 \{\n"
  escape      | "\n% For other programs (\n"
  comment     | "\{ (or 0-1 }"
  paragraph   | " \{a\n\nb; c} "
  clock       | " \{\n[%clk 0:03:00]\n} "
  remark      | " ; 0-1 \{ (\n"
  aside       | "(2... c5)"
  variation   | "(2... c5 \{:)} (2... d5\n) 0-1)"
}

pub table Player | tag: Str           | known_as: Str? {
  plain          | "Ada"              | "Ada"
  spaced         | " Ito,  Ben "      | "Ito, Ben"
  quoted         | `Cy \"Rook\" Diaz` | `Cy "Rook" Diaz`
  unknown        | "?"                | none
  blank          | ""                 | none
}

pub table Ending | text: Str | winner: Seat? {
  white_won      | "1-0"     | :first
  black_won      | "0-1"     | :second
  drawn          | "1/2-1/2" | none
  unfinished     | "*"       | none
}

// What stands between a tag and what follows it.
pub table TagGap | text: Str {
  new_line       | "\n"
  joined         | ""
  space          | " "
  remark         | " ; [Round \"2\"]\n"
  preface        | "\n\n\{Before the game}\n\n"
}

pub data Drawn {
  tag_gaps: [TagGap; 3],
  has_loose_tags: Bool,
  white: Player,
  black: Player,
  moves: List<(Move, Gap)>,
  ending: Ending,
  is_roomy: Bool,
}

pub fn Drawn.text(self) -> Text {
  blank_line = if @is_roomy { "\n" } else { "" }
  slack = if @has_loose_tags { " " } else { "" }
  var text = ""
  for at, (name, value) in [
    ("Black", @black.tag),
    ("White", @white.tag),
    ("Event", `[\"A\"] (b; \\`),
  ] {
    text.add("[{slack}{name} {slack}\"{value}\"{slack}]{@tag_gaps[at].text}")
  }

  text.add(blank_line)
  for at, (move, gap) in @moves {
    if at % 2 == 0 { text.add("{at / 2 + 1}.{if @is_roomy { " " } else { "" }}") }
    text.add("{move.text}{gap.text}")
  }

  "{text}{@ending.text}\n{blank_line}"
}

pub fn Drawn.one_line(self, has_tags: Bool) -> Text {
  moves = List.filled_by(@moves.size, at => "{at + 2}. {@moves[at].0.text}").join(" ")
  "{if has_tags { "[White \"{@white.tag}\"] " } else { "" }}1. e4 {moves} {@ending.text}"
}

pub table Sequel | text: Str {
  named          | "Di vs Ed: d4 d5 0-1"
  row            | "Di vs Ed:\tchop wood\tfish\tdraw"
  annotated      | `Di vs Ed: 1. d4 {a} d5 (1... e5) 0-1`
  pgn            | "[Black \"Di\"]\n[White \"Ed\"]\n1. d4 \{a} d5 0-1"
}

pub table Tag | text: Str {
  white       | `[White "Ed"]`
  black       | `[Black "Di"]`
  event       | `[Event "Open"]`
  site        | `[Site "Club"]`
}

// These are some different tags in any order, each with whether the next shares its line.
pub type Tags = List<(Tag, Bool)> where it.size <= 4

pub fn tag_lines(tags: [(Tag, Bool)]) -> Text {
  gaps = Map.of(tags, ((tag, is_joined)) => (tag, if is_joined { " " } else { "\n" }))
  gaps.map((tag, gap) => "{tag.text}{gap}").join("").trim()
}
