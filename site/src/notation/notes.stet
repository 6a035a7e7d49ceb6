// The lines that are skipped while games are read, which depends on where they stand.
import ./joinings { is_joining }

pub type Place = between_games | in_pgn | in_pgn_comment

pub fn is_note(line: Str) -> Bool { line == "#" or line.starts_with("# ") }

// Lines that join names are read afterward. A line that begins with % is one of PGN's own notes.
pub fn is_skipped(line: Str, place: Place) -> Bool {
  match place {
    :between_games => is_note(line) or is_joining(line)
    :in_pgn => is_note(line) or is_joining(line) or line.starts_with("%")
    :in_pgn_comment => false
  }
}
