// Reads all the games in a pasted text, and reports each record that it has to leave out.
import unicode
import ../rules/games { Game }
import ./line { read_line }
import ./pgn
import ./words { Mistake }

pub data Problem { key line: Int, mistake: Mistake }
pub data Reading { games: List<Game> = [], problems: List<Problem> = [] }

pub fn read_games(text: Str) -> Reading {
  lines = text.lines().map(line => unicode.trim_where(line, is_padding))
  var reading = Reading {}, at = 0
  while at < lines.size {
    number = at + 1
    game = read_record(lines, edit at) catch mistake {
      reading.problems.push(Problem { line: number, mistake })
      continue
    }

    if game is some(found) { reading.games.push(found) }
  }

  unify_names(edit reading.games)
  reading
}

// Moves past the record that starts here, even if it's wrong. A blank line or a note has no game.
fn read_record(lines: [Str], edit at: Int) -> Game? {
  text = lines[at]
  at += 1
  if text.is_empty() or text == "#" or text.starts_with("# ") { return none }
  if not pgn.is_tag(text) { return read_line(text, at) }

  var record = pgn.Record(at)
  record.add_line(text)
  while at < lines.size and not record.is_over and record.goes_on_with(lines[at]) {
    record.add_line(lines[at])
    at += 1
  }

  record.game()
}

// A file may begin with a byte order mark, and text from a web page may have no-break spaces.
fn is_padding(c: Char) -> Bool { c.is_space() or c is '\u{feff}' | '\u{a0}' }

// "ada" and "Ada" are one player, who keeps the spelling that came first.
fn unify_names(edit games: List<Game>) {
  var spellings = Map<Text, Text>()
  for edit game in games {
    if edit game.first is some(name) {
      name = spellings.get_or_insert(unicode.name_key(name), name)
    }

    if edit game.second is some(name) {
      name = spellings.get_or_insert(unicode.name_key(name), name)
    }
  }
}
