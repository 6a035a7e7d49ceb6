// Reads all the games in a pasted text, and reports each record that it has to leave out.
import unicode
import ../rules/games { Game }
import ./line { read_line }
import ./words { Mistake }

pub data Problem { key line: Int, mistake: Mistake }
pub data Reading { games: List<Game> = [], problems: List<Problem> = [] }

pub fn read_games(text: Str) -> Reading {
  var reading = Reading {}
  for index, raw in text.lines() {
    line = unicode.trim_where(raw, is_padding)
    if line.is_empty() or line.starts_with("#") { continue }
    game = read_line(line, index + 1) catch mistake {
      reading.problems.push(Problem { line: index + 1, mistake })
      continue
    }

    reading.games.push(game)
  }

  unify_names(edit reading.games)
  reading
}

// A file may begin with a byte order mark, and text from a web page may have no-break spaces.
fn is_padding(c: Char) -> Bool { c.is_space() or c is '\u{feff}' | '\u{a0}' }

// "ada" and "Ada" are one player, who keeps the spelling that came first.
fn unify_names(edit games: List<Game>) {
  var spellings = Map<Text, Text>()
  for edit game in games {
    if edit game.first is some(name) {
      name = spellings.get_or_insert(unicode.name_key(name), name)
    }

    if edit game.second is some(name) {
      name = spellings.get_or_insert(unicode.name_key(name), name)
    }
  }
}
