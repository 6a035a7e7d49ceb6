// Reads all the games in a pasted text, and reports each record that it has to leave out.
import unicode
import ../rules/aliases { Aliases, Joining }
import ../rules/copies { has_no_copies, without_copies }
import ../rules/games { Game, are_in_order, are_one_player, differs_only_in_names, key_of }
import ./joinings { is_joining, read_joining }
import ./line { read_line }
import ./line/broken { breaks_off, is_only_an_end }
import ./line/dated { cut_date }
import ./mistakes { Mistake }
import ./notes { Place, is_skipped }
import ./pgn { game_in, read_pgn }
import ./pgn/bounds { begins_pgn }
import ./pgn/strays { Strays, strays_of }
import ./words { is_padding }

pub data Problem { key line: Int, mistake: Mistake }

pub data Reading {
  games: List<Game> = [],
  problems: List<Problem> = [],
  copies: Int = 0,
  aliases: Aliases = Aliases([]),
}

// What the records so far mean for the lines around them.
type Context {
  sequel: Int? = none,  // The line where a record that broke off would have gone on.
  strays: Strays? = none,
  commented_out: Set<Int> = Set(),  // Lines that would join names, but are in a PGN comment.
}

pub fn read_games(text: Str) -> Reading {
  claim has_one_spelling_each(result.games)
  claim has_no_copies(result.games)

  // No record is read twice, and each problem points at a line of the text.
  claim every at in 1..result.games.size { result.games[at - 1].line < result.games[at].line }
  claim every problem in result.problems { 1 <= problem.line <= text.lines().size }

  lines = text.lines().map(line => unicode.trim_where(line, is_padding))
  var reading = Reading {}, at = 0, context = Context {}
  while at < lines.size {
    invariant are_in_order(reading.games) and point_into(lines, reading.problems)
    invariant every game in reading.games { 1 <= game.line <= min(at, lines.size) }

    number = at + 1
    game = read_record(lines, edit at, edit context) catch mistake {
      reading.problems.push(Problem { line: number, mistake })
      continue
    }

    if game is some(found) { reading.games.push(found) }
  }

  // Names are joined first, since a copy may have another of a player's names.
  aliases = Aliases(joinings_in(lines, context.commented_out, edit reading.problems))
  joined = join_names(reading.games, aliases, edit reading.problems)
  var games = without_copies(joined)
  unify_names(edit games)
  problems = reading.problems.sorted_by(problem => problem.line)
  Reading { games, problems, copies: joined.size - games.size, aliases }
}

spec fn point_into(lines: [Str], problems: [Problem]) -> Bool {
  every problem in problems { 1 <= problem.line <= lines.size }
}

fn joinings_in(
  lines: [Str],
  commented_out: Set<Int>,
  edit problems: List<Problem>,
) -> List<Joining> {
  claim if point_into(lines, old problems) { point_into(lines, problems) }

  var joinings = List<Joining>()
  for at, text in lines {
    if not is_joining(text) or commented_out.has(at) { continue }
    names = read_joining(text) catch mistake {
      problems.push(Problem { line: at + 1, mistake })
      continue
    }

    joinings.push(names)
  }

  joinings
}

fn join_names(games: [Game], aliases: Aliases, edit problems: List<Problem>) -> List<Game> {
  claim result == games.filter_map(game => aliases.applied_to(game))

  claim if are_in_order(games) { are_in_order(result) }
  claim every problem in problems {
    (old problems).has(problem) or any game in games { game.line == problem.line }
  }

  // No game is lost in silence.
  claim every game in games {
    aliases.applied_to(game) is not none or any problem in problems { problem.line == game.line }
  }

  var joined = List<Game>()
  for game in games {
    match aliases.applied_to(game) {
      some(renamed) => joined.push(renamed)
      none => problems.push(Problem { line: game.line, mistake: :joined_players })
    }
  }

  joined
}

// Moves past the record that starts here, even if it's wrong. A blank line or a note has no game.
fn read_record(lines: [Str], edit at: Int, edit context: Context) -> Game? {
  claim at > old at
  claim if succeeds and result is some(game) { game.line == old at + 1 }

  (text, is_sequel) = (lines[at], context.sequel == at)
  at += 1
  if text.is_empty() or is_skipped(text, :between_games) { return none }
  dated = cut_date(text) else {
    if is_sequel and not begins_pgn(text, lines[at..]) and is_only_an_end(text) {
      fail Mistake.loose_end
    }

    return read_game(text, lines, edit at, edit context)
  }

  if dated.is_alone() { fail Mistake.lone_date }
  var game = read_game(dated.rest, lines, edit at, edit context)
  game.date_if_undated(dated.date else fail Mistake.impossible_date)
  game
}

// Reads the game that begins with this text, which is from the line before `at`.
fn read_game(text: Str, lines: [Str], edit at: Int, edit context: Context) -> Game {
  claim at >= old at
  claim if succeeds { result.line == old at }

  line = at
  strays = if context.strays?.line == line { context.strays.take() } else { none }
  if begins_pgn(text, lines[at..]) {
    record = read_pgn(text, lines, edit at, strays, edit context.commented_out)
    if record.movetext.breaks_off() { context.sequel = next_line(lines, at, :in_pgn) }
    context.strays = strays_of(record, lines, at)
    return game_in(record, line, strays)
  }

  game = read_line(text, line) catch mistake {
    if breaks_off(text, mistake) { context.sequel = next_line(lines, at, :between_games) }
    fail mistake
  }

  if strays is not none and game.first is none { fail Mistake.stray_tags }
  game
}

fn next_line(lines: [Str], from: Int, place: Place) -> Int? {
  from + (try lines[from..].find_where(text => not text.is_empty() and not is_skipped(text, place)))
}

// A side is chosen by its exact name, so a second spelling would hide some of a player's games.
pub spec fn has_one_spelling_each(games: [Game]) -> Bool {
  every one in games {
    every other in games {
      are_spelled_alike(one.first, other.first)
        and are_spelled_alike(one.first, other.second)
        and are_spelled_alike(one.second, other.second)
    }
  }
}

spec fn are_spelled_alike(one: Text?, other: Text?) -> Bool {
  if are_one_player(one, other) { one == other }
}

// The same game between the same players, however they're spelled.
spec fn is_respelled(game: Game, written: Game) -> Bool {
  (game.first == written.first or are_one_player(game.first, written.first))
    and (game.second == written.second or are_one_player(game.second, written.second))
    and differs_only_in_names(game, written)
}

spec fn is_listed(name: Text?, spellings: Map<Text, Text>) -> Bool {
  if key_of(name) is some(key) { spellings.get(key) == name }
}

// "ada" and "Ada" are one player, who keeps the spelling that came first.
fn unify_names(edit games: List<Game>) {
  claim has_one_spelling_each(games)
  claim games.size == old games.size
  claim every at, game in games { is_respelled(game, (old games)[at]) }

  var spellings = Map<Text, Text>()
  for at, edit game in games {
    invariant every key, spelling in spellings { key_of(spelling) == key }
    invariant every done in 0..at {
      is_listed(games[done].first, spellings) and is_listed(games[done].second, spellings)
    }

    invariant every done in 0..at { is_respelled(games[done], (old games)[done]) }

    first = usual_spelling(edit spellings, game.first)
    second = usual_spelling(edit spellings, game.second)
    game.rename(first, second)
  }
}

fn usual_spelling(edit spellings: Map<Text, Text>, name: Text?) -> Text? {
  written = try name
  spellings.get_or_insert(unicode.name_key(written), written)
}
