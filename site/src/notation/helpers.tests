import ./reading { read_games }

// Gives each game as "first/second: move|move > winner", after its date if it has one, and then
// each problem.
pub fn summary(text: Str) -> List<Text> {
  reading = read_games(text)
  reading.games.map(game => {
    date = if game.date is some(day) { "{day} " } else { "" }
    names = "{game.first else "?"}/{game.second else "?"}"
    "{date}{names}: {game.moves.join("|")} > {game.winner?.name else "draw"}"
  }) + reading.problems.map(problem => "line {problem.line}: {problem.mistake.name}")
}

pub fn lines(each_line: [Text]) -> Text { each_line.join("\n") }
