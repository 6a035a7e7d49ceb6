// Whole files of PGN. The tests of each part of a game are in pgn/.
import ./helpers { lines, summary }
import ./pgn/drawn { Drawn }
import ./reading { Problem, Reading, read_games }

test "each game of a PGN file is read back, or reported" (file: List<Drawn>) {
  var text = "", expected = Reading {}
  for drawn in file {
    line = text.count("\n") + 1
    text.add(drawn.text())
    first = drawn.white.known_as.map(name => Text(name))
    second = drawn.black.known_as.map(name => Text(name))
    if drawn.ending == :unfinished {
      expected.problems.push(Problem { line, mistake: :no_result })
    } else if first is not none and first == second {
      expected.problems.push(Problem { line, mistake: :same_names })
    } else {
      moves = drawn.moves.map(((move, _)) => Text(move.text))
      expected.games.push(
        Game(line, first, second, Frozen.of(moves), drawn.ending.winner, variant: "Standard")
      )
    }
  }

  expect read_games(text) == expected
}

const exports = lines([
  `[Event "Rated blitz game"]`,
  `[White "ada_l"]`,
  `[Black "Ben"]`,
  `[Result "1-0"]`,
  `[Variant "Standard"]`,
  `[Opening "Bishop's Opening: Boi Variation"]`,
  "",
  `1. e4 { [%eval 0.18] [%clk 0:03:00] } 1... e5 { [%clk 0:03:00] } 2. Bc4 Bc5 { C23 Bishop's Opening: Boi Variation } 3. Qh5 Nf6?? { (0.3 → Mate in 1) Checkmate is now unavoidable. } (3... Qe7 4. Nf3) 4. Qxf7# { White wins by checkmate. } 1-0`,
  "",
  "",
  `[Event "Live Chess"]`,
  `[White "Ben"]`,
  `[Black "Ada_L"]`,
  `[Result "0-1"]`,
  `[CurrentPosition "rnb1kbnr/pppp1ppp/8/4p3/6Pq/5P2/PPPPP2P/RNBQKBNR w KQkq -"]`,
  `[Termination "Ada_L won by checkmate"]`,
  "",
  `1. f3 {[%clk`,
  `0:02:59.9]}`,
  `1... e5 {[%clk 0:02:58.1]} 2.`,
  `g4 $4 2... Qh4# 0-1`,
])

test "games are read as chess sites export them" {
  expect summary(exports)
    == ["ada_l/Ben: e4|e5|Bc4|Bc5|Qh5|Nf6|Qxf7# > first", "Ben/ada_l: f3|e5|g4|Qh4# > second"]
}

test "an export that's damaged anywhere gives no empty move, and loses no game in silence" (
  at: u16,
  gone: u8,
  added: Text,
) {
  start = exports.first_bytes(Int(at) % exports.size)
  end = exports[exports.first_bytes(start.size + Int(gone) % 8).size..]
  reading = read_games(start + added + end)
  expect reading.games.all(game => not game.moves.has(""))
  expect reading.games.size >= 2 or not reading.problems.is_empty()
}
