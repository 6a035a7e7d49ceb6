import ./branches { Branch }
import ./games { Outcome, Play }

pub fn moves(text: Str) -> List<Text> { text.words().list().map(word => Text(word)) }

// Each row is some moves, and how many times they were won, drawn and lost.
pub fn trunk_of(rows: [(Str, Int, Int, Int)]) -> Branch {
  var plays = List<Play>()
  for (text, wins, draws, losses) in rows {
    for (outcome, count) in [(Outcome.win, wins), (Outcome.draw, draws), (Outcome.loss, losses)] {
      for _ in 0..count {
        plays.push(Play { line: 1, opponent: none, moves: Frozen.of(moves(text)), outcome })
      }
    }
  }

  branches.trunk(plays)
}

// With so few moves to choose from, generated games often share their beginnings.
pub type Move = a | b | c
pub data Sketch { moves: List<Move>, outcome: Outcome }

pub fn sketched(sketches: [Sketch]) -> Branch {
  branches.trunk(sketches.map(sketch => Play {
    line: 1,
    opponent: none,
    moves: Frozen.of(sketch.moves.first_items(5).map(move => Text(move.name))),
    outcome: sketch.outcome,
  }))
}
