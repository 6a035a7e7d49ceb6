import ./helpers { Move, Sketch, moves, sketched, trunk_of }

fn openings() -> Branch {
  trunk_of([("d4 d5", 0, 2, 0), ("e4", 0, 0, 1), ("e4 e5 Nf3", 2, 1, 0), ("e4 c5", 0, 0, 2)])
}

fn spans(chambers: [Chamber]) -> List<Text> {
  chambers.map(it => "{it.move()} {it.start}..{it.start + it.tally.games()}")
}

test "chambers lie side by side within their parent, and leave room for the games that end" {
  shell = grow(openings(), [], 6)
  expect spans(shell.chambers)
    == ["e4 0..6", "e5 0..3", "Nf3 0..3", "c5 3..5", "d4 6..8", "d5 6..8"]
  expect shell.rings() == 3
}

test "a chamber keeps its place when it becomes the heart" {
  shell = grow(openings(), moves("d4 Nf6"), 6)
  expect spans(shell.trail) == ["Start 0..8"]
  expect spans([shell.heart]) == ["d4 6..8"] and spans(shell.chambers) == ["d5 6..8"]
}

test "a sliver isn't drawn, but is still counted" {
  expect spans(grow(trunk_of([("a", 399, 0, 0), ("b", 1, 0, 0)]), [], 6).chambers)
    == ["a 0..399", "b 399..400"]
  shell = grow(trunk_of([("a", 400, 0, 0), ("b", 1, 0, 0)]), [], 6)
  expect spans(shell.chambers) == ["a 0..400"] and shell.heart.tally.games() == 401
}

test "each beginning in reach has one chamber, and none overlap" (
  sketches: List<Sketch>,
  path: List<Move>,
) {
  trunk = sketched(sketches.first_items(thinnest))
  shell = grow(trunk, path.first_items(1).map(move => Text(move.name)), 3)
  depth = shell.heart.sequence.size
  var expected = Set<Text>()
  for play in trunk.plays {
    if not play.moves.starts_with(shell.heart.sequence) { continue }
    for size in depth + 1..=min(depth + 3, play.moves.size) {
      expected.add(play.moves[..size].join("\n"))
    }
  }

  expect shell.chambers.map(chamber => chamber.id()).sorted() == expected.keys().sorted()
  for outer in shell.chambers {
    for inner in [shell.heart] + shell.chambers {
      (outer_end, inner_end) =
        (outer.start + outer.tally.games(), inner.start + inner.tally.games())
      if outer.sequence.starts_with(inner.sequence) {
        expect inner.start <= outer.start and outer_end <= inner_end
      } else if outer.sequence.size >= inner.sequence.size {
        expect outer_end <= inner.start or inner_end <= outer.start
      }
    }
  }
}
