import ./helpers { Sketch, sketched, trunk_of }
import ./pearl_search { pearls_in }

const five_games = Standard { enough: 5, gap: 25 }

fn found(branch: Branch, standard: Standard) -> List<Text> {
  pearls_in(branch, standard)
    .map(pearl => "{pearl.better.sequence.join(" ")} > {pearl.worse.move()}")
}

test "both moves need enough games, and exactly enough will do" {
  expect found(trunk_of([("a", 5, 0, 0), ("b", 0, 0, 5)]), five_games) == ["a > b"]
  expect found(trunk_of([("a", 4, 0, 0), ("b", 0, 0, 90)]), five_games).is_empty()
  expect found(trunk_of([("a", 90, 0, 0), ("b", 0, 0, 4)]), five_games).is_empty()
}

test "the gap is measured before any rounding" {
  // 75% against 50% is exactly 25 points. 74.6% is shown as 75%, but falls short.
  expect found(trunk_of([("a", 6, 0, 2), ("b", 0, 5, 0)]), five_games) == ["a > b"]
  expect found(trunk_of([("a", 97, 0, 33), ("b", 0, 5, 0)]), five_games).is_empty()
}

test "games that end at the fork aren't a move to compare" {
  expect found(trunk_of([("a", 0, 0, 9), ("a b", 9, 0, 0)]), five_games).is_empty()
}

test "a fork's pearl is for its widest well-tested pair" {
  rows = [("a", 5, 0, 5), ("b", 4, 0, 1), ("c", 1, 0, 4), ("d", 3, 0, 0)]
  expect found(trunk_of(rows), five_games) == ["b > c"]
}

test "of moves with equal scores, a pearl takes the more played" {
  rows = [("a", 4, 0, 1), ("b", 6, 4, 0), ("c", 1, 0, 4), ("d", 3, 0, 12)]
  expect found(trunk_of(rows), five_games) == ["b > d"]
}

test "of moves with equal scores and games, a pearl takes the first by name" {
  rows = [("d", 0, 2, 3), ("c", 1, 0, 4), ("b", 4, 0, 1), ("a", 3, 2, 0)]
  expect found(trunk_of(rows), five_games) == ["a > c"]
  expect found(trunk_of(rows.reversed()), five_games) == ["a > c"]
}

test "moves that all score the same have no pearl" {
  expect found(trunk_of([("a", 3, 0, 3), ("b", 0, 9, 0)]), Standard { enough: 2, gap: 5 })
    .is_empty()
}

test "deep pearls are found, and the widest comes first" {
  rows = [("a x y", 5, 0, 0), ("a x z", 0, 0, 5), ("b", 1, 0, 5)]
  expect found(trunk_of(rows), five_games) == ["a x y > z", "a > b"]
}

test "of pearls with equal gaps, the one with more games comes first" {
  // Both gaps are 50 points, though in floats 0.7 - 0.2 is less than 1.0 - 0.5.
  rows = [("a x", 5, 0, 0), ("a y", 0, 5, 0), ("b x", 7, 0, 3), ("b y", 2, 0, 8)]
  expect found(trunk_of(rows), Standard { enough: 5, gap: 40 }) == ["b x > y", "a x > y"]
}

test "pearls with equal gaps and games are in order of their better moves" {
  rows = [("b x", 5, 0, 0), ("b y", 0, 0, 5), ("a y", 5, 0, 0), ("a z", 0, 0, 5)]
  expect found(trunk_of(rows), five_games) == ["a y > z", "b x > y"]
}

test "gaps are put in order before any rounding, however many games they have" {
  rows = [
    ("a x", 20_000, 0, 10_000), ("a y", 0, 0, 30_000), ("b x", 20_001, 0, 10_000), ("b y", 0, 0, 5),
  ]
  expect found(trunk_of(rows), Standard { enough: 5, gap: 50 }) == ["b x > y", "a x > y"]
}

test "pearls for the same move at two forks have different ids" {
  rows = [("a x", 5, 0, 0), ("a y", 0, 0, 5), ("b x", 5, 0, 0), ("b y", 0, 0, 5)]
  expect Set.of(pearls_in(trunk_of(rows), five_games).map(pearl => pearl.id())).size == 2
}

// The plain way to find the forks that have a pearl, straight from the games.
fn plain_forks(plays: [Play], standard: Standard) -> List<Text> {
  var forks = Set<Text>()
  for play in plays {
    for depth in 0..play.moves.size {
      var scores = List<F64>()
      for move in ["a", "b", "c"] {
        sequence = play.moves[..depth].list() + [Text(move)]
        games = plays.filter(other => other.moves.starts_with(sequence))
        points = games.sum(game => match game.outcome {
          :win => 100.0
          :draw => 50.0
          :loss => 0.0
        })

        if games.size >= standard.enough { scores.push(points / F64(games.size)) }
      }

      if scores.any(high => scores.any(low => high - low > F64(standard.gap) - 0.000001)) {
        forks.add(play.moves[..depth].join(" "))
      }
    }
  }

  forks.keys().sorted()
}

test "no pearl is missed" (sketches: List<Sketch>, gap: Gap) {
  (trunk, standard) = (sketched(sketches), Standard { enough: 2, gap })
  forks = pearls_in(trunk, standard).map(pearl => pearl.fork().join(" "))
  expect forks.sorted() == plain_forks(trunk.plays, standard)
}
