// When two records are one game, as they are where two exports overlap.
import unicode
import ./games { Game, Moves, Occasion, Seat, key_of }

// Two short games can really be alike, so it takes a full date to tell that they're the same.
pub spec fn is_same_game(one: Game, other: Game) -> Bool {
  one.occasion is not none and one.occasion == other.occasion and are_alike(one, other)
}

spec fn are_alike(one: Game, other: Game) -> Bool {
  key_of(one.first) == key_of(other.first)
    and key_of(one.second) == key_of(other.second)
    and one.moves == other.moves
    and one.winner == other.winner
}

pub spec fn has_no_copies(games: [Game]) -> Bool {
  every later in 0..games.size {
    every earlier in 0..later { not is_same_game(games[earlier], games[later]) }
  }
}

// Each game that isn't the same as an earlier one, in order.
spec fn first_copies(games: [Game]) -> [Game] {
  last = games.last() else return []
  earlier = games[..games.size - 1]
  is_copy = any game in earlier { is_same_game(game, last) }
  if is_copy { first_copies(earlier) } else { first_copies(earlier) + [last] }
}

data Likeness { first: Text?, second: Text?, moves: Moves, winner: Seat? }

fn likeness(game: Game) -> Likeness {
  Likeness {
    first: game.first.map(name => unicode.name_key(name)),
    second: game.second.map(name => unicode.name_key(name)),
    moves: game.moves,
    winner: game.winner,
  }
}

pub fn without_copies(games: [Game]) -> List<Game> {
  claim result == first_copies(games)
  claim has_no_copies(result)

  var kept = List<Game>(), seen = Set<(Occasion, Likeness)>()
  for game in games {
    if game.occasion is some(occasion) and not seen.add((occasion, likeness(game))) { continue }
    kept.push(game)
  }

  kept
}

// These may be copies too, but without a full date there's no telling.
pub fn count_lookalikes(games: [Game]) -> Int {
  var count = 0, seen = Set<Likeness>()
  for game in games {
    is_new = seen.add(likeness(game))
    if game.occasion is none and not is_new { count += 1 }
  }

  count
}
