// When two records are one game, as they are where two exports overlap.
import time { Date }
import unicode
import ./games { Game, Moves, Occasion, Seat, are_in_order, key_of }

// Two short games can really be alike, so it takes a full date to tell that they're the same.
spec fn is_same_game(one: Game, other: Game) -> Bool {
  one.occasion is not none and one.occasion == other.occasion and are_alike(one, other)
}

spec fn are_alike(one: Game, other: Game) -> Bool {
  key_of(one.first) == key_of(other.first)
    and key_of(one.second) == key_of(other.second)
    and one.moves == other.moves
    and one.winner == other.winner
}

pub spec fn has_no_copies(games: [Game]) -> Bool {
  every later in 0..games.size {
    every earlier in 0..later { not is_same_game(games[earlier], games[later]) }
  }
}

// Each game that isn't the same as an earlier one, in order.
spec fn first_copies(games: [Game]) -> [Game] {
  last = games.last() else return []
  earlier = games[..games.size - 1]
  is_copy = any game in earlier { is_same_game(game, last) }
  if is_copy { first_copies(earlier) } else { first_copies(earlier) + [last] }
}

data Likeness { first: Text?, second: Text?, moves: Moves, winner: Seat? }

spec fn describes(look: Likeness, game: Game) -> Bool {
  look.first == key_of(game.first)
    and look.second == key_of(game.second)
    and look.moves == game.moves
    and look.winner == game.winner
}

fn likeness(game: Game) -> Likeness {
  claim describes(result, game)

  Likeness {
    first: game.first.map(name => unicode.name_key(name)),
    second: game.second.map(name => unicode.name_key(name)),
    moves: game.moves,
    winner: game.winner,
  }
}

pub fn without_copies(games: [Game]) -> List<Game> {
  claim result == first_copies(games)
  claim has_no_copies(result)
  claim if are_in_order(games) { are_in_order(result) }

  // No game is lost: one is only skipped for a game with its players, moves and result.
  claim every game in games {
    result.has(game) or any other in result { is_same_game(other, game) }
  }

  var kept = List<Game>(), seen = Set<(Occasion, Likeness)>()
  for at, game in games {
    invariant kept == first_copies(games[..at]) and has_no_copies(kept)
    invariant every one in kept { games[..at].has(one) }
    invariant every done in games[..at] {
      kept.has(done) or any other in kept { is_same_game(other, done) }
    }

    invariant every identity: (Occasion, Likeness) {
      seen.has(identity)
        == any one in kept { one.occasion == identity.0 and describes(identity.1, one) }
    }

    if game.occasion is some(occasion) and not seen.add((occasion, likeness(game))) { continue }
    kept.push(game)
  }

  kept
}

// Every chamber, score and pearl comes from the games that are counted.
pub proof fn adding_copies_changes_nothing(games: [Game], added: [Game]) {
  require every again in added {
    any game in games { is_same_game(game, again) }
  }

  claim first_copies(games + added) == first_copies(games)

  if added.size > 0 {
    adding_copies_changes_nothing(games, added[..added.size - 1])
  }
}

// These may be copies too, but without PGN's tags there's no telling. A dated line can only be a
// copy of a game from the same day.
pub fn count_lookalikes(games: [Game]) -> Int {
  var count = 0, dates_seen = Map<Likeness, Set<Date?>>()
  for game in games {
    edit dates = dates_seen.get_or_insert(likeness(game), Set())
    is_alike = if game.date is none { not dates.is_empty() } else { dates.has(game.date) }
    if game.occasion is none and is_alike { count += 1 }
    _ = dates.add(game.date)
  }

  count
}
