// When two records are one game, as they are where two exports overlap.
import ./games { Game, key_of }

// Two short games can really be alike, so it takes a full date to tell that they're the same.
pub spec fn is_same_game(one: Game, other: Game) -> Bool {
  one.occasion is not none and one.occasion == other.occasion and are_alike(one, other)
}

spec fn are_alike(one: Game, other: Game) -> Bool {
  key_of(one.first) == key_of(other.first)
    and key_of(one.second) == key_of(other.second)
    and one.moves == other.moves
    and one.winner == other.winner
}

pub spec fn has_no_copies(games: [Game]) -> Bool {
  every later in 0..games.size {
    every earlier in 0..later { not is_same_game(games[earlier], games[later]) }
  }
}
