// Choosing whose side to take.
import ./games { Game, Seat, Side, players }

// With no name, a side has to have a seat, or each game would be both won and lost.
pub fn side_of(name: Text?, seat: Seat?) -> Side {
  if name is some(player) { :player(player, seat) } else { :anyone(seat else :first) }
}

// Keeps the side that was asked for if it has games, and otherwise finds one that does.
pub fn settle(wanted: Side?, games: [Game]) -> Side {
  if wanted is some(side) {
    if side.has_games(games) { return side }
    either_seat = side_of(side.player_name(), none)
    if either_seat.has_games(games) { return either_seat }
  }

  // A few names among many nameless games don't make a regular.
  nameless = games.count(game => game.first is none and game.second is none)
  match players(games).first() {
    some((name, count)) if count >= nameless => :player(name, none)
    else => :anyone(:first)
  }
}
