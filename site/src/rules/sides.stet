// Choosing whose side to take.
import unicode
import ./aliases { Aliases }
import ./games { Game, Seat, Side, are_one_player, played_in, players }

// With no name, a side has to have a seat, or each game would be both won and lost.
pub fn side_of(name: Text?, seat: Seat?) -> Side {
  if name is some(player) { :player(player, seat) } else { :anyone(seat else :first) }
}

// Keeps the side that was asked for if it has games, and otherwise finds one that does.
pub fn settle(wanted: Side?, games: [Game]) -> Side {
  claim if wanted is some(side) and any game in games { played_in(side, game) } { result == side }

  // Someone who has any games is never shown another player's results in place of their own.
  claim if wanted is some(:player(name, _))
      and any game in games { game.first == name or game.second == name } {
    result is :player(shown, _) and shown == name and any game in games { played_in(result, game) }
  }

  // That holds even if their name is now in another case.
  claim if wanted is some(:player(name, _)) and any game in games {
    are_one_player(game.first, name) or are_one_player(game.second, name)
  } {
    result is :player(shown, _)
      and are_one_player(shown, name)
      and any game in games { played_in(result, game) }
  }

  if wanted is some(side) {
    name = side.player_name().map(wanted_name => spelling_in(games, wanted_name))
    same_seat = side_of(name, side.seat())
    if same_seat.has_games(games) { return same_seat }
    either_seat = side_of(name, none)
    if either_seat.has_games(games) { return either_seat }
  }

  // A few names among many nameless games don't make a regular.
  nameless = games.count(game => game.first is none and game.second is none)
  match players(games).first() {
    some((name, count)) if count >= nameless => :player(name, none)
    else => :anyone(:first)
  }
}

// A player who was chosen by one of their names is still chosen once it's joined to others.
pub fn as_shown(side: Side, aliases: Aliases) -> Side {
  if side is :player(name, seat) { :player(aliases.shown_as(name), seat) } else { side }
}

// If an edit has left the side's name with no games, this is the side under the busiest of the
// names that were joined to it before.
pub fn successor(side: Side, before: Aliases, after: Aliases, games: [Game]) -> Side? {
  name = try side.player_name()
  former = before.joined_to(name)
  if former.is_empty() { return none }
  counts = Map.of(players(games), ((player, count)) => (unicode.name_key(player), count))
  if counts.has(unicode.name_key(after.shown_as(name))) { return none }
  playing = former.filter_map(one => (one, try counts.get(unicode.name_key(after.shown_as(one)))))
  :player((try playing.max_by(((_, count)) => count)).0, side.seat())
}

// Editing the games can change which spelling of a name comes first, and so which one they use.
fn spelling_in(games: [Game], name: Text) -> Text {
  if Side.player(name, none).has_games(games) { return name }
  key = unicode.name_key(name)
  for (spelling, _) in players(games) {
    if unicode.name_key(spelling) == key { return spelling }
  }

  name
}
