// A recorded game, and how it looks from one player's side of the board.
import json { Json }
import time { Date }
import unicode

pub type Seat = first | second
pub type Outcome = win | draw | loss

// The moves are shared, since one game passes through many chambers.
pub type Moves = Frozen<List<Text>>

// When and where a game was played, as its PGN tags say. The date is a full one, as it was written.
pub data Occasion { date: Text, site: Text?, round: Text?, utc_time: Text?, end_time: Text? }

pub type Game {
  pub readonly line: Int,  // Where the game starts in the text that it was read from.
  pub readonly first: Text?,
  pub readonly second: Text?,
  pub readonly moves: Moves,
  pub readonly winner: Seat?,  // A draw has none.
  // A record such as "e4 e5 win" says how its writer did, but not whether they moved first.
  pub readonly is_order_known: Bool,
  pub readonly date: Date?,
  pub readonly occasion: Occasion?,
  // Only a PGN game has these.
  pub readonly variant: Text?,
  pub readonly time_control: Text?,
}
  // Nobody is on both sides, or one game would be both their win and their loss.
  claim not are_one_player(@first, @second)

// "ada" and "Ada" are one player, but two who have no names aren't.
pub spec fn are_one_player(one: Text?, other: Text?) -> Bool {
  (one is not none and one == other) or (key_of(one) is some(key) and key_of(other) == key)
}

// The `returns` is only there because a proof can't rule out a name that fills the memory.
pub spec fn key_of(name: Text?) -> Text? {
  if name is some(text) and unicode.name_key(text) returns _ {
    unicode.name_key(text)
  } else {
    none
  }
}

pub spec fn differs_only_in_names(game: Game, written: Game) -> Bool {
  game.line == written.line
    and game.moves == written.moves
    and game.winner == written.winner
    and game.is_order_known == written.is_order_known
    and game.date == written.date
    and game.occasion == written.occasion
    and game.variant == written.variant
    and game.time_control == written.time_control
}

pub spec fn are_in_order(games: [Game]) -> Bool {
  every later in 0..games.size {
    every earlier in 0..later { games[earlier].line < games[later].line }
  }
}

// Whose games to look at. A player with no seat is followed whichever seat they took.
pub type Side = player(name: Text, seat: Seat?) | anyone(Seat)

Seat is Json
Side is Json

// A game as one of its players lived it.
pub data Play { line: Int, opponent: Text?, moves: Moves, outcome: Outcome, date: Date? = none }

pub fn Seat.other(self) -> Seat {
  if self == :first { :second } else { :first }
}

pub fn Side.player_name(self) -> Text? {
  if self is :player(name, _) { name } else { none }
}

pub fn Side.seat(self) -> Seat? {
  match self {
    :player(_, seat) => seat
    :anyone(seat) => seat
  }
}

pub fn Side.has_games(self, games: [Game]) -> Bool {
  claim result == any game in games { played_in(self, game) }

  games.any(game => game.seat_of(self) is not none)
}

pub fn Game.new(
  line: Int,
  take first: Text?,
  take second: Text?,
  take moves: Moves,
  winner: Seat?,
  is_order_known: Bool = true,
  date: Date? = none,
  take occasion: Occasion? = none,
  take variant: Text? = none,
  take time_control: Text? = none,
) -> Game {
  proved require not are_one_player(first, second)

  Game { line, first, second, moves, winner, is_order_known, date, occasion, variant, time_control }
}

pub fn Game.rename(edit self, take first: Text?, take second: Text?) {
  proved require not are_one_player(first, second)

  @first = first
  @second = second
}

pub fn Game.date_if_undated(edit self, date: Date) { @date = @date else date }

pub fn Game.player_in(self, seat: Seat) -> Text? {
  if seat == :first { @first } else { @second }
}

// Returns none if this isn't one of the side's games.
pub fn Game.seat_of(self, side: Side) -> Seat? {
  match side {
    :anyone(seat) => if @is_order_known { seat } else { none }
    :player(name, some(seat)) => if @is_order_known and @player_in(seat) == name {
      seat
    } else {
      none
    }
    :player(name, none) => if @first == name {
      :first
    } else if @second == name {
      :second
    } else {
      none
    }
  }
}

pub fn Game.seen_from(self, seat: Seat) -> Play {
  claim (result.outcome == :win) == (@winner == seat)
  claim (result.outcome == :draw) == (@winner is none)
  claim result.moves == @moves and result.line == @line

  outcome: Outcome = match @winner {
    none => :draw
    some(winner) => if winner == seat { :win } else { :loss }
  }

  Play { line: @line, opponent: @player_in(seat.other()), moves: @moves, outcome, date: @date }
}

pub fn Game.play_for(self, side: Side) -> Play? {
  claim (result is not none) == played_in(side, self)
  claim if result is some(play) { is_as_lived(play, side, self) }

  @seen_from(try @seat_of(side))
}

// Whether the side sat in this seat. A side that names a seat only has games whose order is known.
pub spec fn sat_in(side: Side, game: Game, seat: Seat) -> Bool {
  sitter = if seat == :first { game.first } else { game.second }
  match side {
    :anyone(chosen) => chosen == seat and game.is_order_known
    :player(name, some(chosen)) => sitter == name and chosen == seat and game.is_order_known
    :player(name, none) => sitter == name
  }
}

pub spec fn played_in(side: Side, game: Game) -> Bool {
  sat_in(side, game, :first) or sat_in(side, game, :second)
}

pub spec fn is_as_lived(play: Play, side: Side, game: Game) -> Bool {
  play.line == game.line
    and play.moves == game.moves
    and play.date == game.date
    and play.opponent == (if sat_in(side, game, :first) { game.second } else { game.first })
    and (play.outcome == :win) == (game.winner is some(seat) and sat_in(side, game, seat))
    and (play.outcome == :draw) == (game.winner is none)
}

// Every result on the page comes through here.
pub fn plays_for(games: [Game], side: Side) -> List<Play> {
  // Each of the side's games is there once, in its order, and no other is.
  spec theirs = games.filter(game => played_in(side, game))
  claim result.size == theirs.size
  claim every at, play in result { is_as_lived(play, side, theirs[at]) }

  games.filter_map(game => game.play_for(side))
}

// A player is shown every game of theirs and nobody else's, and is credited with a win just when
// the record names them as its winner.
pub proof fn results_are_the_players_own(game: Game, name: Text) {
  spec play = game.play_for(:player(name, none))
  spec has_won = (game.winner == :first and game.first == name)
    or (game.winner == :second and game.second == name)
  claim (play is not none) == (game.first == name or game.second == name)
  claim (play?.outcome == :win) == has_won
  claim if play is some(seen) { (seen.outcome == :draw) == (game.winner is none) }
}

// Choosing a seat leaves games out, but never changes a result.
pub proof fn a_seat_only_narrows(game: Game, name: Text, seat: Seat) {
  spec play = game.play_for(:player(name, seat))
  claim (play is not none) == (game.is_order_known and game.player_in(seat) == name)
  claim if play is not none { play == game.play_for(:player(name, none)) }
}

// One side's win is always the other's loss.
pub proof fn sides_mirror_each_other(game: Game) {
  require game.is_order_known

  spec first = game.play_for(:anyone(:first))?.outcome
  spec second = game.play_for(:anyone(:second))?.outcome
  claim (first == :win) == (game.winner == :first)
  claim (first == :win) == (second == :loss) and (first == :loss) == (second == :win)
  claim (first == :draw) == (second == :draw)
}

// Everyone who is named in the games, with how many they played, the busiest first.
pub fn players(games: [Game]) -> List<(Text, Int)> {
  claim every (name, count) in result {
    count > 0 and count == games.count(game => played_in(:player(name, none), game))
  }

  claim every game in games {
    every seat: Seat {
      if game.player_in(seat) is some(name) {
        any entry in result { entry.0 == name }
      }
    }
  }

  claim every at in 1..result.size { result[at - 1].1 >= result[at].1 }

  var counts = Map<Text, Int>()
  for at, game in games {
    invariant every _, count in counts { count > 0 }
    invariant every name: Text {
      (counts.get(name) else 0) == games[..at].count(done => played_in(:player(name, none), done))
    }

    if game.first is some(name) { counts.get_or_insert(name, 0) += 1 }
    if game.second is some(name) { counts.get_or_insert(name, 0) += 1 }
  }

  counts.map((name, count) => (name, count)).sorted_by(((_, count)) => -count)
}
