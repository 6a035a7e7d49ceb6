// A recorded game, and how it looks from one player's side of the board.
import json { Json }
import unicode

pub type Seat = first | second
pub type Outcome = win | draw | loss

// The moves are shared, since one game passes through many chambers.
pub type Moves = Frozen<List<Text>>

pub type Game {
  pub readonly line: Int,  // Where the game starts in the text that it was read from.
  pub readonly first: Text?,
  pub readonly second: Text?,
  pub readonly moves: Moves,
  pub readonly winner: Seat?,  // A draw has none.
  // A record such as "e4 e5 win" says how its writer did, but not whether they moved first.
  pub readonly is_order_known: Bool,
}
  // Nobody is on both sides, or one game would be both their win and their loss.
  claim not are_one_player(@first, @second)

// "ada" and "Ada" are one player, but two who have no names aren't.
pub spec fn are_one_player(one: Text?, other: Text?) -> Bool {
  (one is not none and one == other) or (key_of(one) is some(key) and key_of(other) == key)
}

// The `returns` is only there because a proof can't rule out a name that fills the memory.
pub spec fn key_of(name: Text?) -> Text? {
  if name is some(text) and unicode.name_key(text) returns _ {
    unicode.name_key(text)
  } else {
    none
  }
}

// Whose games to look at. A player with no seat is followed whichever seat they took.
pub type Side = player(name: Text, seat: Seat?) | anyone(Seat)

Seat is Json
Side is Json

// A game as one of its players lived it.
pub data Play { line: Int, opponent: Text?, moves: Moves, outcome: Outcome }

pub fn Seat.other(self) -> Seat {
  if self == :first { :second } else { :first }
}

pub fn Side.player_name(self) -> Text? {
  if self is :player(name, _) { name } else { none }
}

pub fn Side.seat(self) -> Seat? {
  match self {
    :player(_, seat) => seat
    :anyone(seat) => seat
  }
}

pub fn Side.has_games(self, games: [Game]) -> Bool {
  games.any(game => game.seat_of(self) is not none)
}

pub fn Game.new(
  line: Int,
  take first: Text?,
  take second: Text?,
  take moves: Moves,
  winner: Seat?,
  is_order_known: Bool = true,
) -> Game {
  proved require not are_one_player(first, second)

  Game { line, first, second, moves, winner, is_order_known }
}

pub fn Game.rename(edit self, take first: Text?, take second: Text?) {
  proved require not are_one_player(first, second)

  @first = first
  @second = second
}

pub fn Game.player_in(self, seat: Seat) -> Text? {
  if seat == :first { @first } else { @second }
}

// Returns none if this isn't one of the side's games.
pub fn Game.seat_of(self, side: Side) -> Seat? {
  match side {
    :anyone(seat) => if @is_order_known { seat } else { none }
    :player(name, some(seat)) => if @is_order_known and @player_in(seat) == name {
      seat
    } else {
      none
    }
    :player(name, none) => if @first == name {
      :first
    } else if @second == name {
      :second
    } else {
      none
    }
  }
}

pub fn Game.seen_from(self, seat: Seat) -> Play {
  claim (result.outcome == :win) == (@winner == seat)
  claim (result.outcome == :draw) == (@winner is none)
  claim result.moves == @moves and result.line == @line

  outcome: Outcome = match @winner {
    none => :draw
    some(winner) => if winner == seat { :win } else { :loss }
  }

  Play { line: @line, opponent: @player_in(seat.other()), moves: @moves, outcome }
}

pub fn Game.play_for(self, side: Side) -> Play? { @seen_from(try @seat_of(side)) }

// Every result on the page comes through here.
pub fn plays_for(games: [Game], side: Side) -> List<Play> {
  claim result.size == games.count(game => game.seat_of(side) is not none)
  claim every play in result {
    any game in games { game.play_for(side) == play }
  }

  games.filter_map(game => game.play_for(side))
}

// A player is shown every game of theirs and nobody else's, and is credited with a win just when
// the record names them as its winner.
pub proof fn results_are_the_players_own(game: Game, name: Text) {
  spec play = game.play_for(:player(name, none))
  spec has_won = (game.winner == :first and game.first == name)
    or (game.winner == :second and game.second == name)
  claim (play is not none) == (game.first == name or game.second == name)
  claim (play?.outcome == :win) == has_won
  claim if play is some(seen) { (seen.outcome == :draw) == (game.winner is none) }
}

// Choosing a seat leaves games out, but never changes a result.
pub proof fn a_seat_only_narrows(game: Game, name: Text, seat: Seat) {
  spec play = game.play_for(:player(name, seat))
  claim (play is not none) == (game.is_order_known and game.player_in(seat) == name)
  claim if play is not none { play == game.play_for(:player(name, none)) }
}

// One side's win is always the other's loss.
pub proof fn sides_mirror_each_other(game: Game) {
  require game.is_order_known

  spec first = game.play_for(:anyone(:first))?.outcome
  spec second = game.play_for(:anyone(:second))?.outcome
  claim (first == :win) == (game.winner == :first)
  claim (first == :win) == (second == :loss) and (first == :loss) == (second == :win)
  claim (first == :draw) == (second == :draw)
}

// Everyone who is named in the games, with how many they played, the busiest first.
pub fn players(games: [Game]) -> List<(Text, Int)> {
  var counts = Map<Text, Int>()
  for game in games {
    for seat in Seat.all {
      if game.player_in(seat) is some(name) { counts.get_or_insert(name, 0) += 1 }
    }
  }

  counts.map((name, count) => (name, count)).sorted_by(((_, count)) => -count)
}
