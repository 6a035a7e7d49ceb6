// The games that are open, and whose side they're seen from.
import json { Json }
import storage
import ./notation/reading { read_games }
import ./rules/branches
import ./rules/games { Seat, Side, players, plays_for }
import ./rules/sides { settle, side_of }
import ./samples/samples

pub table Collection | title: Str {
  chess              | "Sample: chess club"
  village            | "Sample: village game"
  own                | "My games"
}

data Viewpoint { collection: Collection = :chess, side: Side? = some(:player("Ada", :first)) }

Collection is Json
Viewpoint is Json

live viewpoint = storage.slot("viewpoint", Viewpoint {})
live saved = storage.slot("games", "")

pub live own_text = @saved.value

pub live collection = if @viewpoint.value.collection == :own and @own_text.is_blank() {
  Collection.chess
} else {
  @viewpoint.value.collection
}

pub live reading = match @collection {
  :chess => read_games(samples.chess())
  :village => read_games(samples.village())
  :own => read_games(@own_text)
}

pub live roster = players(@reading.games)
pub live side = settle(@viewpoint.value.side, @reading.games)
pub live trunk = branches.trunk(plays_for(@reading.games, @side))

// Moving first is often an advantage, which can make a move look better than it is.
pub live mixes_seats = @side.seat() is none
  and Seat.all.all(seat => side_of(@side.player_name(), seat).has_games(@reading.games))

pub fn open(collection: Collection) { @viewpoint.set(Viewpoint { collection, side: none }) }

// Someone who adds to their games keeps the side that they were looking from.
pub fn keep(text: Str) {
  if @collection != :own { open(:own) }
  @saved.set(text)
}

pub fn take_side(side: Side) { @viewpoint.set(Viewpoint { collection: @collection, side }) }
