// The games that are open, whose side they're seen from, and how they're narrowed. Each change
// is saved as it's made, through saving.stet.
import time { Date }
import ./notation/reading { read_games }
import ./rules/aliases { Aliases }
import ./rules/branches
import ./rules/games { Seat, Side, players, plays_for }
import ./rules/narrowing { Narrowing }
import ./rules/sides { as_shown, settle, side_of, successor }
import ./samples/samples
import ./saving { save_viewpoint }
import ./viewpoint { Collection, Viewpoint }

pub live has_own_games = not saving.own_text.is_blank()

pub live collection = if saving.viewpoint.collection == :own and not @has_own_games {
  Collection.chess
} else {
  saving.viewpoint.collection
}

pub live reading = match @collection {
  :chess => read_games(samples.chess())
  :village => read_games(samples.village())
  :own => read_games(saving.own_text)
}

pub live roster = players(@reading.games)

// The sample that stands in for removed games has a regular of its own, and isn't narrowed.
live wanted = if saving.viewpoint.collection == @collection {
  saving.viewpoint
} else {
  Viewpoint { collection: @collection, side: none }
}

pub live side = settle(@wanted.side.map(asked => as_shown(asked, @reading.aliases)), @reading.games)
pub live narrowed = @wanted.narrowing.as_shown(@reading.aliases)
pub live compared_at = @wanted.compared_at
pub live can_clear = @narrowed != Narrowing {} or @compared_at is not none
pub live matches = @narrowed.matches(@reading.games, @side)
pub live trunk = branches.trunk(plays_for(@matches, @side))

// Moving first is often an advantage, which can make a move look better than it is.
pub live mixes_seats = @side.seat() is none
  and Seat.all.all(seat => side_of(@side.player_name(), seat).has_games(@matches))

pub fn open(collection: Collection) { save_viewpoint(Viewpoint { collection, side: none }) }

// Someone who edits their games keeps the side that they were looking from, even if it was chosen
// for them. Undo doesn't call this, so the side that was asked for comes back with its games.
pub fn hold_side() {
  if @collection == :own { take_side(copy @side) }
}

// Saves these as your games, and shows them.
pub fn replace_own_games(text: Str) {
  before = copy @reading.aliases
  if saving.viewpoint.collection != :own { open(:own) }
  saving.save_games(text)
  follow_player(before)
}

// If the chosen player's games are now under another of the names that they had, the side follows.
fn follow_player(before: Aliases) {
  asked = @wanted.side else return
  if successor(asked, before, @reading.aliases, @reading.games) is some(side) {
    save_viewpoint(Viewpoint { ..@wanted, side })
  }
}

// The narrowing and the day to compare at outlast a change of seat, but not of player.
pub fn take_side(side: Side) {
  if side.player_name() == @side.player_name() {
    save_viewpoint(Viewpoint { ..@wanted, side })
  } else {
    save_viewpoint(Viewpoint { collection: @collection, side })
  }
}

pub fn narrow(next: Narrowing) { save_viewpoint(Viewpoint { ..@wanted, narrowing: next }) }
pub fn compare_at(day: Date?) { save_viewpoint(Viewpoint { ..@wanted, compared_at: day }) }

pub fn clear() {
  save_viewpoint(Viewpoint { collection: @collection, side: @wanted.side })
}
