// The games that are open, whose side they're seen from, and how they're narrowed.
import json { Json }
import storage
import time { Date }
import widgets/toasts
import ./notation/reading { read_games }
import ./rules/branches
import ./rules/games { Seat, Side, players, plays_for }
import ./rules/narrowing { Narrowing }
import ./rules/sides { as_shown, settle, side_of, successor }
import ./samples/samples

pub table Collection | title: Str {
  chess              | "Sample: chess club"
  village            | "Sample: village game"
  own                | "My games"
}

data Viewpoint {
  collection: Collection = :chess,
  side: Side? = some(:player("Ada", :first)),
  narrowing: Narrowing = Narrowing {},
  compared_at: Date? = none,
}

Collection is Json
Viewpoint is Json

live viewpoint = storage.slot("viewpoint", Viewpoint {}, shows_notice: false)
live saved = storage.slot("games", "", shows_notice: false)
var saves_tried = 0

// Once a slot's own notice has been dismissed, it doesn't come back for the next failure.
task report_failed_saves {
  run while @saved.has_failed or @viewpoint.has_failed
  restart on @saves_tried

  news = "Your changes couldn't be saved on this device."
  _ = await toasts.show_with_button(news, "OK", kind: :error, duration: 0s)
}

pub live own_text = @saved.value
pub live is_unsaved = @saved.has_failed

pub live collection = if @viewpoint.value.collection == :own and @own_text.is_blank() {
  Collection.chess
} else {
  @viewpoint.value.collection
}

pub live reading = match @collection {
  :chess => read_games(samples.chess())
  :village => read_games(samples.village())
  :own => read_games(@own_text)
}

pub live roster = players(@reading.games)

// The sample that stands in for removed games has a regular of its own, and isn't narrowed.
live wanted = if @viewpoint.value.collection == @collection {
  @viewpoint.value
} else {
  Viewpoint { collection: @collection, side: none }
}

pub live side = settle(@wanted.side.map(asked => as_shown(asked, @reading.aliases)), @reading.games)
pub live narrowed = @wanted.narrowing.as_shown(@reading.aliases)
pub live compared_at = @wanted.compared_at
pub live can_clear = @narrowed != Narrowing {} or @compared_at is not none
pub live matches = @narrowed.matches(@reading.games, @side)
pub live trunk = branches.trunk(plays_for(@matches, @side))

// Moving first is often an advantage, which can make a move look better than it is.
pub live mixes_seats = @side.seat() is none
  and Seat.all.all(seat => side_of(@side.player_name(), seat).has_games(@matches))

// This isn't own_text after a save that didn't fit, or in a tab that slept through another's save.
pub fn stored_text() -> Text {
  json.try_decode<Text>(Storage.get(:local, "games") else "") else ""
}

pub fn open(collection: Collection) { @viewpoint.set(Viewpoint { collection, side: none }) }

// Someone who changes their games keeps the side that they were looking from, even if it was chosen
// for them.
pub fn keep(text: Str) {
  if @collection == :own { take_side(copy @side) }
  restore(text)
}

// The side that was asked for stays as it is, so it comes back with its games. But if those are now
// under another of the player's names, it follows them.
pub fn restore(text: Str) {
  before = copy @reading.aliases
  if @viewpoint.value.collection != :own { open(:own) }
  @saved.set(text)
  @saves_tried += 1

  // There may be room for it now, and until it's stored the notice would stay.
  if @viewpoint.has_failed { @viewpoint.set(copy @viewpoint.value) }
  asked = @wanted.side else return
  if successor(asked, before, @reading.aliases, @reading.games) is some(side) {
    @viewpoint.set(Viewpoint { ..@wanted, side })
  }
}

// The narrowing and the day to compare at outlast a change of seat, but not of player.
pub fn take_side(side: Side) {
  if side.player_name() == @side.player_name() {
    @viewpoint.set(Viewpoint { ..@wanted, side })
  } else {
    @viewpoint.set(Viewpoint { collection: @collection, side })
  }
}

pub fn narrow(next: Narrowing) { @viewpoint.set(Viewpoint { ..@wanted, narrowing: next }) }
pub fn compare_at(day: Date?) { @viewpoint.set(Viewpoint { ..@wanted, compared_at: day }) }

pub fn clear() {
  @viewpoint.set(Viewpoint { collection: @collection, side: @wanted.side })
}
