// Keeps your games and your viewpoint in the browser, and says when they don't fit.
//
// A tab can't erase another's games unasked, since it remembers the stored games that it last saw.
// Whoever calls save_games asks may_replace_games first, which compares those with what's stored.
import json
import storage
import widgets/dialog
import widgets/toasts
import ./viewpoint { Viewpoint }

const games_key = "games"

live games_slot = storage.slot(games_key, "", shows_notice: false)
live viewpoint_slot = storage.slot("viewpoint", Viewpoint {}, shows_notice: false)
var saves_tried = 0

// The stored games that this tab last saved, or began an edit from. Any others are another tab's.
var last_seen = ""

// After a save that didn't fit, these are what this tab tried to save.
pub live own_text = @games_slot.value
pub live viewpoint = @viewpoint_slot.value
pub live has_unsaved_games = @games_slot.has_failed

// Once a slot's own notice has been dismissed, it doesn't come back for the next failure.
task report_failed_saves {
  run while @games_slot.has_failed or @viewpoint_slot.has_failed
  restart on @saves_tried

  news = "Your changes couldn't be saved on this device."
  _ = await toasts.show_with_button(news, "OK", kind: :error, duration: 0s)
}

pub fn save_viewpoint(next: Viewpoint) { @viewpoint_slot.set(next) }

// Gives the text for an edit to begin from.
pub fn begin_edit() -> Text {
  see_own_text()
  @own_text
}

pub fn may_replace_games() -> Bool {
  if stored_text() == @last_seen { return true }
  await dialog.confirm(
    "Replace the games from another tab?",
    detail: "Your games were changed there after you began this.",
    accept: "Replace them",
    is_destructive: true,
  )
}

pub fn save_games(text: Str) {
  @games_slot.set(text)
  @saves_tried += 1
  see_own_text()

  // There may be room for it now, and until it's stored the notice would stay.
  if @viewpoint_slot.has_failed { save_viewpoint(copy @viewpoint) }
}

// Games that didn't fit say nothing of what's stored.
fn see_own_text() {
  if not @has_unsaved_games { @last_seen = @own_text }
}

// The slot can't give this. It has other games after a save that didn't fit, or in a tab that slept
// through another's save.
fn stored_text() -> Text {
  json.try_decode<Text>(Storage.get(:local, games_key) else "") else ""
}
