// What the browser stores, and when a failed save is tried again.
//
//   Key             Holds                                    Is tried again with the tab's next
//   "playhouse"     the place in the play, and the endings   move, preference or new ending
//   "prompt-book"   the notes                                decision, or recall of a save's notes
//   "muted"         a preference                             move or preference
//   "forecasts"     a preference                             move or preference
//
// A move is a moral, a next night, or sending the audience home. A slot that has failed to save
// keeps its change, and includes it in its next save. So each function here retries its own key
// just by writing it, and calls a `retry_` function only for the others.
//
// The keys are apart so that saving one can't get in the way of saving another, in any tab. Nor can
// a tab that was opened before there was a prompt book drop the notes.
import storage
import ./notes { Notes }
import ./performance { Bookmark, Performance }
import ./save { Behind, Saved }
import ./script/ending { Ending }
import ./show { Show }

live save_slot = storage.slot("playhouse", Saved())
live notes_slot = storage.slot("prompt-book", Notes())
live muted = preference("muted", @save_slot.value.legacy_is_muted)
live forecasts = preference("forecasts", @save_slot.value.legacy_shows_forecasts)

pub live place = @save_slot.value.bookmark()
pub live endings_seen = @save_slot.value.endings
pub live notes_taken = @notes_slot.value
pub live is_muted = @muted.value
pub live shows_forecasts = @forecasts.value

// Saves a moral or a next night. If the tab is behind, this fails, and `place` is where to catch
// up. While storage is blocked or full, the slot holds this tab's own moves, so it plays on alone.
pub fn carry_on(from: Show, next: Performance) {
  @save_slot.change(it => it.carry_on(from, next)) catch Behind {} {
    recall_notes(@place)
    fail Behind {}
  }

  retry_preferences()
}

pub fn send_home() {
  erased = @save_slot.change(it => {
    last_place = it.bookmark()
    it.send_home()
    last_place
  })

  retry_preferences()
  recall_notes(erased)
}

pub fn add_ending(ending: Ending) {
  if not @endings_seen.has(ending) { @save_slot.change(it => it.add_ending(ending)) }
}

pub fn note_decision(show: Show) { @notes_slot.change(it => it.watch(show)) }

task recall_on_opening { recall_notes(@place) }

// A save's morals may have been sung before there was a prompt book, or in a tab that still has
// none. So their scenes are noted whenever this tab meets a save that it may not have played: as it
// opens, as it catches up, and as it erases one.
fn recall_notes(place: Bookmark) {
  if not place.lessons.is_empty() { @notes_slot.change(it => it.recall(place.lessons)) }
}

pub fn toggle_sound() {
  retry_save()
  retry_preferences()
  @muted.set(not @is_muted)
}

pub fn set_forecasts(is_on: Bool) {
  retry_save()
  retry_preferences()
  @forecasts.set(is_on)
}

fn retry_save() {
  // An empty change writes what the slot already holds. Unlike `set`, it never replaces what
  // another tab has saved meanwhile.
  if @save_slot.has_failed {
    @save_slot.change(_ => {})
  }
}

// This comes after the save, so that the night has the first claim on any room.
fn retry_preferences() {
  @muted.retry()
  @forecasts.retry()
}

// A yes or a no under a key of its own. It's `default` until something readable is stored there.
helper preference(key: Str, default: Bool) {
  live kept = storage.slot(key, false)

  // A slot that has failed to save stops hearing other tabs, so this one listens for it.
  live heard = storage.slot(key, false, on.outside_change: take_newer())

  pub live value = @kept.found else default

  pub fn set(is_on: Bool) { @kept.set(is_on) }

  pub fn retry() {
    if @kept.has_failed { @kept.set(@kept.value) }
  }

  // What another tab has set since wins over what this one had no room for.
  fn take_newer() {
    if @kept.has_failed and @heard.found is some(newer) { @kept.set(newer) }
  }
}
