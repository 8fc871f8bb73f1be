// All that the page knows, and the moves that change it.
import storage
import widgets/dialog
import ./choices { choice }
import ./notes { Notes }
import ./performance { Bookmark }
import ./refrain { Refrain }
import ./save { Behind, Saved }
import ./show { Show }

live saved = storage.slot("playhouse", Saved())

// The notes have a slot of their own. So taking one never writes the place in the play, and a tab
// that was opened before there was a prompt book can't drop them.
live saved_notes = storage.slot("prompt-book", Notes())

live muted = choice("muted", @saved.value.is_muted)
live forecasts = choice("forecasts", @saved.value.shows_forecasts)

pub var show = Show(@saved.value.bookmark())
pub live endings_seen = @saved.value.endings
pub live is_muted = @muted.value
pub live shows_forecasts = @forecasts.value
pub live notes_taken = @saved_notes.value

// Whether there's anyone to send home, in this tab or in the save.
pub live has_audience =
  not (@show.night.audience.lessons.is_empty() and @saved.value.bookmark().lessons.is_empty())

// This tab has been sent back to the lobby, because it was behind another.
pub var has_caught_up = false

// A leaflet is a short dialog that's only for reading.
pub table Leaflet | label: Str | title: Str {
  endings         | "Endings"  | "Endings"
  help            | "Help"     | "How the audience works"
}

pub var leaflet: Leaflet? = none
pub var is_book_open = false

task note_the_save { recall(@show.night.bookmark()) }

// After a decision, the only way on is to choose a moral.
pub fn go_on() {
  if @show.beat == :decision { return Window.focus("songbook") }
  @show.advance()
  shown = @show
  if shown.beat == :decision { @saved_notes.change(it => it.watch(shown)) }

  // An old save may now lead to a finale that no moral has reached.
  if @show.beat == :finale
      and @show.night.ending() is some(ending)
      and not @endings_seen.has(ending) {
    @saved.change(it => it.add_ending(ending))
  }
}

pub fn sing(moral: Refrain) {
  if @show.beat != :decision { return }
  var next = copy @show
  next.sing(moral)
  move_to(next)
}

pub action ask_to_start_over() {
  skip if running

  detail = "The play starts again, for people who know none of your songs. You keep your endings and your prompt book."
  if await dialog.confirm("Send this audience home?", detail: detail, accept: "Send them home") {
    play_to_new_audience()
  }
}

pub fn play_to_new_audience() {
  @show = Show(Bookmark {})
  @show.advance()
  last_place = @saved.change(it => {
    place = it.bookmark()
    it.send_home()
    place
  })

  retry_choices()
  recall(last_place)
  Window.focus("go-on")
}

pub fn play_to_same_audience() {
  var next = copy @show
  next.play_again()
  move_to(next)
}

pub fn toggle_sound() {
  retry_saves()
  @muted.set(not @is_muted)
}

pub fn set_forecasts(is_on: Bool) {
  retry_saves()
  @forecasts.set(is_on)
}

pub fn open_leaflet(leaflet: Leaflet) { @leaflet = leaflet }

pub fn close_leaflet() { @leaflet = none }

pub fn open_book() {
  close_leaflet()
  @is_book_open = true
}

pub fn close_book() { @is_book_open = false }

// A save's morals may have been sung before there was a prompt book, or in a tab that still has
// none. So their scenes are noted whenever this tab takes them up, or erases them.
fn recall(place: Bookmark) {
  if not place.lessons.is_empty() { @saved_notes.change(it => it.recall(place.lessons)) }
}

// Makes a move and saves it. A tab that's behind drops it, and goes where a reload would take it.
// If storage is blocked or full, the slot holds this tab's own moves, so it plays on alone.
fn move_to(take next: Show) {
  from = @show
  Window.focus("go-on")
  @saved.change(it => it.carry_on(from, next.night)) catch Behind {} {
    @show = Show(@saved.value.bookmark())
    recall(@show.night.bookmark())
    @has_caught_up = true
    return
  }

  @show = next
  retry_choices()
}

// What there was no room for is saved with the tab's next move or choice. The night goes first, and
// never replaces what another tab has saved meanwhile.
fn retry_saves() {
  if @saved.has_failed {
    @saved.change(_ => {})
  }

  retry_choices()
}

fn retry_choices() {
  @muted.retry()
  @forecasts.retry()
}
