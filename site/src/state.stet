// Where this tab is in the play, which dialog is open, and the moves that change those.
import widgets/dialog
import ./performance { Bookmark }
import ./refrain { Refrain }
import ./save { Behind }
import ./show { Show }
import ./stored

pub var show = Show(stored.place)

// Whether there's anyone to send home, in this tab or in the save.
pub live has_audience =
  not (@show.night.audience.lessons.is_empty() and stored.place.lessons.is_empty())

// This tab has been sent back to the lobby, because it was behind another.
pub var has_caught_up = false

// A leaflet is a short dialog that's only for reading.
pub table Leaflet | label: Str | title: Str {
  endings         | "Endings"  | "Endings"
  help            | "Help"     | "How the audience works"
}

pub var leaflet: Leaflet? = none
pub var is_book_open = false

// After a decision, the only way on is to choose a moral.
pub fn go_on() {
  if @show.beat == :decision { return Window.focus("songbook") }
  @show.advance()
  if @show.beat == :decision { stored.note_decision(@show) }

  // An old save may now lead to a finale that no moral has reached.
  if @show.beat == :finale and @show.night.ending() is some(ending) { stored.add_ending(ending) }
}

pub fn sing(moral: Refrain) {
  if @show.beat != :decision { return }
  var next = copy @show
  next.sing(moral)
  move_to(next)
}

pub action ask_to_start_over() {
  skip if running

  detail = "The play starts again, for people who know none of your songs. You keep your endings and your prompt book."
  if await dialog.confirm("Send this audience home?", detail: detail, accept: "Send them home") {
    play_to_new_audience()
  }
}

pub fn play_to_new_audience() {
  @show = Show(Bookmark {})
  @show.advance()
  stored.send_home()
  Window.focus("go-on")
}

pub fn play_to_same_audience() {
  var next = copy @show
  next.play_again()
  move_to(next)
}

// Makes a move and saves it. A tab that's behind drops it, and goes where a reload would take it.
fn move_to(take next: Show) {
  Window.focus("go-on")
  stored.carry_on(@show, next.night) catch Behind {} {
    @show = Show(stored.place)
    @has_caught_up = true
    return
  }

  @show = next
}

pub fn open_leaflet(leaflet: Leaflet) { @leaflet = leaflet }

pub fn close_leaflet() { @leaflet = none }

pub fn open_book() {
  close_leaflet()
  @is_book_open = true
}

pub fn close_book() { @is_book_open = false }
