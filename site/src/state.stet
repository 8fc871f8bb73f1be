// All that the page knows, and the moves that change it.
import json { Json }
import storage
import ./performance { Bookmark }
import ./refrain { Refrain }
import ./script/ending { Ending }
import ./show { Show }

// Only the morals are saved, and the rest is played again from them. So a save that's been edited
// by hand still can't give the audience a song that it wasn't taught.
data Saved {
  lessons: List<Refrain> = [],
  is_new_night: Bool = false,
  endings: List<Ending> = [],
  is_muted: Bool = false,
}

Saved is Json

fn Saved.bookmark(self) -> Bookmark { Bookmark { lessons: @lessons, is_new_night: @is_new_night } }

live saved = storage.slot("playhouse", Saved {})

pub var show = Show(@saved.value.bookmark())
pub live endings_seen = @saved.value.endings
pub live is_muted = @saved.value.is_muted

// After a decision, the only way on is to choose a moral.
pub fn go_on() {
  if @show.beat == :decision { Window.focus("songbook") } else { @show.advance() }
}

pub fn sing(moral: Refrain) {
  if @show.beat != :decision { return }
  @show.sing(moral)
  save()
  Window.focus("go-on")
}

pub fn play_to_new_audience() {
  @show = Show(Bookmark {})
  @show.advance()
  save()
  Window.focus("go-on")
}

pub fn play_to_same_audience() {
  @show.play_again()
  save()
  Window.focus("go-on")
}

pub fn toggle_sound() { @saved.change(it => it.is_muted = not it.is_muted) }

fn save() {
  night = @show.night
  bookmark = night.bookmark()
  reached = if night.is_over() { night.ending() } else { none }
  @saved.change(it => {
    it.lessons = bookmark.lessons
    it.is_new_night = bookmark.is_new_night
    if reached is some(ending) and not it.endings.has(ending) { it.endings.push(ending) }
  })
}
