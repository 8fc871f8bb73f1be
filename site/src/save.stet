// The save, which all of a browser's tabs share, and the rule for a tab that's behind.
import json { Json }
import ./performance { Bookmark, Performance, night_at }
import ./refrain { Refrain }
import ./script/ending { Ending }
import ./show { Show }

// Only the morals are saved, and the rest is played again from them. So a save that's been edited
// by hand still can't give the audience a song that it wasn't taught.
pub type Saved {
  lessons: List<Refrain> = [],
  is_new_night: Bool = false,
  pub readonly endings: List<Ending> = [],
  // The preferences as an older page saved them. They're only read, and only until they're set
  // under keys of their own.
  pub readonly legacy_is_muted: Bool = false,
  pub readonly legacy_shows_forecasts: Bool = true,
}
  // No ending is ever lost.
  claim every method {
    every ending in old @endings { @endings.has(ending) }
  }
  // Only a move or sending the audience home changes the place.
  claim every method except [carry_on, send_home] { @bookmark() == old @bookmark() }
  // No preference is written here, where another tab could take it for a move.
  claim every method {
    @legacy_is_muted == old @legacy_is_muted
      and @legacy_shows_forecasts == old @legacy_shows_forecasts
  }

pub Saved is Json {
  legacy_is_muted as "is_muted", legacy_shows_forecasts as "shows_forecasts"
}

// Another tab has saved a different place in the play.
pub data Behind {}

pub fn Saved.new() -> Saved { Saved {} }

pub fn Saved.bookmark(self) -> Bookmark {
  Bookmark { lessons: @lessons, is_new_night: @is_new_night }
}

// This is false until a night has been saved, and again if the browser's storage is cleared.
fn Saved.has_place(self) -> Bool { @is_new_night or not @lessons.is_empty() }

// Saves the move that leads from a tab's show to `next`, unless that tab is behind.
pub fn Saved.carry_on(edit self, from: Show, next: Performance) {
  spec has_night = old @is_new_night or old @lessons.size > 0
  claim fails == (has_night and not identical(night_at(old @bookmark()), from.night))
  claim if fails { identical(self, old self) } else { @bookmark() == next.bookmark() }

  if @has_place() and not from.is_at(@bookmark()) { fail Behind {} }
  Bookmark { lessons, is_new_night } = next.bookmark()
  @lessons = lessons
  @is_new_night = is_new_night
  if next.is_over() and next.ending() is some(ending) { @add_ending(ending) }
}

pub fn Saved.add_ending(edit self, ending: Ending) {
  if not @endings.has(ending) { @endings.push(ending) }
}

pub fn Saved.send_home(edit self) {
  claim @bookmark() == Bookmark {}

  @lessons.clear()
  @is_new_night = true
}
