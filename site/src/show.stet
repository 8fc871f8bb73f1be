// A performance as the player sees it, a beat at a time.
import ./act { Act }
import ./performance { Bookmark, Performance, after_moral, night_at, unfinished }
import ./refrain { Refrain }

// Each scene goes from `opening` to `moral`, and leaves out `songs` if the audience has none.
pub type Beat = lobby | opening | songs | decision | moral | finale

pub type Show { pub readonly night: Performance, pub readonly beat: Beat }
  claim if @beat == :moral { not @night.morals.is_empty() }
  claim if @beat is :opening | :songs | :decision { not @night.is_over() }
  claim if @beat == :finale { @night.is_over() }
  claim if @beat == :songs { not @night.acts[@night.acts.size - 1].songs.is_empty() }
  // Whatever the player has done, a bookmark finds this very night again.
  claim identical(night_at(@night.bookmark()), @night)

pub fn Show.new(bookmark: Bookmark) -> Show {
  claim result.beat == :lobby and identical(result.night, performance.resume(bookmark))

  Show { night: performance.resume(bookmark), beat: :lobby }
}

// Whether the bookmark finds this night. An old one may do so without being the night's own.
pub fn Show.is_at(self, bookmark: Bookmark) -> Bool {
  claim result == identical(night_at(bookmark), @night)

  bookmark == @night.bookmark() or Show(bookmark).night.bookmark() == @night.bookmark()
}

// Scenes are numbered from 1. During a moral, the next scene has been worked out but isn't shown.
pub fn Show.scene_number(self) -> Int {
  if @beat == :moral { @night.morals.size } else { @night.acts.size }
}

pub fn Show.act(self) -> read Act {
  // It's the scene that's waiting for its moral, or else the one that has just had it.
  claim if @beat == :moral or @night.is_over() {
    identical(result, @night.acts[@night.morals.size - 1])
  } else {
    identical(result, @night.acts[@night.morals.size])
  }

  @night.acts[@scene_number() - 1]
}

pub fn Show.has_heard_songs(self) -> Bool { @beat is not :lobby | :opening }

pub fn Show.is_decided(self) -> Bool { @beat is :decision | :moral | :finale }

// Whether a moral is being chosen, and another scene will follow it.
pub fn Show.can_look_ahead(self) -> Bool { @beat == :decision and @night.ending() is none }

// The moral that the chorus has given the scene that's showing.
pub fn Show.moral(self) -> Refrain? { @night.morals.get(@scene_number() - 1) }

// Goes on to the next beat. After a decision, only a moral does that.
pub fn Show.advance(edit self) {
  claim identical(@night, old @night)

  // The songs that sway a character are always heard before the decision.
  claim if @beat == :decision and old @beat != :decision {
    old @beat == :songs or @act().songs.is_empty()
  }

  // The play never stalls or goes back, and no scene's opening or decision is skipped.
  claim match old @beat {
    :lobby | :moral => @beat == if @night.is_over() { Beat.finale } else { Beat.opening }
    :opening => @beat is :songs | :decision
    :songs => @beat == :decision
    :decision | :finale => @beat == old @beat
  }

  @beat = match @beat {
    :lobby | :moral => if @night.is_over() { :finale } else { :opening }
    :opening => if @act().songs.is_empty() { :decision } else { :songs }
    :songs | :decision => :decision
    :finale => :finale
  }
}

pub fn Show.sing(edit self, moral: Refrain) {
  // The chorus sings once for each scene, and only after the decision.
  claim if old @beat == :decision {
    @beat == :moral and @night.morals == old @night.morals + [moral]
  } else {
    identical(self, old self)
  }

  claim if old @beat == :decision { identical(@night, after_moral(old @night, moral)) }

  if @beat != :decision { return }
  @night.sing(moral)
  @beat = :moral
}

// After the finale, the same people come back for another night.
pub fn Show.play_again(edit self) {
  claim if old @beat == :finale {
    @beat == :opening and @night.morals.is_empty() and identical(@night, unfinished(old @night))
  } else {
    identical(self, old self)
  }

  if @beat != :finale { return }
  @night = unfinished(@night)
  @beat = :opening
}

// A show that's opened at another's bookmark has the same night, with the same scenes and audience.
pub proof fn reload_finds_the_same_night(show: Show) {
  claim identical(Show(show.night.bookmark()).night, show.night)
}
