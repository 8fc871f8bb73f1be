// One night's performance, from the first scene to the last moral.
import ./act { Act }
import ./audience { Audience, is_after_scene }
import ./refrain { Refrain }
import ./scene { Deed, Scene }
import ./script/ending { Ending, ending_after }
import ./script/plot

// `earlier` has the morals that this audience heard on other nights, and `morals` has tonight's.
// The last act is waiting for its moral, unless the play is over.
pub type Performance {
  pub readonly earlier: List<Refrain>,
  pub readonly morals: List<Refrain>,
  pub readonly acts: List<Act>,
  pub readonly audience: Audience,
}
  claim @acts.size >= 1 and @morals.size <= @acts.size <= @morals.size + 1
  claim @audience.lessons == @earlier + @morals
  // Each scene is played to people who have heard just the morals that came before it.
  claim every i, act in @acts { act.audience.lessons == @earlier + @morals[..i] }
  claim if @morals.size < @acts.size { identical(@acts[@morals.size].audience, @audience) }
  claim if @morals.last() is some(moral) { @audience.voices(moral) >= 25 }
  // Each scene follows from the deeds before it, and the play goes on until one of them ends it.
  claim every i, act in @acts { act.scene == plot.scene_after(@acts[..i].map(deed_of)) }
  claim every i in 0..@morals.size {
    (ending_after(deed_of(@acts[i])) is none) == (i + 1 < @acts.size)
  }

spec fn deed_of(act: Act) -> Deed { act.choice().deed }

pub fn Performance.new(take audience: Audience) -> Performance {
  claim result.earlier == audience.lessons and result.morals.is_empty()
  claim identical(result.audience, audience)

  first = Act(plot.scene_after([]), audience)
  Performance { earlier: audience.lessons, morals: [], acts: [first], audience }
}

pub fn Performance.is_over(self) -> Bool { @morals.size == @acts.size }

pub fn Performance.deeds(self) -> List<Deed> { @acts.map(act => act.choice().deed) }

// This is none until the last scene has been reached.
pub fn Performance.ending(self) -> Ending? { ending_after(@acts[@acts.size - 1].choice().deed) }

// It's already settled which scene comes next, though not how it will go.
pub fn Performance.next_scene(self) -> Scene? {
  if @ending() is none { plot.scene_after(@deeds()) } else { none }
}

// The chorus's only move. It comments on the latest scene, and then the next one is played.
pub fn Performance.sing(edit self, moral: Refrain) {
  // The chorus can't act. Nothing that it sings changes a scene that has already been decided.
  claim every i, act in old @acts { identical(@acts[i], act) }

  // Nor does it choose the next scene, which follows from the deeds alone.
  claim if @acts.size > old @acts.size {
    @acts[old @acts.size].scene == plot.scene_after(old @deeds())
  }

  claim @acts.size >= old @acts.size and @earlier == old @earlier
  claim if old @is_over() { identical(self, old self) } else { @morals == old @morals + [moral] }

  // The audience hears just what was sung in this scene: its own songs, and this moral.
  spec heard = (old @acts)[old @acts.size - 1]
  claim if not old @is_over() {
    is_after_scene(@audience, old @audience, heard.sung(), moral, heard.choice().moral == moral)
  }

  if @is_over() { return }
  latest = @acts[@acts.size - 1]
  (sung, is_apt) = (latest.sung(), latest.choice().moral == moral)
  next = @next_scene()
  @audience.hear(sung, moral, is_apt)
  @morals.push(moral)
  if next is some(scene) { @acts.push(Act(scene, @audience)) }
}

// All that it takes to find a night again. The lessons alone aren't enough, since they're the same
// at one night's finale and in the first scene of the next.
pub data Bookmark { lessons: List<Refrain> = [], is_new_night: Bool = true }

pub fn Performance.bookmark(self) -> Bookmark {
  Bookmark { lessons: @audience.lessons, is_new_night: @morals.is_empty() }
}

// Plays the lessons again to a new audience, over as many nights as it takes.
pub fn resume(bookmark: Bookmark) -> Performance {
  claim result.audience.lessons == bookmark.lessons
  claim identical(result, night_at(bookmark))

  var night = Performance(Audience())
  for i, moral in bookmark.lessons {
    invariant identical(night, replayed(bookmark.lessons[..i]))

    night = after_moral(unfinished(night), moral)
  }

  if bookmark.is_new_night { unfinished(night) } else { night }
}

// This night, or if it's over, the same audience's next one.
pub fn unfinished(take night: Performance) -> Performance {
  claim if night.is_over() {
    result.morals.is_empty() and result.earlier == night.audience.lessons
  } else {
    identical(result, night)
  }

  // People forget once for each new night, before its first scene.
  claim if night.is_over() {
    every refrain: Refrain {
      result.audience.voices(refrain) == night.audience.voices(refrain) / 2
    }
  }

  if not night.is_over() { return night }
  var audience = copy night.audience
  audience.forget_overnight()
  Performance(audience)
}

pub fn after_moral(take night: Performance, moral: Refrain) -> Performance {
  night.sing(moral)
  night
}

// The night that a bookmark stands for, defined a moral at a time.
pub spec fn night_at(bookmark: Bookmark) -> Performance {
  if bookmark.is_new_night {
    unfinished(replayed(bookmark.lessons))
  } else {
    replayed(bookmark.lessons)
  }
}

spec fn replayed(lessons: [Refrain]) -> Performance {
  latest = lessons.last() else return Performance(Audience())
  after_moral(unfinished(replayed(lessons[..lessons.size - 1])), latest)
}

// The spec's first rule, in one piece.
pub proof fn sings_only_what_was_taught(night: Performance, i: Size, refrain: Refrain) {
  require i < night.acts.size and night.acts[i].sung().has(refrain)
  claim night.earlier.has(refrain) or night.morals[..i].has(refrain)
}

// No refrain is sung twice in a scene, so none can weigh twice on a character.
pub proof fn sings_each_refrain_once(night: Performance, i: Size) {
  require i < night.acts.size
  claim night.acts[i].sung().all_distinct(refrain => refrain)
}

// Whatever is sung, no audience ends the play at the feast on more than two nights running.
pub proof fn the_play_goes_on(nights: [Performance; 4], morals: [Refrain; 2]) {
  require nights[0].is_over() and identical(nights[1], unfinished(nights[0]))
  require identical(nights[2], unfinished(after_moral(nights[1], morals[0])))
  require identical(nights[3], unfinished(after_moral(nights[2], morals[1])))
  claim not (ends_at_feast(nights[1]) and ends_at_feast(nights[2]) and ends_at_feast(nights[3]))

  // Nor can such a run start on its first night.
  claim not ends_at_feast(Performance(Audience()))

  // At most 50 know any refrain on the first of the three. Only kin's moral can carry enough
  // singers into the second, and by the third, too few know pride to sing it.
  if ends_at_feast(nights[1]) {
    what_outlasts_the_feast(nights[1], morals[0], nights[2])
    what_stops_the_feast(nights[2])
    if ends_at_feast(nights[2]) {
      what_outlasts_the_feast(nights[2], morals[1], nights[3])
      what_stops_the_feast(nights[3])
    }
  }
}

// Only pride and kin urge Theron to leave the lamp lit, and they have to outweigh his 140.
proof fn what_stops_the_feast(night: Performance) {
  require night.morals.is_empty()

  spec pride = night.audience.voices(:pride)
  spec kin = night.audience.voices(:blood)
  claim if ends_at_feast(night) { pride >= 47 or kin >= 71 or (pride >= 25 and kin >= 38) }

  spec act = night.acts[0]
  prove every song in act.songs {
    song.cue.toward != :spare_oil
      or (song.cue.refrain == :pride and song.urge() == pride * 3 and pride >= 25)
      or (song.cue.refrain == :blood and song.urge() == kin * 2 and kin >= 38)
  }

  prove if act.songs.size == 2 { act.songs[0].cue.refrain != act.songs[1].cue.refrain }
  prove if act.is_swayed { pride >= 47 or kin >= 71 or (pride >= 25 and kin >= 38) } by {
    cases act.songs.size
  }
}

// A night of one scene adds at most a lesson and ten joiners to a refrain, before half forget it.
proof fn what_outlasts_the_feast(night: Performance, moral: Refrain, next: Performance) {
  require night.morals.is_empty() and ends_at_feast(night)
  require identical(next, unfinished(after_moral(night, moral)))

  spec before = night.audience
  claim next.morals.is_empty()
  claim next.audience.voices(:pride) * 2
    <= before.voices(:pride) + (if moral == :pride { 35 } else { 10 })
  claim next.audience.voices(:blood) * 2
    <= before.voices(:blood) + (if moral == :blood { 45 } else { 10 })
}

spec fn ends_at_feast(night: Performance) -> Bool {
  ending_after(deed_of(night.acts[0])) is not none
}

// How the play ends if nobody ever sings.
pub fn ending_in_silence() -> Ending {
  var deeds = List<Deed>()
  loop {
    deed = plot.scene_after(deeds).leaning.deed
    if ending_after(deed) is some(ending) { return ending }
    deeds.push(deed)
  }
}
