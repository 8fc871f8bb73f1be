// One scene as it's played to one audience: what they sing, and what's decided.
import ./audience { Audience, Song, late_singers, weight }
import ./refrain { Refrain }
import ./scene { Choice, Deed, Scene }

// `audience` is the audience as the scene opens. It sings `songs` before the decision, and
// `late_song` after it.
pub type Act {
  pub readonly scene: Scene,
  pub readonly audience: Audience,
  pub readonly songs: List<Song>,
  pub readonly is_swayed: Bool,
  pub readonly late_song: Refrain?,
}
  // The audience sings only what it has been taught.
  claim every song in @songs { @audience.lessons.has(song.cue.refrain) }
  claim if @late_song is some(refrain) { @audience.lessons.has(refrain) }
  // Nor does it sing what everyone has forgotten.
  claim every song in @songs { @audience.voices(song.cue.refrain) > 0 }
  claim if @late_song is some(refrain) { @audience.voices(refrain) > 0 }
  claim @songs == @audience.choose(@scene.cues)
  // The decision follows from the scene and the songs before it, and from nothing else.
  claim @is_swayed == sways(@scene, @songs)
  // The late song is the outcome's moral, if 25 people know it and they haven't just sung it.
  claim @late_song == late_song_after(@songs, @audience, outcome(@scene, @is_swayed).moral)

spec fn outcome(scene: Scene, is_swayed: Bool) -> Choice {
  if is_swayed { scene.other } else { scene.leaning }
}

spec fn late_song_after(songs: [Song], audience: Audience, moral: Refrain) -> Refrain? {
  is_unsung = every song in songs { song.cue.refrain != moral }
  if is_unsung and audience.voices(moral) >= 25 { some(moral) } else { none }
}

pub fn Act.new(take scene: Scene, take audience: Audience) -> Act {
  claim identical(result.scene, scene) and identical(result.audience, audience)

  songs = audience.choose(scene.cues)
  is_swayed = sways(scene, songs)

  // People who know the outcome's moral don't wait for the chorus.
  moral = if is_swayed { scene.other.moral } else { scene.leaning.moral }
  has_urge = audience.voices(moral) >= late_singers
  is_sung_late = has_urge and not songs.any(it => it.cue.refrain == moral)
  Act { scene, audience, songs, is_swayed, late_song: if is_sung_late { moral } else { none } }
}

// What the songs on one side add up to.
spec fn side(songs: [Song], deed: Deed) -> Int {
  songs.filter(song => song.cue.toward == deed).sum(song => weight(song.voices, song.cue.fit))
}

// How hard the songs push toward a deed.
pub fn push(songs: [Song], deed: Deed) -> Int {
  claim result == side(songs, deed)

  songs.sum(song => if song.cue.toward == deed { song.urge() } else { 0 })
}

pub fn sways(scene: Scene, songs: [Song]) -> Bool {
  claim result == (side(songs, scene.other.deed) - side(songs, scene.leaning.deed) > scene.resolve)

  // Nobody changes their mind in silence, or because of a song that urges them not to.
  claim if result { songs.any(song => song.cue.toward == scene.other.deed) }

  // Nor is anyone deaf. A song that outweighs their resolve moves them, unless another opposes it.
  claim if songs.all(song => song.cue.toward != scene.leaning.deed) {
    every song in songs {
      result or song.cue.toward != scene.other.deed or song.urge() <= scene.resolve
    }
  }

  push(songs, scene.other.deed) > scene.resolve + push(songs, scene.leaning.deed)
}

pub fn Act.choice(self) -> read Choice {
  claim result == outcome(@scene, @is_swayed)

  if @is_swayed { @scene.other } else { @scene.leaning }
}

// Every refrain that the audience sang in this scene, in time or not.
pub fn Act.sung(self) -> List<Refrain> {
  claim every refrain in result {
    @audience.lessons.has(refrain) and @audience.voices(refrain) > 0
  }

  claim every refrain: Refrain {
    result.has(refrain)
      == (@songs.any(song => song.cue.refrain == refrain) or @late_song == refrain)
  }

  var sung = @songs.map(song => song.cue.refrain)
  if @late_song is some(refrain) { sung.push(refrain) }
  sung
}

// The refrains that the outcome is owed to. They either changed the decider's mind, or kept
// another song from changing it.
pub fn Act.causes(self) -> List<Refrain> {
  claim every refrain in result { @songs.any(song => song.cue.refrain == refrain) }

  // A song is credited if it urged what was done, and without that side the other would have won.
  spec done = outcome(@scene, @is_swayed).deed
  spec is_owed = @is_swayed != sways(@scene, @songs.filter(song => song.cue.toward != done))
  claim if @scene.leaning.deed != @scene.other.deed {
    every refrain: Refrain {
      result.has(refrain)
        == (is_owed and @songs.any(song => song.cue.refrain == refrain and song.cue.toward == done))
    }
  }

  was_in_doubt = push(@songs, @scene.other.deed) > @scene.resolve
  deed = @choice().deed
  @songs.filter(song => was_in_doubt and song.cue.toward == deed).map(song => song.cue.refrain)
}
