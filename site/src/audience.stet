// How the audience learns refrains, forgets them, and chooses what to sing.
import ./refrain { Refrain }
import ./scene { Cue }

pub const seats = 100

// How many people pick a refrain up from the chorus. It's more if the moral suits the scene.
pub const lesson = 25
pub const apt_lesson = 35

// How many join in whenever the audience sings it, and how many forget it when nobody does.
pub const joiners = 10
pub const forgetters = 5

// The least urge that starts a song. One lesson reaches it only where the fit is perfect, and it
// takes three to reach it where the fit is loose.
pub const least_urge = 75
pub const most_songs = 2

pub type Voices = Int where 0 <= it <= seats

// A refrain as the audience sings it in one scene.
pub data Song { cue: Cue, voices: Voices }

// This is both how much the audience wants to sing it and how hard it pushes whoever hears it.
pub fn Song.urge(self) -> Int { @voices * @cue.fit.strength }

// `lessons` has every moral that the chorus has sung to these people, in order.
pub type Audience { pub readonly lessons: List<Refrain>, knowers: Map<Refrain, Voices> }
  // Nobody knows a refrain that the chorus hasn't taught.
  claim every refrain, _ in @knowers { @lessons.has(refrain) }

pub fn Audience.new() -> Audience {
  claim result.lessons.is_empty()

  Audience { lessons: [], knowers: Map() }
}

// How many people know the refrain.
pub fn Audience.voices(self, refrain: Refrain) -> Voices { @knowers.get(refrain) else 0 }

pub fn Audience.survivors(self) -> List<Refrain> {
  claim every refrain: Refrain { result.has(refrain) == (@voices(refrain) > 0) }
  claim every refrain in result { @lessons.has(refrain) }

  Refrain.all.filter(refrain => @voices(refrain) > 0)
}

// Of the refrains that fit a scene, the audience sings those that it has most urge to, strongest
// first. In a tie, the earlier cue wins.
pub fn Audience.choose(self, cues: [Cue]) -> List<Song> {
  claim every song in result { @lessons.has(song.cue.refrain) }
  claim every song in result {
    cues.has(song.cue) and song.voices == @voices(song.cue.refrain) and song.urge() >= least_urge
  }

  claim result.size <= most_songs

  // A refrain that they have the urge for is only ever left out for two that are as strong.
  claim every cue in cues {
    spec wanted = Song { cue, voices: @voices(cue.refrain) }
    wanted.urge() < least_urge
      or result.has(wanted)
      or (result.size == most_songs and result.all(song => song.urge() >= wanted.urge()))
  }

  var songs = cues.map(cue => Song { cue, voices: @voices(cue.refrain) })
  songs.retain(song => song.urge() >= least_urge)
  songs.sort_by(song => -song.urge())
  songs.truncate(most_songs)
  songs
}

// Brings the audience to the end of a scene in which it sang `sung`, and the chorus sang `moral`.
pub fn Audience.hear(edit self, sung: [Refrain], moral: Refrain, is_apt: Bool) {
  claim @lessons == old @lessons + [moral]
  claim @voices(moral) >= min(old @voices(moral) + lesson, seats)

  // Only singing spreads a refrain, and a refrain that's sung loses nobody.
  claim every refrain: Refrain {
    if refrain == moral or sung.has(refrain) {
      @voices(refrain) >= old @voices(refrain)
    } else {
      @voices(refrain) == max(old @voices(refrain) - forgetters, 0)
    }
  }

  taught = @voices(moral) + (if is_apt { apt_lesson } else { lesson })
  @lessons.push(moral)
  @knowers[moral] = min(taught, seats)
  for refrain, edit voices in @knowers {
    if sung.has(refrain) {
      voices = min(voices + joiners, seats)
    } else if refrain != moral {
      voices = max(voices - forgetters, 0)
    }
  }
}
