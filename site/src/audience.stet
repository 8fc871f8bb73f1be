// How the audience learns refrains, forgets them, and chooses what to sing.
// The claims write out README.md's numbers, so that they check the constants too.
import ./refrain { Refrain }
import ./scene { Cue, Fit }

pub const seats = 100

// How many people pick a refrain up from the chorus. It's more if the moral suits the scene.
pub const lesson = 25
pub const apt_lesson = 35

// How many join in whenever the audience sings it, and how many forget it when nobody does.
pub const joiners = 10
pub const forgetters = 5

// The least urge that starts a song. One lesson reaches it only where the fit is perfect, and it
// takes three to reach it where the fit is loose.
pub const least_urge = 75
pub const most_songs = 2

// An outcome fits its own moral perfectly, so this many people have the urge to sing that.
pub const late_singers = least_urge.ceil_div(Fit.perfect.strength)

pub type Voices = Int where 0 <= it <= seats

// A refrain as the audience sings it in one scene.
pub data Song { cue: Cue, voices: Voices }

// This is both how much the audience wants to sing it and how hard it pushes whoever hears it.
pub fn Song.urge(self) -> Int {
  claim result == weight(@voices, @cue.fit)

  @voices * @cue.fit.strength
}

// What a refrain weighs, when this many people know it and it fits a scene this well.
pub spec fn weight(voices: Int, fit: Fit) -> Int {
  match fit {
    :loose => voices
    :fair => voices * 2
    :perfect => voices * 3
  }
}

// `lessons` has every moral that the chorus has sung to these people, in order.
pub type Audience { pub readonly lessons: List<Refrain>, knowers: Map<Refrain, Voices> }
  // Nobody knows a refrain that the chorus hasn't taught.
  claim every refrain, _ in @knowers { @lessons.has(refrain) }

pub fn Audience.new() -> Audience {
  claim result.lessons.is_empty()
  claim every refrain: Refrain { result.voices(refrain) == 0 }

  Audience { lessons: [], knowers: Map() }
}

// How many people know the refrain.
pub fn Audience.voices(self, refrain: Refrain) -> Voices { @knowers.get(refrain) else 0 }

pub fn Audience.survivors(self) -> List<Refrain> {
  claim every refrain: Refrain { result.has(refrain) == (@voices(refrain) > 0) }
  claim every refrain in result { @lessons.has(refrain) }
  claim result.all_distinct(refrain => refrain)

  Refrain.all.filter(refrain => @voices(refrain) > 0)
}

// Of the refrains that fit a scene, the audience sings those that it has most urge to, strongest
// first. In a tie, the earlier cue wins.
pub fn Audience.choose(self, cues: [Cue]) -> List<Song> {
  claim every song in result { @lessons.has(song.cue.refrain) }
  claim every song in result {
    cues.has(song.cue) and song.voices == @voices(song.cue.refrain) and song.urge() >= 75
  }

  claim result.size <= 2

  // A refrain that they have the urge for is only ever left out for two that are as strong.
  claim every cue in cues {
    spec wanted = Song { cue, voices: @voices(cue.refrain) }
    wanted.urge() < 75
      or result.has(wanted)
      or (result.size == 2 and result.all(song => song.urge() >= wanted.urge()))
  }

  claim if result.size == 2 { result[0].urge() >= result[1].urge() }

  // A refrain with one cue is sung once, so it can't weigh on a character twice.
  claim if cues.all_distinct(cue => cue.refrain) { result.all_distinct(song => song.cue.refrain) }

  // Of two that weigh the same, the one with the later cue is only sung second to the other.
  claim if cues.all_distinct(cue => cue.refrain) {
    every cue in cues {
      spec wanted = Song { cue, voices: @voices(cue.refrain) }
      every song in result {
        not wins_tie(cues, wanted, song) or (result[0] == wanted and result.size == 2)
      }
    }
  }

  var songs = cues.map(cue => Song { cue, voices: @voices(cue.refrain) })
  prove if cues.all_distinct(cue => cue.refrain) { is_in_cue_order(cues, songs) }
  songs.retain(song => song.urge() >= least_urge)
  prove if cues.all_distinct(cue => cue.refrain) { is_in_cue_order(cues, songs) }
  songs.sort_by(song => -song.urge())
  prove if cues.all_distinct(cue => cue.refrain) {
    every j in 0..songs.size {
      every i in 0..j { not wins_tie(cues, songs[j], songs[i]) }
    }
  }

  songs.truncate(most_songs)
  songs
}

spec fn wins_tie(cues: [Cue], song: Song, other: Song) -> Bool {
  song.urge() == other.urge() and place(cues, song) < place(cues, other)
}

spec fn place(cues: [Cue], song: Song) -> Int { cues.find(song.cue) else cues.size }

spec fn is_in_cue_order(cues: [Cue], songs: [Song]) -> Bool {
  every j in 0..songs.size {
    every i in 0..j { place(cues, songs[i]) < place(cues, songs[j]) }
  }
}

// How many people know each refrain after a scene, given how many knew it before.
pub spec fn is_after_scene(
  after: Audience,
  before: Audience,
  sung: [Refrain],
  moral: Refrain,
  is_apt: Bool,
) -> Bool {
  after.lessons == before.lessons + [moral] and every refrain: Refrain {
    taught = if refrain != moral { 0 } else if is_apt { 35 } else { 25 }
    joined = if sung.has(refrain) { 10 } else { 0 }
    if taught + joined > 0 {
      after.voices(refrain) == min(before.voices(refrain) + taught + joined, 100)
    } else {
      after.voices(refrain) == max(before.voices(refrain) - 5, 0)
    }
  }
}

// Brings the audience to the end of a scene in which it sang `sung`, and the chorus sang `moral`.
pub fn Audience.hear(edit self, sung: [Refrain], moral: Refrain, is_apt: Bool) {
  proved require every refrain in sung { @voices(refrain) > 0 }
  claim is_after_scene(self, old self, sung, moral, is_apt)

  // Whatever those numbers become, no one scene may win over half of the house.
  claim every refrain: Refrain { @voices(refrain) - old @voices(refrain) < 50 }

  taught = @voices(moral) + (if is_apt { apt_lesson } else { lesson })
  @lessons.push(moral)
  @knowers[moral] = min(taught, seats)
  for refrain, edit voices in @knowers {
    if sung.has(refrain) {
      voices = min(voices + joiners, seats)
    } else if refrain != moral {
      voices = max(voices - forgetters, 0)
    }
  }
}

// Between one night and the next, half of those who knew each refrain forget it.
pub fn Audience.forget_overnight(edit self) {
  claim @lessons == old @lessons
  claim every refrain: Refrain { @voices(refrain) == old @voices(refrain) / 2 }

  for _, edit voices in @knowers { voices /= 2 }
}
