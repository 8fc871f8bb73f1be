// Turns a beat of the show, or a song from the prompt book, into the sounds to play, and says when
// and how loudly.
import ../audience { Audience }
import ../music
import ../refrain { Refrain }
import ../score { Part, Round }
import ../show { Show }
import ./band
import ./choir { Choir }
import ./mouth

pub type Clip = song(Refrain, Choir) | ground | strum(is_major: Bool) | knell

// `at` is in seconds from the start of the beat, and `pan` goes from -1 on the left to 1.
pub data Sound { clip: Clip, at: F64, volume: F64, pan: F64 = 0.0 }

pub fn Clip.samples(self) -> List<F32> {
  match self {
    :song(refrain, singers) => choir.sing(refrain, singers)
    :ground => band.ground()
    :strum(is_major) => band.strum(is_major)
    :knell => band.knell()
  }
}

// These are in the order that a play first needs them.
pub fn slow_clips() -> List<Clip> {
  [Clip.ground] + Choir.all.flat_map(singers => Refrain.all.map(it => Clip.song(it, singers)))
}

pub fn sounds_for(show: Show) -> List<Sound> {
  // The songs that are played are just those of the score, each when its round begins.
  claim identical(songs_in(result), songs_due(score.rounds_for(show)))

  claim is_known_to(result, show.night.audience)

  // None of the sounds is too faint to hear, or louder than it was made.
  claim every sound in result { 0.15 <= sound.volume <= 1.0 }

  rounds = score.rounds_for(show)
  var sounds = List<Sound>()
  for i, round in rounds {
    invariant identical(songs_in(sounds), songs_due(rounds[..i]))

    at = music.seconds(i * music.eighths_in_round)
    sounds.push(lyre(at))
    for part in round.parts { sounds.push(voice(part, at)) }
  }

  end = music.seconds(rounds.size * music.eighths_in_round)
  is_hopeful = show.night.ending()?.is_hopeful() else false
  match show.beat {
    :opening => sounds.push(Sound { clip: :strum(false), at: 0.0, volume: 0.3 })
    :decision => sounds.push(Sound { clip: :knell, at: 0.0, volume: 0.6 })
    :finale => sounds.push(Sound { clip: :strum(is_hopeful), at: end, volume: 0.6 })
    :lobby | :songs | :moral => {}
  }

  sounds
}

// A song from the book is always this loud, however many people know it.
const book_voices = 50

pub fn sounds_from_book(refrain: Refrain) -> List<Sound> {
  // It's the lyre and that one refrain, sung once and at once, in the audience's voices.
  claim result.size == 2 and result[0].clip == :ground
  claim result[1].clip == :song(refrain, :crowd) and result[1].at == 0.0
  claim every sound in result { 0.15 <= sound.volume <= 1.0 }

  [lyre(0.0), voice(Part { refrain, singers: :audience(book_voices) }, 0.0)]
}

// Whether these people have been taught each song that they're to sing, and someone still knows it.
pub spec fn is_known_to(sounds: [Sound], audience: Audience) -> Bool {
  every sound in sounds {
    if sound.clip is :song(refrain, :crowd) {
      audience.lessons.has(refrain) and audience.voices(refrain) > 0
    }
  }
}

spec fn songs_in(sounds: [Sound]) -> [(Clip, F64)] {
  sounds.filter(sound => sound.clip is :song(_, _)).map(sound => (sound.clip, sound.at))
}

// A round lasts 7,680 ms, and the longest finale has six.
spec fn songs_due(rounds: [Round]) -> [(Clip, F64)] {
  require rounds.size <= 6

  latest = rounds.last() else return []
  earlier = rounds[..rounds.size - 1]
  start = F64(earlier.size * 7680) / 1000.0
  songs_due(earlier) + latest.parts.map(part => (clip_of(part), start))
}

spec fn clip_of(part: Part) -> Clip {
  :song(part.refrain, if part.singers == :chorus { :trained } else { :crowd })
}

// A singer starts a consonant early, so that the vowel lands on the beat with the lyre.
fn lyre(at: F64) -> Sound {
  Sound { clip: :ground, at: at + mouth.consonant_seconds, volume: 0.3 }
}

// More people are louder, and each refrain is heard from the part of the house that it began in.
fn voice(part: Part, at: F64) -> Sound {
  claim result.clip == clip_of(part) and identical(result.at, at)
  claim 0.15 <= result.volume <= 1.0

  match part.singers {
    :chorus => Sound { clip: :song(part.refrain, :trained), at, volume: 0.7 }
    :audience(voices) => Sound {
      clip: :song(part.refrain, :crowd),
      at,
      volume: 0.15 + F64(voices).sqrt() * 0.07,
      pan: F64(part.refrain.home - 500) / 700.0,
    }
  }
}
