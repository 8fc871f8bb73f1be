// Turns a beat of the show into the sounds to play, and says when and how loudly.
import ../music
import ../refrain { Refrain }
import ../score { Part }
import ../show { Show }
import ./band
import ./choir { Choir }
import ./mouth

pub type Clip = song(Refrain, Choir) | ground | strum(is_major: Bool) | knell

// `at` is in seconds from the start of the beat, and `pan` goes from -1 on the left to 1.
pub data Sound { clip: Clip, at: F64, volume: F64, pan: F64 = 0.0 }

pub fn Clip.samples(self) -> List<F32> {
  match self {
    :song(refrain, singers) => choir.sing(refrain, singers)
    :ground => band.ground()
    :strum(is_major) => band.strum(is_major)
    :knell => band.knell()
  }
}

// These are in the order that a play first needs them.
pub fn slow_clips() -> List<Clip> {
  [Clip.ground] + Choir.all.flat_map(singers => Refrain.all.map(it => Clip.song(it, singers)))
}

pub fn sounds_for(show: Show) -> List<Sound> {
  rounds = score.rounds_for(show)
  var sounds = List<Sound>()
  for i, round in rounds {
    at = music.seconds(i * music.eighths_in_round)

    // A singer starts a consonant early, so that the vowel lands on the beat with the lyre.
    sounds.push(Sound { clip: :ground, at: at + mouth.consonant_seconds, volume: 0.3 })
    for part in round.parts { sounds.push(voice(part, at)) }
  }

  end = music.seconds(rounds.size * music.eighths_in_round)
  is_hopeful = show.night.ending()?.is_hopeful() else false
  match show.beat {
    :opening => sounds.push(Sound { clip: :strum(false), at: 0.0, volume: 0.3 })
    :decision => sounds.push(Sound { clip: :knell, at: 0.0, volume: 0.6 })
    :finale => sounds.push(Sound { clip: :strum(is_hopeful), at: end, volume: 0.6 })
    :lobby | :songs | :moral => {}
  }

  sounds
}

// More people are louder, and each refrain is heard from the part of the house that it began in.
fn voice(part: Part, at: F64) -> Sound {
  match part.singers {
    :chorus => Sound { clip: :song(part.refrain, :trained), at, volume: 0.7 }
    :audience(voices) => Sound {
      clip: :song(part.refrain, :crowd),
      at,
      volume: 0.15 + F64(voices).sqrt() * 0.07,
      pan: F64(part.refrain.home - 500) / 700.0,
    }
  }
}
