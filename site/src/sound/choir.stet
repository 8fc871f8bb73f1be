// Synthesizes people singing a refrain. Each section of the choir is a few buzzing voices that
// share one mouth.
import math { tau }
import ../music { SungNote }
import ../refrain { Refrain }
import ./mouth { Mouth, mouth_for }
import ./signal { Buzz, Noise, Resonator, sample_rate, samples_in }

// `shift` is in semitones, `throat` scales the resonances, `lag` is in seconds, and `spread` is the
// fraction by which the singers' pitches differ.
data Section { shift: Int, throat: F64, lag: F64, spread: F64, volume: F64 }

// The chorus has rehearsed. The audience hasn't, so it comes in raggedly and a little out of tune.
pub table Choir | sections: List<Section> {
  trained       | [section(0, 1.16, 0.0, 0.003, 1.0), section(-12, 1.0, 0.008, 0.003, 0.7)]
  crowd         | [section(0, 1.18, 0.0, 0.008, 0.8), section(-12, 0.96, 0.02, 0.009, 1.0), section(0, 1.08, 0.055, 0.012, 0.6), section(-12, 1.04, 0.075, 0.006, 0.7)]
}

fn section(shift: Int, throat: F64, lag: F64, spread: F64, volume: F64) -> Section {
  Section { shift, throat, lag, spread, volume }
}

// The mouth and the pitch move once for each block of this many samples.
const block_size = 48
const release_seconds = 0.3

pub fn sing(refrain: Refrain, choir: Choir) -> List<F32> {
  length = music.seconds(music.eighths_in_round) + release_seconds
  var samples = List.filled(samples_in(length), 0.0)
  for section in choir.sections { add_section(edit samples, refrain.melody(), section) }

  signal.normalized(samples, 0.9)
}

fn add_section(edit samples: [F64], notes: [SungNote], section: Section) {
  var throat = Throat { section, pitch: signal.frequency(notes[0].pitch.key + section.shift) }
  for start in 0..samples.size by block_size {
    now = F64(start) / sample_rate
    throat.follow(notes, now - section.lag)
    for i in start..min(start + block_size, samples.size) {
      samples[i] += throat.next() * section.volume
    }
  }
}

data Throat {
  section: Section,
  pitch: F64,
  mouth: Mouth = Mouth { low: 500.0, high: 1500.0, voice: 0.0 },
  cords: List<Buzz> = [Buzz { phase: 0.0 }, Buzz { phase: 0.21 }, Buzz { phase: 0.58 }],
  formants: List<Resonator> = List.filled(4, Resonator {}),
  teeth: Resonator = Resonator {},
  breath: Noise = Noise { seed: 1 },
  level: F64 = 2.0,
}

// Moves the mouth and the pitch toward what the tune asks for at this moment.
fn Throat.follow(edit self, notes: [SungNote], now: F64) {
  if note_at(notes, now) is some(note) {
    @mouth.move_toward(mouth_for(note, now - music.seconds(note.start)), 0.1)
    @pitch += (signal.frequency(note.pitch.key + @section.shift) - @pitch) * 0.1
  } else {
    @mouth.move_toward(Mouth { ..@mouth, voice: 0.0, hiss: 0.0 }, 0.06)
  }

  for i, edit cord in @cords {
    vibrato = 0.008 * (tau * now * (4.3 + F64(i) * 0.55) * @section.throat).sin()
    cord.step = @pitch * (1.0 + vibrato + F64(i - 1) * @section.spread) / sample_rate
  }

  // Like a real soprano, a high voice opens its mouth so that it resonates above the note.
  @formants[0].tune(max(@mouth.low * @section.throat, @pitch * 1.05), 130.0)
  @formants[1].tune(@mouth.high * @section.throat, 160.0)
  @formants[2].tune(2650.0 * @section.throat, 260.0)
  @formants[3].tune(3500.0 * @section.throat, 400.0)
  @teeth.tune(@mouth.hiss_pitch, 1400.0)
}

fn note_at(notes: [SungNote], now: F64) -> read SungNote? {
  notes.first_where(it => music.seconds(it.start) <= now < music.seconds(it.start + it.eighths))
}

fn Throat.next(edit self) -> F64 {
  noise = @breath.next()
  var tone = noise * 0.05

  // The middle voice is louder than the other two together, so they can never cancel it out.
  for i, edit cord in @cords {
    tone += cord.next() * (if i == 1 { 1.0 } else { 0.42 })
  }

  for edit formant in @formants { tone = formant.next(tone) }

  // A harmonic that lands on a resonance is far louder than its neighbors, so this evens them out.
  @level += (tone.abs() - @level) * 0.003
  tone / @level * @mouth.voice + @teeth.next(noise) * @mouth.hiss * 0.14
}
