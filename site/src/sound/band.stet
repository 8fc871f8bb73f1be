// Synthesizes the lyre and the drum, and the echo of the theater.
import math { tau }
import ../music
import ./signal { Noise, Resonator, sample_rate, samples_in }

const ring_seconds = 3.0

// One round of the ground bass, on the lyre, with a drum under it.
pub fn ground() -> List<F32> {
  var samples = silence(music.seconds(music.eighths_in_round))
  for bar, chord in music.ground {
    start = bar * music.eighths_in_bar
    keys = chord.keys()
    for step, key in [keys[0], keys[2], keys[1] + 12, keys[2]] {
      pluck(edit samples, music.seconds(start + step * 2), key, if step == 0 { 1.0 } else { 0.55 })
    }

    thump(edit samples, music.seconds(start), 0.9)
    thump(edit samples, music.seconds(start + 7), 0.3)
  }

  signal.normalized(samples, 0.9)
}

// A slow strum of the home chord.
pub fn strum(is_major: Bool) -> List<F32> {
  var samples = silence(1.0)
  for i, key in [38, 50, 57, 62, if is_major { 66 } else { 65 }, 69, 74] {
    pluck(edit samples, F64(i) * 0.085, key, 1.0)
  }

  signal.normalized(samples, 0.9)
}

// The two drumbeats that mark a decision.
pub fn knell() -> List<F32> {
  var samples = silence(0.3)
  thump(edit samples, 0.0, 0.5)
  thump(edit samples, 0.22, 1.0)
  pluck(edit samples, 0.22, 38, 0.7)
  signal.normalized(samples, 0.9)
}

// A clap's echo, which is noise that fades and grows duller. The browser needs it at its own rate.
pub fn echo(rate: F64, seed: u32) -> List<F32> {
  size = (rate * 2.2).to_int_clamped(1, 1_000_000)
  var noise = Noise { seed }, smoothed = 0.0, samples = List<F32>()
  for i in 0..size {
    remaining = (-6.0 * F64(i) / F64(size)).exp()
    smoothed += (noise.next() - smoothed) * (0.1 + 0.5 * remaining)
    samples.push(F32(smoothed * remaining))
  }

  samples
}

// This leaves room at the end for the last note to ring.
fn silence(seconds: F64) -> List<F64> { List.filled(samples_in(seconds + ring_seconds), 0.0) }

// A string's higher harmonics are quieter, and die sooner.
fn pluck(edit samples: [F64], at: F64, key: Int, volume: F64) {
  for harmonic in 1..=7 {
    n = F64(harmonic)
    ring(edit samples, at, signal.frequency(key) * n, volume / n.pow(1.3), 0.35 + n * 0.4)
  }
}

// A drumhead's overtones aren't harmonics.
fn thump(edit samples: [F64], at: F64, volume: F64) {
  for ratio in [1.0, 1.59, 2.14, 2.3, 2.65, 3.6, 5.1] {
    ring(edit samples, at, 73.4 * ratio, volume / ratio, 3.0 * ratio)
  }
}

// Adds a pure tone that dies away.
fn ring(edit samples: [F64], at: F64, frequency: F64, volume: F64, bandwidth: F64) {
  var string = Resonator { last: volume * (tau * frequency / sample_rate).sin() }
  string.tune(frequency, bandwidth)
  for i in samples_in(at)..min(samples_in(at + ring_seconds), samples.size) {
    samples[i] += string.next(0.0)
  }
}
