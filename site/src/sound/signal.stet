// The small parts that the voices and the instruments are built from.
import math { pi, tau }

pub const sample_rate = 24000.0

pub fn samples_in(seconds: F64) -> Size { (seconds * sample_rate).to_int_clamped(0, 1_000_000) }

pub fn frequency(key: Int) -> F64 { 440.0 * 2.0.pow(F64(key - 69) / 12.0) }

// Scales a recording so that its loudest sample is `peak`.
pub fn normalized(samples: [F64], peak: F64) -> List<F32> {
  var loudest = 0.000001
  for sample in samples { loudest = max(loudest, sample.abs()) }

  samples.map(sample => F32(sample * peak / loudest))
}

// White noise, which is the same each time for the same seed.
pub data Noise { seed: u32 }

pub fn Noise.next(edit self) -> F64 {
  @seed = @seed *% 1664525 +% 1013904223
  F64(@seed) / 2147483648.0 - 1.0
}

// A filter that rings at one frequency, as a throat or a string does.
pub data Resonator {
  gain: F64 = 0.0,
  feedback: F64 = 0.0,
  damping: F64 = 0.0,
  last: F64 = 0.0,
  before_last: F64 = 0.0,
}

// Both arguments are in hertz. The narrower the bandwidth is, the longer it rings.
pub fn Resonator.tune(edit self, center: F64, bandwidth: F64) {
  radius = (-pi * bandwidth / sample_rate).exp()
  @feedback = 2.0 * radius * (tau * center / sample_rate).cos()
  @damping = radius * radius
  @gain = 1.0 - @feedback + @damping
}

pub fn Resonator.next(edit self, input: F64) -> F64 {
  output = @gain * input + @feedback * @last - @damping * @before_last
  @before_last = @last
  @last = output
  output
}

// A sawtooth wave, which stands in for the vocal cords. `step` is its cycles for each sample.
pub data Buzz { phase: F64, step: F64 = 0.01 }

pub fn Buzz.next(edit self) -> F64 {
  @phase += @step
  if @phase >= 1.0 { @phase -= 1.0 }

  // Rounding off the wave's jump keeps it from making tones that aren't in tune.
  after = max(1.0 - @phase / @step, 0.0)
  before = max(1.0 - (1.0 - @phase) / @step, 0.0)
  2.0 * @phase - 1.0 + after * after - before * before
}
