import ./band

// How strongly a stretch of sound has a key in it, counting its first three harmonics.
fn strength(samples: [F32], key: Int) -> F64 {
  var total = 0.0
  for harmonic in 1..=3 {
    var along = 0.0, across = 0.0
    for i, sample in samples {
      angle = tau * signal.frequency(key) * F64(harmonic) * F64(i) / sample_rate
      along += F64(sample) * angle.cos()
      across += F64(sample) * angle.sin()
    }

    total += along * along + across * across
  }

  total
}

test "the chorus and the audience both sing every note of the written melody" {
  refrain = each(Refrain.all)
  samples = sing(refrain, each(Choir.all))
  for note in refrain.melody() {
    from = music.seconds(note.start) + 0.1
    to = music.seconds(note.start + min(note.eighths, 2))
    heard = samples[samples_in(from)..samples_in(to)]
    nearby = List.filled_by(9, i => note.pitch.key - 4 + i)
    expect nearby.max_by(key => strength(heard, key)) == note.pitch.key
  }
}

// How much of a stretch of sound is between two frequencies, in hertz.
fn energy(samples: [F32], low: Int, high: Int) -> F64 {
  var total = 0.0
  for hertz in low..high by 20 {
    var filter = Resonator {}
    filter.tune(F64(hertz), 40.0)
    for sample in samples { total += filter.next(F64(sample)).pow(2.0) }
  }

  total
}

test "a held syllable sounds bright just when its vowel is made at the front of the mouth" {
  refrain = each(Refrain.all)
  samples = sing(refrain, each(Choir.all))
  for note in refrain.melody().filter(it => it.eighths >= 2) {
    from = music.seconds(note.start) + 0.15
    heard = samples[samples_in(from)..samples_in(from + 0.18)]
    is_bright = energy(heard, 1900, 2700) > energy(heard, 800, 1400)
    expect is_bright == (note.vowel is :see | :sit | :day | :bed)
  }
}

test "a song never clips, starts and ends in silence, and is about as loud as the others" {
  samples = sing(each(Refrain.all), each(Choir.all)).map(sample => F64(sample))
  expect samples.all(sample => sample.abs() < 0.91)
  expect samples[0].abs() < 0.01 and samples[samples.size - 1].abs() < 0.01
  loudness = (samples.sum(sample => sample * sample) / F64(samples.size)).sqrt()
  expect 0.12 < loudness < 0.26
}

test "the lyre starts each bar on the root of the chord that the tunes are written over" {
  samples = band.ground()
  for bar, chord in music.ground {
    from = music.seconds(bar * music.eighths_in_bar)
    heard = samples[samples_in(from + 0.1)..samples_in(from + 0.45)]
    nearby = List.filled_by(5, i => chord.root - 2 + i)
    expect nearby.max_by(key => strength(heard, key)) == chord.root
  }
}
