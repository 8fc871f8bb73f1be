import ./music

expect Refrain.patience.words() == "Wait for morning. Let it be. Morning calms the wildest sea."

test "a refrain fills one round, with no gaps" {
  var next_start = 0
  for note in each(Refrain.all).melody() {
    expect note.start == next_start
    next_start += note.eighths
  }

  expect next_start == music.eighths_in_round
}

test "on each strong beat, every refrain sings a note of the same chord" {
  notes = each(Refrain.all).melody()
  for beat in 0..music.eighths_in_round by 4 {
    note = notes.last_where(it => it.start <= beat) else panic("a refrain starts on the first beat")
    chord = music.ground[beat / music.eighths_in_bar]
    expect chord.keys().any(key => key % 12 == note.pitch.key % 12)
  }
}

test "no two refrains share their words or their melody" {
  expect Set.of(Refrain.all.map(it => it.words())).size == 6
  expect Set.of(Refrain.all.map(it => it.melody().map(note => note.pitch.key))).size == 6
}
