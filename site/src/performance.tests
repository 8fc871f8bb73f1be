fn perform(morals: [Refrain]) -> Performance {
  var night = Performance(Audience())
  for moral in morals { night.sing(moral) }

  night
}

expect ending_in_silence() == :open_door

test "a warning against pride stops an oath, and later an apology" {
  night = perform([:pride, :pride, :oath, :oath, :truth])
  expect night.acts[1].choice().deed == :banish and night.acts[1].causes() == [:pride]
  expect night.acts[5].choice().deed == :stay_silent and night.acts[5].causes() == [:pride]
}

test "the play is over after the last scene's moral, and takes no more" {
  var night = perform([:mercy; 6])
  expect night.ending() is not none and not night.is_over()
  night.sing(:oath)
  expect night.is_over() and night.acts.size == 7
  expect perform([:mercy; 20]).morals.size == 7
}

test "an audience that comes back with a warning against pride stops the tragedy" {
  first_night = perform([:pride; 7])
  expect first_night.ending() != :no_tragedy
  expect unfinished(first_night).ending() == :no_tragedy
}

// Plays out every choice of morals, and counts the endings.
fn explore(night: Performance, edit endings: Map<Ending, Int>) {
  if night.ending() is some(ending) {
    endings.get_or_insert(ending, 0) += 1
    return
  }

  for moral in Refrain.all {
    var next = copy night
    next.sing(moral)
    explore(next, edit endings)
  }
}

test "a first night can reach eight endings, and none of them is rare or usual" {
  var endings = Map<Ending, Int>()
  explore(Performance(Audience()), edit endings)
  expect endings.values().sum() == 6.pow(6)
  expect endings.size == 8 and not endings.has(:no_tragedy)
  expect endings.all((_, count) => 6.pow(6) / 50 < count < 6.pow(6) / 3)
}
