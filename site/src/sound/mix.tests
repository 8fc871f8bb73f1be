import ../performance { Bookmark }
import ../score { Singers }

test "a song's clip has the refrain and the singers that it names" {
  (refrain, singers) = (each(Refrain.all), each(Choir.all))
  expect Clip.song(refrain, singers).samples() == choir.sing(refrain, singers)
}

test "the other clips have the instruments that they name" {
  expect Clip.ground.samples() == band.ground() and Clip.knell.samples() == band.knell()
  expect Clip.strum(true).samples() == band.strum(true)
  expect Clip.strum(false).samples() == band.strum(false)
}

fn sound_of(refrain: Refrain, singers: Singers) -> Sound { voice(Part { refrain, singers }, 0.0) }

test "one person can be heard, and each one who joins in makes the song louder" {
  expect sound_of(:pride, :audience(1)).volume > 0.2
  for fewer in 1..100 {
    expect sound_of(:pride, :audience(fewer)).volume < sound_of(:pride, :audience(fewer + 1)).volume
  }
}

test "the chorus is in the middle, and each refrain has its own place in the house" {
  expect Refrain.all.all(refrain => sound_of(refrain, :chorus).pan == 0.0)
  expect Refrain.all.all(refrain => sound_of(refrain, :audience(50)).pan.abs() < 1.0)
  expect Refrain.all.sorted_by(refrain => sound_of(refrain, :audience(50)).pan)
    == [:oath, :mercy, :pride, :truth, :patience, :blood]
}

test "a song from the book sounds as it does in the play, but for how many sing it" {
  var show = Show(Bookmark { lessons: [:pride], is_new_night: false })
  while show.beat != :songs { show.advance() }

  played = sounds_for(show)
  expect sounds_from_book(:pride)
    == [played[0], Sound { ..played[1], volume: sound_of(:pride, :audience(50)).volume }]
}

test "each refrain is heard from the book as if 50 people sang it" {
  refrain = each(Refrain.all)
  expect sounds_from_book(refrain)[1..] == [sound_of(refrain, :audience(50))]
}
