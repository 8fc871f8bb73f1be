import ./helpers { night_a, night_b }

fn topics(lessons: [Refrain], episode: Episode) -> Set<Topic> {
  var notes = Notes()
  notes.recall(lessons)
  var found = Set<Topic>()
  for note in notes.taken {
    if note.episode == episode { found.add(note.topic) }
  }

  found
}

test "a scene is noted at its decision, and not before" {
  var show = Show(Bookmark { lessons: [:pride] }), notes = Notes()
  while show.beat != :decision {
    notes.watch(show)
    expect notes == Notes()
    show.advance()
  }

  notes.watch(show)
  wanted: List<Topic> = [:leaning, :fit(:pride), :line(:pride)]
  expect notes.taken
    == Set.of(wanted.map(topic => Note { episode: :wreck, topic, version: :always }))
}

test "a fit is noted if 25 knew the refrain, and not if 20 did" {
  offer = topics(night_b, :offer)
  expect offer.has(:fit(:truth)) and not offer.has(:fit(:oath))
}

test "a song that's unsung, or sung too late, has no line" {
  expect topics(night_b, :keeper) == Set.of([Topic.leaning, :fit(:pride)])
  storm = topics(night_b, :storm)
  expect storm.has(:line(:pride)) and storm.has(:fit(:blood)) and not storm.has(:line(:blood))
}

test "morals recall the scenes of every night, but not the one that's waiting for its moral" {
  expect topics([], :feast).is_empty() and topics([:pride, :pride], :keeper).is_empty()
  expect topics(night_a, :feast) == Set.of([Topic.leaning])
  expect topics(night_a + [:oath], :feast).has(:line(:blood))
  expect topics(night_a + [:oath], :storm).has(:leaning)
}
