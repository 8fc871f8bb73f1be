import ./helpers { night_b }

// The page after each list of morals has been sung to a new audience.
fn page_after(audiences: [List<Refrain>], episode: Episode, endings: [Ending] = []) -> BookPage {
  var notes = Notes()
  for lessons in audiences { notes.recall(lessons) }

  page_for(notes, endings, episode) else panic("the scene has been seen")
}

test "an unseen scene has no page, even if its endings are on the list" {
  expect page_for(Notes(), Ending.all, each(Episode.all)) is none
}

test "a deed gives its ending only if that's on the list" {
  expect page_after([night_b], :storm).ways.all(way => way.ending is none)
  expect page_after([night_b], :storm, endings: [:calm, :walls]).ways
    == [Way { deed: :stay_ashore, ending: :calm }, Way { deed: :row_out, ending: none }]
}

test "each version of a leaning has to be seen" {
  told: List<Refrain> = [:blood, :blood, :blood, :blood]
  letting_in = Leaning { version: :told, toward: :shelter, resolve: 60 }
  expect page_after([told], :knock).leanings == [letting_in]
  expect page_after([night_b, told], :knock).leanings
    == [letting_in, Leaning { version: :not_told, toward: :turn_away, resolve: 60 }]
}

test "a line goes with the version that was sung" {
  page = page_after([night_b, [:oath, :oath, :oath, :oath]], :knock)
  on_word = page.remarks.filter(it => it.refrain == :oath)
  expect on_word.map(it => it.version) == [:sworn, :not_sworn]
  expect on_word.map(it => it.urge?.fit) == [:perfect, :fair]
  expect on_word.map(it => it.line)
    == ["Father swore to kill him. The kindest thing is a shut door.", none]
}
