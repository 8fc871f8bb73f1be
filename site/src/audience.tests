import ./helpers { taught }
import ./scene { Fit, cue }

fn sung_by(audience: Audience, fits: [(Refrain, Fit)]) -> List<Refrain> {
  cues = fits.map(((refrain, fit)) => cue(refrain, fit, :kneel, ""))
  audience.choose(cues).map(song => song.cue.refrain)
}

test "a new audience sings nothing, however well it would fit" {
  expect sung_by(Audience(), [(each(Refrain.all), :perfect)]).is_empty()
}

test "the more a refrain is repeated, the looser the fit at which it's sung" {
  expect sung_by(taught([:pride]), [(:pride, :perfect)]) == [:pride]
  expect sung_by(taught([:pride]), [(:pride, :fair)]).is_empty()
  expect sung_by(taught([:pride, :pride]), [(:pride, :fair)]) == [:pride]
  expect sung_by(taught([:pride, :pride]), [(:pride, :loose)]).is_empty()
  expect sung_by(taught([:pride, :pride, :pride]), [(:pride, :loose)]) == [:pride]
}

test "a familiar refrain that doesn't fit isn't sung" {
  expect sung_by(taught([:pride, :pride, :pride, :pride]), [(:oath, :perfect)]).is_empty()
}

test "the two strongest are sung, by familiarity times fit" {
  audience = taught([:pride, :pride, :pride, :pride, :oath, :oath, :truth])
  expect [Refrain.pride, :oath, :truth].map(it => audience.voices(it)) == [85, 45, 25]
  fits: List<(Refrain, Fit)> = [(:truth, :perfect), (:pride, :loose), (:oath, :fair)]
  expect sung_by(audience, fits) == [:oath, :pride]
}

test "in a tie, the scene's earlier cue comes first" {
  var audience = taught([:pride, :pride])
  audience.hear([], :oath, true)
  audience.hear([:oath], :truth, false)
  audience.hear([:pride], :truth, false)
  expect audience.voices(:pride) == 50 and audience.voices(:truth) == 50
  expect sung_by(audience, [(:truth, :fair), (:pride, :fair)]) == [:truth, :pride]
  expect sung_by(audience, [(:pride, :fair), (:truth, :fair)]) == [:pride, :truth]
}

test "an apt moral reaches more people, and singing it themselves spreads it further" {
  var audience = Audience()
  audience.hear([], :mercy, true)
  expect audience.voices(:mercy) == 35
  audience.hear([:mercy], :oath, false)
  expect audience.voices(:mercy) == 45
  audience.hear([:mercy], :mercy, false)
  expect audience.voices(:mercy) == 80
  audience.hear([:mercy], :mercy, true)
  expect audience.voices(:mercy) == 100
}

test "a refrain that nobody sings dies out" {
  expect taught([:blood, :oath, :oath, :oath, :oath]).survivors() == [:oath, :blood]
  expect taught([:blood, :oath, :oath, :oath, :oath, :oath]).survivors() == [:oath]
}

test "a refrain that only one person knew is forgotten overnight" {
  var audience = taught([:blood])
  for expected in [12, 6, 3, 1, 0] {
    audience.forget_overnight()
    expect audience.voices(:blood) == expected
  }

  expect audience.survivors().is_empty()
}
