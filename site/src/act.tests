import ./helpers { taught }
import ./scene { Cue, cue }

fn apology(resolve: u8, cues: [Cue]) -> Scene {
  Scene {
    title: "",
    omen: "",
    setting: "",
    speeches: [],
    decider: :theron,
    leaning: Choice { deed: :kneel, label: "", outcome: "", moral: :truth },
    other: Choice { deed: :stay_silent, label: "", outcome: "", moral: :pride },
    resolve,
    cues,
  }
}

const against = cue(:pride, :perfect, :stay_silent, "")
const in_favor = cue(:blood, :perfect, :kneel, "")

test "in silence, a character does as they lean" {
  act = Act(apology(0, [against]), Audience())
  expect act.choice().deed == :kneel and act.sung().is_empty() and act.causes().is_empty()
}

test "a song has to outweigh resolve, and a tie isn't enough" {
  audience = taught([:pride])
  expect Act(apology(74, [against]), audience).choice().deed == :stay_silent
  expect Act(apology(74, [against]), audience).causes() == [:pride]
  expect Act(apology(75, [against]), audience).choice().deed == :kneel
  expect Act(apology(75, [against]), audience).causes().is_empty()
}

test "one song can hold a character against another" {
  // Pride pushes with 45 × 3, and blood with 25 × 3.
  audience = taught([:pride, :pride, :blood])
  held = Act(apology(60, [against, in_favor]), audience)
  expect held.choice().deed == :kneel and held.causes() == [:blood]
  turned = Act(apology(59, [against, in_favor]), audience)
  expect turned.choice().deed == :stay_silent and turned.causes() == [:pride]
}

test "a song that only agrees with a character caused nothing" {
  act = Act(apology(50, [in_favor]), taught([:blood]))
  expect act.sung() == [:blood] and act.causes().is_empty()
}

test "a moral that they know is sung after the decision, too late to sway it" {
  // 25 voices at a loose fit don't start a song, though they'd be enough to sway him.
  scene = apology(0, [cue(:truth, :loose, :stay_silent, "")])
  act = Act(scene, taught([:truth]))
  expect act.late_song == :truth and act.choice().deed == :kneel and act.causes().is_empty()
  expect Act(scene, taught([:truth, :oath])).late_song is none
}

test "the audience doesn't sing one refrain twice in a scene" {
  expect Act(apology(0, [against]), taught([:pride, :pride])).sung() == [:pride]
}
