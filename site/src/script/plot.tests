import ./ending { ending_after }

// Checks every scene that can follow these deeds, and returns how many ways the play can go on.
fn check_from(deeds: [Deed]) -> Int {
  if deeds.last() is some(deed) and ending_after(deed) is not none {
    expect deeds.size == full_length or deeds == [:spare_oil]
    return 1
  }

  expect deeds.size < full_length
  episode = episode_after(deeds)
  expect episode.number == deeds.size + 1
  expect episode.follows == match episode.number {
    5 => deeds.get(3)
    7 => deeds.get(4)
    else => none
  }

  scene = scene_after(deeds)
  sides = [scene.leaning.deed, scene.other.deed]
  expect Set.of(scene.cues.map(cue => cue.toward)) == Set.of(sides)
  expect Set.of(scene.cues.map(cue => cue.refrain)).size == scene.cues.size
  expect scene.speeches.any(speech => speech.speaker == scene.decider)
  expect sides.map(label_of) == [scene.leaning.label, scene.other.label]
  sides.sum(side => check_from(deeds + [side]))
}

test "every path ends, and every scene has cues for both of its sides" {
  expect check_from([]) == 1 + 64
}

test "the last scene follows from what became of Lykos" {
  start: List<Deed> = [:take_oil, :swear, :keep_secret]
  expect scene_after(start + [:shelter, :betray, :kneel]).title == "The Sentence"
  expect scene_after(start + [:shelter, :lie, :kneel]).title == "The Knife"
  expect scene_after(start + [:turn_away, :take_ships, :kneel]).title == "The Gate"
  expect scene_after(start + [:turn_away, :refuse_ships, :kneel]).title == "The Storm"
}

test "Ione leans toward her uncle only if she has been told the truth" {
  expect scene_after([:take_oil, :swear, :tell_secret]).leaning.deed == :shelter
  expect scene_after([:take_oil, :swear, :keep_secret]).leaning.deed == :turn_away
}
