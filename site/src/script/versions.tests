import ./ending { ending_after }

// Every list of deeds that starts with these, and has a scene after it.
fn paths_from(deeds: List<Deed>) -> List<List<Deed>> {
  if deeds.any(deed => ending_after(deed) is not none) { return [] }
  scene = plot.scene_after(deeds)
  [deeds] + paths_from(deeds + [scene.leaning.deed]) + paths_from(deeds + [scene.other.deed])
}

test "two nights share a version just when they agree on the leaning, or on the fit and the side" {
  episode = each(Episode.all)
  paths = paths_from([]).filter(deeds => plot.episode_after(deeds) == episode)
  expect not paths.is_empty()
  for one in paths {
    for other in paths {
      (a, b) = (plot.scene_after(one), plot.scene_after(other))
      expect (of_leaning(episode, one) == of_leaning(episode, other))
        == ((a.leaning, a.resolve) == (b.leaning, b.resolve))
      for refrain in Refrain.all {
        fits = [a, b].map(scene => scene.cue_for(refrain).map(cue => (cue.fit, cue.toward)))
        expect (of_cue(episode, refrain, one) == of_cue(episode, refrain, other))
          == (fits[0] == fits[1])
      }
    }
  }
}

test "a night's versions depend only on deeds that were done before the scene" {
  for deeds in paths_from([]) {
    episode = plot.episode_after(deeds)
    versions = Refrain.all.map(it => of_cue(episode, it, deeds)) + [of_leaning(episode, deeds)]
    expect versions.filter_map(it => it.deed).all(deed => deeds.has(deed))
  }
}
