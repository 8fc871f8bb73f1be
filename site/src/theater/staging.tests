import ../script/plot

test "until the decision, the stage doesn't give it away" {
  path: List<Deed> = each(
    [:take_oil, :swear, :keep_secret, :shelter, :lie, :kneel],
    [:take_oil, :swear, :keep_secret, :shelter, :betray, :kneel],
    [:take_oil, :swear, :keep_secret, :turn_away, :take_ships, :kneel],
    [:take_oil, :swear, :keep_secret, :turn_away, :refuse_ships, :kneel],
  )
  for played in 0..=path.size {
    scene = plot.scene_after(path[..played])
    before = tableau(scene.leaning.deed, false)
    expect before == tableau(scene.other.deed, false)
    expect before.actors.any(it => it.person == scene.decider)
    expect tableau(scene.leaning.deed, true) != tableau(scene.other.deed, true)
  }
}
