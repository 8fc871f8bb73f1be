// Tests of what the page sends to the speakers.
import test_tabs
import ./helpers {
  Ears, hear_decision, is_muted, last_heard, mutings, open_play, play, times_played,
}
import ./sound/speakers { Speakers }

with test_tabs, Speakers = Ears {}

test "the chorus sings the chosen moral, and the audience sings it back before the drum" {
  tab = open_play()
  expect last_heard() == [:strum(false)]
  hear_decision(tab)
  expect last_heard() == [:knell]
  tab.click("Sing Show mercy")
  expect last_heard() == [:ground, :song(:mercy, :trained)]
  tab.click("Next scene")
  tab.click("Listen to the house")
  expect last_heard() == [:ground, :song(:mercy, :crowd)]
  tab.click("Let Theron decide")
  expect last_heard() == [:knell]
}

test "two songs are sung together" {
  tab = open_play()
  play(tab, [:truth, :oath])
  tab.click("Listen to the house")
  expect last_heard() == [:ground, :song(:truth, :crowd), :song(:oath, :crowd)]
}

test "muting doesn't restart a song" {
  tab = open_play()
  played = times_played()
  tab.click("Mute")
  expect is_muted(tab)
  tab.click("Mute")
  expect mutings() == [false, true, false]
  expect times_played() == played
}
