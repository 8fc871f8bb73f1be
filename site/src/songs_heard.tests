// Tests of what the page sends to the speakers.
import test_tabs
import ./helpers { Ears, hear_decision, open_play, play }
import ./sound/mix { Clip }
import ./sound/speakers { Speakers }

with test_tabs, Speakers = Ears {}

fn last_heard() -> List<Clip> {
  Speakers.play.calls[Speakers.play.calls.size - 1].args.sounds.map(sound => sound.clip)
}

test "the chorus sings the chosen moral, and the audience sings it back before the drum" {
  tab = open_play()
  expect last_heard() == [:strum(false)]
  hear_decision(tab)
  expect last_heard() == [:knell]
  tab.click("Sing Show mercy")
  expect last_heard() == [:ground, :song(:mercy, :trained)]
  tab.click("Next scene")
  tab.click("Listen to the house")
  expect last_heard() == [:ground, :song(:mercy, :crowd)]
  tab.click("Let Theron decide")
  expect last_heard() == [:knell]
}

test "two songs are sung together" {
  tab = open_play()
  play(tab, [:truth, :oath])
  tab.click("Listen to the house")
  expect last_heard() == [:ground, :song(:truth, :crowd), :song(:oath, :crowd)]
}

test "muting doesn't restart a song" {
  tab = open_play()
  played = Speakers.play.calls.size
  tab.click("Mute")
  expect tab.attribute("Mute", "aria-pressed") == "true"
  tab.click("Mute")
  expect Speakers.set_muted.calls.map(call => call.args.is_muted) == [false, true, false]
  expect Speakers.play.calls.size == played
}
