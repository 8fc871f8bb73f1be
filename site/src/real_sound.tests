// The other page tests have fake speakers. This one runs Web Audio itself, in Chromium.
import test_tabs { css, wait }
import ./helpers { open_play, play }

test "the page sings, mutes and cuts a song short without an error" with test_tabs {
  set_time_limit(120s)
  tab = open_play()
  play(tab, [:pride])
  tab.click("Listen to the house")
  tab.click("Mute")
  wait(1s)
  expect tab.count(css(".spectator.singing")) == 35
  tab.click("Let Theron decide")
  expect tab.is_visible("The audience has changed Theron's mind.")
}
