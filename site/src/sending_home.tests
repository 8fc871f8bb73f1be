// Tests of sending the audience home, which can't be undone.
import test_tabs { css, wait }
import ./helpers { Ears, knowers, night_a, open_play, play }
import ./sound/speakers { Speakers }

with test_tabs, Speakers = Ears {}

test "New audience asks first, and the finale stays if the player declines" {
  tab = open_play()
  play(tab, night_a)
  wait(1m)
  tab.click("New audience")
  expect tab.is_visible("Send this audience home?")
  tab.click("Cancel")
  for _ in 0..2 {
    wait(1m)
    expect tab.texts(css("h2")) == ["A Calm Morning"]
    expect tab.texts(css("figcaption small")) == ["95 voices", "100 voices"]
    tab.reload()
    tab.click("Back to the finale")
  }

  wait(1s)
  tab.click("New audience")
  tab.click("Send them home")
  expect tab.texts(css("h2")) == ["The Feast"] and tab.is_focused("Listen to the house")
  expect knowers(tab) == [0, 0, 0, 0, 0, 0] and tab.is_visible("Endings 1/9")
}
