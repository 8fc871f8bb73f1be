// Tests that one press goes on once, however it's made.
import test_tabs { css }
import ./playing { Ears, open_play, play }
import ./sound/speakers { Speakers }

with test_tabs, Speakers = Ears {}

test "a double click or a held arrow leaves the audience singing, and another press goes on" {
  set_time_limit(120s)
  is_held = each(false, true)
  tab = open_play()
  play(tab, [:pride])
  if is_held {
    tab.key_down("right")
    for _ in 0..3 { tab.key_repeat("right") }
    tab.key_up("right")
  } else {
    tab.double_click("Listen to the house")
  }

  expect tab.texts(css("#go-on")) == ["Let Theron decide"]
  expect tab.count(css(".spectator.singing.pride")) == 35 and tab.count(css(".verdict")) == 0

  // The song is still being sung, and counts in full.
  if is_held { tab.press("right") } else { tab.click("Let Theron decide") }
  expect tab.texts(css(".chosen .deed")) == ["Only send him away (chosen)"]
  expect tab.texts(css(".weight")) == ["70", "105"]
}
