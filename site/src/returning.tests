// Tests of an audience that comes back for another night.
import test_tabs { css }
import ./playing { Ears, hear_decision, night_a, open_play, play }
import ./refrain { Refrain }
import ./sound/speakers { Speakers }

with test_tabs, Speakers = Ears {}

test "after two nights that end at the feast, the play goes on, whatever was sung" {
  set_time_limit(120s)
  last_moral = each(Refrain.all)
  tab = open_play()
  play(tab, night_a)
  for moral in [Refrain.blood, last_moral] {
    tab.click("Same audience, next night")
    play(tab, [moral])
    expect tab.texts(css("h2")) == ["No Tragedy Tonight"]
  }

  tab.click("Same audience, next night")
  play(tab, [:pride])
  expect tab.texts(css("h2")) == ["The Wreck"]
}
