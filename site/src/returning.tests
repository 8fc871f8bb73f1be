// Tests of an audience that comes back for another night.
import test_tabs { css, wait }
import ./helpers {
  Ears, hear_decision, knowers, next_night, night_a, night_b, open_play, open_saved, play,
}
import ./refrain { Refrain }
import ./sound/speakers { Speakers }

with test_tabs, Speakers = Ears {}

test "after two nights that end at the feast, the play goes on, whatever was sung" {
  set_time_limit(120s)
  last_moral = each(Refrain.all)
  tab = open_play()
  play(tab, night_a)
  for moral in [Refrain.blood, last_moral] {
    next_night(tab)
    play(tab, [moral])
    expect tab.texts(css("h2")) == ["No Tragedy Tonight"]
  }

  next_night(tab)
  play(tab, [:pride])
  expect tab.texts(css("h2")) == ["The Wreck"]
}

test "half of the audience forgets after the finale, and only once, however often it's reloaded" {
  tab = open_play()
  play(tab, night_a)
  for _ in 0..2 {
    wait(1m)
    expect tab.texts(css("h2")) == ["A Calm Morning"]
    expect tab.texts(css("figcaption small")) == ["95 voices", "100 voices"]
    expect knowers(tab) == [100, 0, 0, 0, 0, 95]
    tab.reload()
    tab.click("Back to the finale")
  }

  next_night(tab)
  for _ in 0..2 {
    expect knowers(tab) == [50, 0, 0, 0, 0, 47]
    tab.reload()
    tab.click("Raise the curtain")
  }

  expect knowers(tab) == [50, 0, 0, 0, 0, 47]
  hear_decision(tab)
  expect tab.texts(css(".heard .aside b")) == ["Against pride", "Stand by kin"]
  expect tab.texts(css(".weight")) == ["140", "244"]
  tab.click("Sing Keep your word")
  tab.click("On to the finale")
  wait(1m)
  expect tab.texts(css("h2")) == ["No Tragedy Tonight"]
  expect tab.texts(css("figcaption small")) == ["25 voices", "57 voices", "60 voices"]

  // They forget after a night that ended at the feast, too.
  next_night(tab)
  expect knowers(tab) == [30, 12, 0, 0, 0, 28]
  hear_decision(tab)
  expect tab.texts(css(".heard .aside b")) == ["Against pride"]
  expect tab.texts(css(".weight")) == ["140", "90"]
  tab.click("Sing Show mercy")
  tab.click("Next scene")
  expect tab.texts(css("h2")) == ["The Wreck"]
}

test "kin can stop the play for a second night running" {
  tab = open_saved(night_a + [:blood])
  tab.click("Back to the finale")
  next_night(tab)
  expect knowers(tab) == [30, 0, 0, 0, 0, 46]
  hear_decision(tab)
  expect tab.texts(css(".weight")) == ["140", "182"]
}

test "the half that remembers is rounded down, and may be too few to stop the play" {
  tab = open_play()
  play(tab, night_b)
  expect knowers(tab) == [90, 5, 40, 25, 10, 35]
  next_night(tab)
  expect knowers(tab) == [45, 2, 20, 12, 5, 17]
  hear_decision(tab)
  expect tab.texts(css(".weight")) == ["140", "135"]
  tab.click("Sing Against pride")
  tab.click("Next scene")
  expect tab.texts(css("h2")) == ["The Wreck"]
}

test "only a returning night's first scene says that half have forgotten" {
  tab = open_play()
  expect tab.count(css(".forgotten")) == 0
  play(tab, [:mercy; 7])
  next_night(tab)
  expect tab.texts(css(".forgotten"))
    == ["Since last night, half of those who knew each refrain have forgotten it."]
  play(tab, [:mercy])
  expect tab.count(css(".forgotten")) == 0
}

test "a save from before people forgot is played again by today's rules, and keeps its endings" {
  tab = open_saved(night_a + [:oath, :oath], endings: [:calm, :no_tragedy])
  tab.click("Carry on with scene 2")
  expect knowers(tab) == [40, 37, 0, 0, 0, 23] and tab.is_visible("Endings 2/9")
}

test "an old save that now leads to another ending earns it once its finale is shown" {
  // These were once eight nights that ended at the feast. Now they're one, and then a whole play.
  tab = open_saved(night_a + [:mercy; 8], endings: [:calm, :no_tragedy])
  expect tab.is_visible("Endings 2/9")
  for _ in 0..2 {
    tab.click("Back to the finale")
    title = tab.texts(css("h2"))[0]
    tab.click("Endings 3/9")
    expect tab.texts(css(".endings .seen b")).has(title)
    tab.reload()
  }
}
