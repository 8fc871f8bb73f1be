// Tests of which clicks count. Those of a double click try a held key too, since both count once.
import random
import test_tabs { BrowserTab, css, wait }
import ./helpers {
  Ears, hear_decision, hold, knowers, night_a, night_b, open_play, open_saved, play, times_played,
}
import ./sound/speakers { Speakers }

with test_tabs, Speakers = Ears {}

test "a double click or a held arrow leaves the audience singing, and another press goes on" {
  set_time_limit(120s)
  is_held = each(false, true)
  tab = open_play()
  play(tab, [:pride])
  if is_held { hold(tab, "right") } else { tab.double_click("Listen to the house") }
  expect tab.texts(css("#go-on")) == ["Let Theron decide"]
  expect tab.count(css(".spectator.singing.pride")) == 35 and tab.count(css(".verdict")) == 0

  // The song is still being sung, and counts in full.
  if is_held { tab.press("right") } else { tab.click("Let Theron decide") }
  expect tab.texts(css(".chosen .deed")) == ["Only send him away (chosen)"]
  expect tab.texts(css(".weight")) == ["70", "105"]
}

type Gesture = double_click | held_shortcut | held_enter | held_space

test "at every beat, a double click or a held key does just what one press does" {
  set_time_limit(5m)
  gesture = each(Gesture.all)
  tab = open_saved(night_a[..5])
  tab.set_frame_rate(2)
  for (before, after) in [
    ("Carry on with scene 6", "Listen to the house"),
    ("Listen to the house", "Let Theron decide"),
    ("Let Theron decide", "Choose a moral"),
    ("Choose a moral", "Choose a moral"),
    ("Sing Stand by kin", "Next scene"),
    ("Next scene", "Listen to the house"),
    ("Listen to the house", "Let Theron decide"),
    ("Let Theron decide", "Choose a moral"),
    ("Sing Stand by kin", "On to the finale"),
    ("On to the finale", "Same audience, next night"),
    ("Same audience, next night", "Listen to the house"),
  ] {
    tab.focus(before)
    match gesture {
      :double_click => tab.double_click(before)
      :held_shortcut if before == "Sing Stand by kin" => hold(tab, "6")
      :held_shortcut if before == "Same audience, next night" => tab.click(before)
      :held_shortcut => hold(tab, "right")
      :held_enter => hold(tab, "enter")
      :held_space => hold(tab, "space")
    }

    expect tab.is_visible(after) and tab.count(css("dialog")) == 0
    if before == "Choose a moral" { expect tab.is_focused(css("#songbook")) }
    wait(1s)
  }
}

test "a double click or a held Enter on New audience doesn't answer its own question" {
  set_time_limit(120s)
  tab = open_saved(night_a)
  tab.click("Back to the finale")
  wait(1s)
  tab.focus("New audience")
  if each(false, true) { hold(tab, "enter") } else { tab.double_click("New audience") }
  expect tab.is_visible("Send this audience home?")
  tab.press("escape")
  expect tab.texts(css("h2")) == ["A Calm Morning"]
}

test "a double click sings one moral, and Choose a moral doesn't skip the choice" {
  set_time_limit(120s)
  tab = open_play()
  hear_decision(tab)
  tab.click("Choose a moral")
  expect tab.is_focused(css("#songbook")) and tab.is_enabled("Sing Show mercy")
  tab.double_click("Sing Show mercy")
  expect tab.has_text("Sing Show mercy", "25 can hum it")
  tab.click("Next scene")
  expect tab.texts(css("h2")) == ["The Wreck"]
}

test "a double click on the way to the finale doesn't skip it" {
  set_time_limit(120s)
  tab = open_play()
  play(tab, night_b[..6])
  hear_decision(tab)
  tab.click("Sing Show mercy")
  tab.double_click("On to the finale")
  expect tab.texts(css("h2")) == ["A Calm Morning"]
}

// Sings the last moral of night B, which leaves 90 people who know pride.
fn open_before_finale() -> BrowserTab {
  tab = open_saved(night_b[..6], window: (1366, 768))
  tab.click("Carry on with scene 7")
  hear_decision(tab)
  tab.click("Sing Show mercy")
  wait(1s)
  tab
}

fn point_across(tab: BrowserTab, target: Str, share: F64) {
  box = tab.bounding_box(target)
  tab.point_at(target, box.width * share, box.height / 2.0)
}

// Clicks whatever is under the pointer by now.
fn click_again(tab: BrowserTab) {
  tab.pointer_down()
  tab.pointer_up()
}

test "hurrying on to the finale doesn't throw it away, and after a pause one click works" {
  set_time_limit(5m)
  (count, share) = (each(4, 10), each(0.75, 0.25))
  tab = open_before_finale()
  point_across(tab, "On to the finale", share)
  for _ in 0..count {
    wait(200ms)
    click_again(tab)
  }

  expect tab.texts(css("h2")) == ["A Calm Morning"] and tab.count(css("dialog")) == 0
  expect tab.texts(css(".singing small")) == ["5 voices"] and knowers(tab)[0] == 90
  expect tab.is_focused("Hear the finale again")
  wait(1s)
  tab.click("Same audience, next night")
  expect tab.texts(css("h2")) == ["The Feast"] and knowers(tab)[0] == 45
}

type WayIn = from_last_moral | from_lobby | by_key_during_run

test "no run that began before the finale presses any of its buttons, and the next click does" {
  set_time_limit(5m)
  (way_in, seed) = (each(WayIn.all), each(0..3))
  var dice = random.new(seed * 3 + Int(way_in))
  tab = open_before_finale()
  if way_in == :from_lobby { tab.reload() }
  if way_in == :by_key_during_run {
    tab.click(css("h2"))
    tab.press("right")
  } else {
    tab.click(css("#go-on"))
  }

  // The run wanders over every button and off them, by mouse or by finger, at an uneven pace.
  (played, save) = (times_played(), tab.stored(:local, "playhouse"))
  buttons = tab.texts(css(".play-text footer button"))
  for _ in 0..5 + seed * 10 {
    wait(Duration.from_ms(dice.below(650)))
    target = buttons.get(dice.below(buttons.size + 1)) else css("h2")
    if dice.below(3) == 0 {
      tab.tap(target)
    } else {
      point_across(tab, target, 0.5)
      click_again(tab)
    }

    expect tab.texts(css("h2")) == ["A Calm Morning"] and tab.count(css("dialog")) == 0
    expect (times_played(), tab.stored(:local, "playhouse")) == (played, save)
  }

  wait(750ms)
  tab.click(buttons[seed])
  match buttons[seed] {
    "Hear the finale again" => expect times_played() == played + 1
    "New audience" => expect tab.is_visible("Send this audience home?")
    else => expect tab.texts(css("h2")) == ["The Feast"]
  }
}

test "the finale's buttons don't wait for a pause if a key presses them, or brought the finale on" {
  set_time_limit(120s)
  tab = open_before_finale()
  if each(false, true) {
    tab.click("On to the finale")
    tab.press_in("Same audience, next night", "enter")
  } else {
    tab.press("right")
    tab.click("Same audience, next night")
  }

  expect tab.texts(css("h2")) == ["The Feast"]
}
