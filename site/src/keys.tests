// Tests of which key works where.
import test_tabs { css, open_tab }
import ./helpers { Ears, hear_decision, hold, is_muted, mutings, open_play, play, times_played }
import ./sound/speakers { Speakers }

with test_tabs, Speakers = Ears {}

test "a scene can be played from the keyboard, and a number sings only when it's the chorus's turn" {
  tab = open_tab("/")
  tab.press("3")
  tab.press("right")
  tab.press("3")
  tab.press("right")
  tab.press("right")
  expect tab.count(css(".spectator.untaught")) == 100
  tab.press("3")
  tab.press("4")
  expect tab.count(css(".spectator.patience")) == 25 and tab.count(css(".spectator.mercy")) == 0
  expect tab.is_focused("Next scene")
  tab.press("m")
  expect is_muted(tab)
}

test "keys do nothing to the play while the help is open" {
  tab = open_play()
  hear_decision(tab)
  tab.click("How it works")
  expect tab.has_text(css(".help"), "Your moral reaches 25, or 35 if it suits the scene.")
  tab.press("1")
  tab.click("Back to the play")
  expect tab.count(css(".spectator.untaught")) == 100
}

test "B turns from the endings to the book, and Escape then goes back to the play" {
  tab = open_tab("/")
  tab.click("Endings 0/9")
  tab.press("b")
  expect tab.count(css("dialog")) == 1 and tab.texts(css("dialog h2")) == ["Prompt book"]
  tab.press("escape")
  expect tab.count(css("dialog")) == 0 and tab.texts(css("#go-on")) == ["Raise the curtain"]
}

test "no shortcut works while the page asks about sending the audience home" {
  tab = open_play()
  play(tab, [:pride])
  tab.click("Start over")
  expect tab.has_text(css("dialog"), "You keep your endings and your prompt book.")
  for key in ["m", "b", "right"] { tab.press(key) }

  expect tab.count(css("dialog")) == 1 and tab.is_visible("Send this audience home?")
  tab.click("Cancel")
  expect not is_muted(tab)
  expect tab.texts(css("#go-on")) == ["Listen to the house"]
}

test "a held M mutes the sound once" {
  tab = open_play()
  hold(tab, "m")
  expect mutings() == [false, true]
}

test "wherever the focus is in the book or a leaflet, M mutes once, and no key reaches the play" {
  set_time_limit(5m)
  opener = each("Prompt book", "Endings 0/9", "How it works")
  tab = open_play()
  play(tab, [:pride])

  // At an opening the arrow would go on, and at a decision a number would sing.
  if each(false, true) { hear_decision(tab) }
  (page, played) = (tab.texts(css("article")), times_played())
  tab.click(opener)
  title = tab.texts(css("dialog h2"))
  var is_off = false
  for stop in tab.texts(css("dialog :is(h2, button, label)")) {
    tab.focus(if stop == "Forecasts" { stop } else { css("dialog :is(h2, button)", text: stop) })
    for is_held in [false, true, false] {
      if is_held { hold(tab, "m") } else { tab.press("m") }
      is_off = not is_off
      expect mutings().last() == is_off
    }

    for key in ["right", "1", "2", "3", "4", "5", "6", "ctrl+m"] { tab.press(key) }

    expect tab.texts(css("dialog h2")) == title
  }

  tab.press("escape")
  expect (tab.texts(css("article")), times_played()) == (page, played)
  expect is_muted(tab) == is_off
}
