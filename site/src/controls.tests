// Tests of the keyboard, of small screens and of aimless clicking.
import test_tabs { css, open_tab, wait }
import ./helpers { Ears, hear_decision, is_muted, open_play, play }
import ./sound/speakers { Speakers }

with test_tabs, Speakers = Ears {}

test "a scene can be played from the keyboard, and a number sings only when it's the chorus's turn" {
  tab = open_tab("/")
  tab.press("3")
  tab.press("right")
  tab.press("3")
  tab.press("right")
  tab.press("right")
  expect tab.count(css(".spectator.untaught")) == 100
  tab.press("3")
  tab.press("4")
  expect tab.count(css(".spectator.patience")) == 25 and tab.count(css(".spectator.mercy")) == 0
  expect tab.is_focused("Next scene")
  tab.press("m")
  expect is_muted(tab)
}

test "keys do nothing to the play while the help is open" {
  tab = open_play()
  hear_decision(tab)
  tab.click("How it works")
  expect tab.has_text(css(".help"), "Your moral reaches 25, or 35 if it suits the scene.")
  tab.press("1")
  tab.click("Back to the play")
  expect tab.count(css(".spectator.untaught")) == 100
}

test "B turns from the endings to the book, and Escape then goes back to the play" {
  tab = open_tab("/")
  tab.click("Endings 0/9")
  tab.press("b")
  expect tab.count(css("dialog")) == 1 and tab.texts(css("dialog h2")) == ["Prompt book"]
  tab.press("escape")
  expect tab.count(css("dialog")) == 0 and tab.texts(css("#go-on")) == ["Raise the curtain"]
}

test "no shortcut works while the page asks about sending the audience home" {
  tab = open_play()
  play(tab, [:pride])
  tab.click("Start over")
  expect tab.has_text(css("dialog"), "You keep your endings and your prompt book.")
  for key in ["m", "b", "right"] { tab.press(key) }

  expect tab.count(css("dialog")) == 1 and tab.is_visible("Send this audience home?")
  tab.click("Cancel")
  expect not is_muted(tab)
  expect tab.texts(css("#go-on")) == ["Listen to the house"]
}

test "on a phone or a small laptop, a long scene's outcome is in sight and nothing spills sideways" {
  set_time_limit(120s)
  (width, height) = each((360, 740), (1024, 640))
  tab = open_play()
  tab.resize(width, height)
  play(tab, [:truth, :oath])
  hear_decision(tab)
  wait(1s)
  outcome = tab.bounding_box(css(".outcome"))
  expect outcome.y > 0.0 and outcome.y + outcome.height <= tab.bounding_box(css(".book footer")).y
  expect not outcome.overlaps(tab.bounding_box(css(".theater")))
  expect not tab.overflows_horizontally(css("html"))
}

test "the page stands up to random steps" {
  set_time_limit(120s)
  tab = open_play()
  tab.run_random_steps(60)
}
