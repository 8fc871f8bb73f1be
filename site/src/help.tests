// Tests that the help tells the rules as they're played.
import test_tabs { css }
import ./helpers { Ears, hear_decision, open_play, play }
import ./sound/speakers { Speakers }

with test_tabs, Speakers = Ears {}

test "the help explains why 20 people who know an outcome's moral don't sing it" {
  tab = open_play()
  play(tab, [:patience, :mercy, :pride])
  hear_decision(tab)
  expect tab.texts(css(".standing:has(.apt) .fame")) == ["20 half remember it"]
  expect tab.count(css(".late")) == 0 and tab.count(css(".lyric")) == 0
  tab.click("How it works")
  expect tab.has_text(css(".help"), "If 25 of them know an outcome's moral")
}

// The claims in audience.stet and act.stet hold the rules to these same numbers.
test "the help gives every number that the rules go by, and no other" {
  tab = open_play()
  tab.click("How it works")
  words = tab.texts(css(".help p")).join(" ").replace(",", "").replace(".", "")
  (seats, lesson, apt_lesson, joiners, forgetters) = (100, 25, 35, 10, 5)
  (least_weight, late_singers, least_noted) = (75, 25, 25)
  expect words.split(' ').list().filter_map(word => word.to_int())
    == [seats, lesson, apt_lesson, joiners, forgetters, least_weight, late_singers, least_noted]
}

test "the help tells each rule that a player couldn't guess" {
  tab = open_play()
  tab.click("How it works")
  for words in [
    "half of those who knew each refrain still know it, rounded down",
    "each refrain that at least 25 people knew",
    "A switch in the book turns these forecasts off.",
    "press “Hear it” beside a character's line",
    "or while nobody in the house knows that refrain",
    "nobody learns, forgets or is swayed",
    "its buttons wait until you pause",
    "whatever was being sung is over",
    "M also works in the prompt book and the list of endings.",
  ] {
    expect tab.has_text(css(".help"), words)
  }
}

test "the help gives a key for the prompt book, which works from there" {
  tab = open_play()
  tab.click("How it works")
  expect tab.has_text(css("dl.shortcuts"), "Prompt book")
  tab.press("b")
  expect tab.texts(css("dialog h2")) == ["Prompt book"] and tab.is_focused(css("dialog h2"))
  tab.press("escape")
  expect tab.count(css("dialog")) == 0 and tab.is_focused("How it works")
}
