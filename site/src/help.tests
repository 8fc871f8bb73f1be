// Tests that the help tells the rules as they're played.
import test_tabs { css }
import ./helpers { Ears, hear_decision, open_play, play }
import ./sound/speakers { Speakers }

with test_tabs, Speakers = Ears {}

test "the help explains why 20 people who know an outcome's moral don't sing it" {
  tab = open_play()
  play(tab, [:patience, :mercy, :pride])
  hear_decision(tab)
  expect tab.texts(css(".standing:has(.apt) .fame")) == ["20 half remember it"]
  expect tab.count(css(".late")) == 0 and tab.count(css(".lyric")) == 0
  tab.click("How it works")
  expect tab.has_text(css(".help"), "If 25 of them know an outcome's moral")
}

// The claims in audience.stet and act.stet hold the rules to these same numbers.
test "the help gives every number that the rules go by, and no other" {
  tab = open_play()
  tab.click("How it works")
  words = tab.texts(css(".help p")).join(" ").replace(",", "").replace(".", "")
  (seats, lesson, apt_lesson, joiners, forgetters) = (100, 25, 35, 10, 5)
  (least_weight, late_singers, least_noted) = (75, 25, 25)
  expect words.split(' ').list().filter_map(word => word.to_int())
    == [seats, lesson, apt_lesson, joiners, forgetters, least_weight, late_singers, least_noted]
}

test "the help says that half of the audience forgets between nights" {
  tab = open_play()
  tab.click("How it works")
  expect tab.has_text(
    css(".help"),
    "half of those who knew each refrain still know it, rounded down",
  )
}

test "the help explains the prompt book, and the key that it gives works from there" {
  tab = open_play()
  tab.click("How it works")
  expect tab.has_text(css(".help"), "each refrain that at least 25 people knew")
  expect tab.has_text(css(".help"), "A switch in the book turns these forecasts off.")
  expect tab.has_text(css("dl.shortcuts"), "Prompt book")
  tab.press("b")
  expect tab.texts(css("dialog h2")) == ["Prompt book"] and tab.is_focused(css("dialog h2"))
  tab.press("escape")
  expect tab.count(css("dialog")) == 0 and tab.is_focused("How it works")
}

test "the help says how to hear a song again, and that it sways nobody" {
  tab = open_play()
  tab.click("How it works")
  expect tab.has_text(css(".help"), "press “Hear it” beside a character's line")
  expect tab.has_text(css(".help"), "or while nobody in the house knows that refrain")
  expect tab.has_text(css(".help"), "nobody learns, forgets or is swayed")
}

test "the help says why the finale's buttons may not answer" {
  tab = open_play()
  tab.click("How it works")
  expect tab.has_text(css(".help"), "its buttons wait until you pause")
}

test "the help says what leaving the page does to a song" {
  tab = open_play()
  tab.click("How it works")
  expect tab.has_text(css(".help"), "whatever was being sung is over")
}

test "the help says where M works" {
  tab = open_play()
  tab.click("How it works")
  expect tab.has_text(css(".help"), "M also works in the prompt book and the list of endings.")
}
