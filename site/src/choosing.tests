// Tests of keeping the player's two choices, muting and the forecast switch, beside the save.
import test_tabs { BrowserTab, css, open_tab }
import ./playing { Ears, night_b, open_play, play }
import ./sound/speakers { Speakers }

with test_tabs, Speakers = Ears {}

type Choice = muted | forecasts_off

fn flip(tab: BrowserTab, choice: Choice) {
  if choice == :muted { return tab.press("m") }
  tab.press("b")
  tab.click("Forecasts")
  tab.press("escape")
}

fn has(tab: BrowserTab, choice: Choice) -> Bool {
  if choice == :muted { return tab.attribute("Mute", "aria-pressed") == "true" }
  tab.press("b")
  is_on = tab.is_checked("Forecasts")
  tab.press("escape")
  not is_on
}

fn says_it_cannot_save(tab: BrowserTab) -> Bool {
  tab.count(css("[role=alert]"), showing: "couldn't be saved") > 0
}

test "a choice in another tab doesn't stop a night from being saved, and isn't undone by it" {
  choice = each(Choice.all)
  first = open_play()
  play(first, night_b[..1])
  second = open_tab("/")
  first.set_storage_full(true)
  play(first, night_b[1..3])
  expect says_it_cannot_save(first)
  first.set_storage_full(false)
  flip(second, choice)
  play(first, night_b[3..])
  first.reload()
  expect first.is_visible("Endings 1/9") and first.is_visible("Back to the finale")
  expect Choice.all.filter(it => has(first, it)) == [choice]
}
