// Tests of several tabs that share one save.
import test_tabs { BrowserTab, css, open_tab }
import ./playing { Ears, hear_decision, knowers, open_play, play }
import ./sound/speakers { Speakers }

with test_tabs, Speakers = Ears {}

fn says_moved_on(tab: BrowserTab) -> Bool {
  tab.is_visible("Your audience has moved on in another tab.")
}

test "a moral in a tab that's behind is dropped, and the tab catches up" {
  first = open_play()
  play(first, [:pride])
  second = open_tab("/")
  second.click("Carry on with scene 2")
  play(second, [:mercy; 3])
  save = second.stored(:local, "playhouse")

  hear_decision(first)
  first.click("Sing Keep your word")
  expect first.stored(:local, "playhouse") == save
  expect says_moved_on(first) and first.is_focused("Carry on with scene 5")
  expect knowers(first) == [35, 0, 0, 85, 0, 0]
  for tab in [first, second] {
    tab.reload()
    expect tab.is_visible("Carry on with scene 5") and not says_moved_on(tab)
    expect knowers(tab) == [35, 0, 0, 85, 0, 0]
  }
}
