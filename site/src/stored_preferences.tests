// Tests of keeping the player's two preferences, muting and the forecast switch, beside the save.
import random
import test_tabs { BrowserTab, css, open_tab }
import ./helpers {
  Ears, flip_forecasts, is_muted, knowers, night_b, open_play, open_saved, play, read_book,
  send_home,
}
import ./sound/speakers { Speakers }

with test_tabs, Speakers = Ears {}

type Preference = muted | forecasts_off

fn flip(tab: BrowserTab, preference: Preference) {
  if preference == :muted { tab.press("m") } else { flip_forecasts(tab) }
}

fn has(tab: BrowserTab, preference: Preference) -> Bool {
  if preference == :muted { return is_muted(tab) }
  tab.press("b")
  is_on = tab.is_checked("Forecasts")
  tab.press("escape")
  not is_on
}

fn preferences(tab: BrowserTab) -> List<Preference> { Preference.all.filter(it => has(tab, it)) }

fn says_it_cannot_save(tab: BrowserTab) -> Bool {
  tab.count(css("[role=alert]"), showing: "couldn't be saved") > 0
}

test "a preference in another tab doesn't stop a night from being saved, and isn't undone by it" {
  preference = each(Preference.all)
  first = open_play()
  play(first, night_b[..1])
  second = open_tab("/")
  first.set_storage_full(true)
  play(first, night_b[1..3])
  expect says_it_cannot_save(first)
  first.set_storage_full(false)
  flip(second, preference)
  play(first, night_b[3..])
  first.reload()
  expect first.is_visible("Endings 1/9") and first.is_visible("Back to the finale")
  expect preferences(first) == [preference]
}

test "however two tabs set preferences and storage fills, the night and the latest of each are kept" {
  set_time_limit(5m)
  var dice = random.new(each(0..8))
  first = open_play()
  second = open_tab("/")
  var latest = [false, false]
  var is_full = false
  for i, moral in night_b {
    for _ in 0..=dice.below(3) {
      preference = Preference.all[dice.below(2)]

      // A preference that the second tab can't save isn't one that the first could know of.
      tab = if is_full or dice.below(2) == 0 { first } else { second }
      latest[Int(preference)] = not has(tab, preference)
      flip(tab, preference)
      expect has(first, preference) == latest[Int(preference)]
    }

    is_full = i < night_b.size - 1 and dice.below(3) > 0
    first.set_storage_full(is_full)
    play(first, [moral])
    if not is_full { expect not says_it_cannot_save(first) }

    is_full = is_full and dice.below(3) == 0
    first.set_storage_full(is_full)
  }

  book = read_book(first, ".leaf")
  for tab in [first, second] {
    tab.reload()
    expect tab.is_visible("Endings 1/9") and tab.is_visible("Back to the finale")
    expect knowers(tab) == [90, 5, 40, 25, 10, 35] and read_book(tab, ".leaf") == book
    expect preferences(tab) == Preference.all.filter(it => latest[Int(it)])
  }
}

test "once there's room, a preference saves the tab's morals and its other preference too" {
  (earlier, later) = each((Preference.muted, Preference.forecasts_off), (:forecasts_off, :muted))
  tab = open_play()
  tab.set_storage_full(true)
  play(tab, night_b[..2])
  flip(tab, earlier)
  tab.set_storage_full(false)
  flip(tab, later)
  tab.reload()
  expect tab.is_visible("Carry on with scene 3") and preferences(tab) == Preference.all
}

test "the preferences in an old save are kept until they're changed, one at a time" {
  preference = each(Preference.all)
  tab = open_saved([:pride], more: [`"is_muted":true`, `"shows_forecasts":false`])
  tab.click("Carry on with scene 2")
  play(tab, [:pride])
  tab.reload()
  expect preferences(tab) == Preference.all
  flip(tab, preference)
  tab.reload()
  expect preferences(tab) == Preference.all.filter(it => it != preference)
}

test "if what's stored for muting can't be read, the sound is on, and nothing else is spoiled" {
  tab = open_play()
  play(tab, [:pride])
  tab.click("Mute")
  expect tab.stored(:local, "muted") == "true"
  tab.store(:local, "muted", "envy")
  tab.reload()
  expect not has(tab, :muted) and tab.texts(css("[role=alert]")).all(it => it.is_blank())
  expect tab.texts(css("#go-on")) == ["Carry on with scene 2"]
  expect tab.is_visible("Your audience has kept its seats, and still knows its songs.")
  expect tab.texts(css(".fame"))[0] == "35 can hum it"
}

test "muting, the forecast switch and the book all outlast sending the audience home" {
  tab = open_play()
  for preference in Preference.all { flip(tab, preference) }

  play(tab, [:pride])
  send_home(tab)
  tab.reload()
  expect preferences(tab) == Preference.all and read_book(tab, "h3") == ["The Feast"]
  expect not tab.is_visible("Your audience has kept its seats, and still knows its songs.")
}
